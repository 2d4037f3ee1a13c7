// Keeps the catalog's file up to date with the screen.
import io
import ./app { App }
import ./catalog

pub type Keeper {
  path: Path,
  // The demo has no sample file.
  samples: Path?,
  // What the file is known to hold.
  saved: Text? = none,
  // Whether `path` led to the sample file, when that was last there to compare.
  was_sample_file: Bool = false,
}

pub fn Keeper.new(path: Path, samples: Path?) -> Keeper { Keeper { path, samples } }

// Saves the catalog if it has changed, or if the last try failed.
pub fn Keeper.keep(edit self, edit app: App) {
  // What's saved is the text of the events that are on the screen, and never while it says READING.
  claim before io.save(_, bytes, _) {
    old app.progress is :caught_up
      and (old app.progress).percent_read() is none
      and bytes == catalog.text(old app.station.findings, (old app).band()).bytes
  }

  // Whatever it replaces has just been seen to be a plain file that's empty or a catalog.
  claim before io.save(path, _, _) {
    last io.stat(looked_at) returned found
      and looked_at == path
      and if found is some(stat) {
        stat.kind is :file and every contents: List<u8> {
          if io.holds(path.display(), contents) {
            contents.is_empty() or contents.starts_with("event,onset,")
          }
        }
      }
  }

  // The same text isn't saved twice running.
  claim before io.save(_, bytes, _) {
    not (old @saved is some(last_text) and last_text.bytes == bytes)
  }

  // Once it has caught up, the file is up to date, or else the screen says why.
  claim if old app.progress is :caught_up {
    app.save_error is not none or @saved == catalog.text(app.station.findings, app.band())
  }

  claim if @saved is not none and @saved != old @saved { io.save returned _ }

  if app.progress is not :caught_up { return }
  text = catalog.text(app.station.findings, app.band())
  if @saved == text { return }

  // A save that fails may still have replaced the file.
  @saved = none
  app.save_error = @save(text)
  if app.save_error is none { @saved = text }
}

// Returns why it couldn't. The reason comes first, since a long path would push it off the screen.
fn Keeper.save(edit self, text: Str) -> Text? {
  claim before io.save(_, _, _) { last Keeper.is_sample_file returned false }

  {
    if @is_sample_file() { return "it would replace the sample file" }
    if not may_replace(@path) { return "the file there isn't a catalog ({@path.display()})" }
    io.save(@path, text)
  } catch e {
    return "{e.reason} ({e.path})"
  }

  none
}

// The sample file may be missing while it's replaced, and a save mustn't take its place then. Its
// own name can still be told, but a link to it can't.
fn Keeper.is_sample_file(edit self) -> Bool {
  samples = @samples else return false
  if io.is_within(@path, samples) {
    @was_sample_file = true
  } else if io.stat(samples) is some(sample_file) {
    @was_sample_file = io.stat(@path) is some(target) and target.is_same_file(sample_file)
  }

  @was_sample_file
}

// Whether `path` is free, or has a file that's empty or a catalog. Anything but a plain file is a
// failure, and isn't opened, since reading a pipe or a terminal would take its input.
fn may_replace(path: Path) -> Bool {
  stat = io.stat(path) else return true
  if stat.kind is not :file {
    fail io.error(path, if stat.kind is :folder { :is_folder } else { :not_file })
  }

  file = io.open(path)
  file.read_exact(0, 1) is none or file.read_exact(0, catalog.opening.size) == catalog.opening.bytes
}
