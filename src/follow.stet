// Follows a file as it grows, and notices when it has become a different file.
import io
import ./progress { Progress }

// One poll reads no more than this, so that keys still work while a long file is being read.
const chunk_bytes = 64 * 1024

// A file is recognized by the two ends of what has been read from it, and not by its inode, since
// a tool such as rsync grows a file by replacing it with a longer copy.
const fingerprint_bytes = 1024

pub type Arrival = nothing | more(List<u8>) | replaced

pub type Follower {
  pub readonly progress: Progress = :starting,
  bytes_read: Size = 0,
  head: List<u8> = [],
  tail: List<u8> = [],
}

pub fn Follower.new() -> Follower { Follower {} }

// Returns the next bytes of the file. After `:replaced`, the next poll starts from its top.
pub fn Follower.poll(edit self, path: Path) -> Arrival {
  file = io.open(path)
  stat = file.stat()
  if stat.kind is not :file {
    fail file.error(if stat.kind is :folder { :is_folder } else { :not_file })
  }

  if not @recognizes(file) {
    self = Follower.new()
    return :replaced
  }

  var chunk = List.filled(chunk_bytes, u8(0))
  count = file.read_at(@bytes_read, edit chunk)
  chunk.truncate(count)
  @bytes_read += count
  @progress = if @bytes_read < stat.size {
    :reading(@bytes_read * 100 / stat.size)
  } else {
    :caught_up
  }

  @head.extend(chunk.first_items(fingerprint_bytes - @head.size))
  @tail = copy (@tail + chunk).last_items(fingerprint_bytes)
  if chunk.is_empty() { :nothing } else { :more(chunk) }
}

fn Follower.recognizes(self, file: io.File) -> Bool {
  file.read_exact(0, @head.size) == @head
    and file.read_exact(@bytes_read - @tail.size, @tail.size) == @tail
}
