// How far the program has caught up with its samples.

pub type Progress =
  // It's behind, but has no figure to show: at the very start, just after the file is replaced, and
  // during the demo's history.
  | starting
  // A change of band has left the station blank, and it has to be given everything again.
  | needs_rewind
  | reading(percent: Int)
  // The station has had all the samples that there were at the last look.
  | caught_up

// The figure that the title shows, if it says READING.
pub fn Progress.percent_read(self) -> Int? {
  match self {
    :starting | :caught_up => none
    :needs_rewind => 0
    :reading(percent) => percent
  }
}
