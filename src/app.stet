// The state of the interface. This module knows nothing about the screen or the file.
import ./follow { Arrival }

pub data App {
  bytes_read: Size = 0,
  // Why the file can't be read at the moment.
  read_error: Text? = none,
}

pub fn App.receive(edit self, arrival: Arrival) {
  @read_error = none
  match arrival {
    :nothing => {}
    :more(bytes) => @bytes_read += bytes.size
    :replaced => self = App {}
  }
}
