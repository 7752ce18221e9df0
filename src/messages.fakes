// The simulated standard error always has room. test/stalled_errors.sh fills a real one.
pub data RoomyStream {}

pub RoomyStream is ErrorStream {
  fn offer(self, bytes: [u8]) { _ = Stderr.write(bytes) }
}

with ErrorStream = RoomyStream {}
