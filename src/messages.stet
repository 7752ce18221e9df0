// A wrapper's own messages, which go to standard error but never wait for its reader.
import exec
import net
import system { LogLevel, LogRecord }

// This is a port because the simulated machine's standard error can't be opened as a stream.
pub port ErrorStream {
  // Writes as much as there's room for, and drops the rest.
  offer(bytes: [u8])
}

// Its flags are its own, so a worker's writes to standard error still wait.
pub shared type OwnStream { stream: net.ConnId? = none }

pub OwnStream is ErrorStream {
  fn offer(edit self, bytes: [u8]) uses Exec.standard_stream, Net.write_some {
    if @stream is none and Exec.standard_stream(:error) is :ok(opened) { @stream = opened }
    if @stream is some(stream) { _ = Net.write_some(stream, bytes) }
  }
}

default ErrorStream = OwnStream {}

pub data Messages {}

pub Messages is Log {
  fn line(self, line: LogLine) { ErrorStream.offer("{line}\n") }
  fn record(self, record: LogRecord) { ErrorStream.offer("{record.text()}\n") }
  fn is_enabled(self, _level: LogLevel) -> Bool { true }
}
