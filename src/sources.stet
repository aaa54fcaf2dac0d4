// What comparing two files takes, whether as text or as tables.
import error
import streams
import tasks

pub type Side = original | reproduction

// Gives a file's next chunk, or none at its end. It may be called again after that.
pub type Source = fn() -> List<u8>? fails error.Error

// Lets other requests run.
pub fn take_turns() {
  if not tasks.yield_now() {
    fail error.new(504, "the comparison was canceled or ran out of time")
  }
}

const byte_order_mark = "\u{feff}"

// Passes over a byte order mark.
pub fn start_reading(source: Source) -> streams.Buffer {
  var input = streams.Buffer.new()
  _ = input.fill(byte_order_mark.size, source)
  if input.buffered().starts_with(byte_order_mark) { input.skip(byte_order_mark.size) }
  input
}
