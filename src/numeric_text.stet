// Compares two text files whose numbers may differ a little, without holding either in memory.
//
// A file is a series of fields and separators. Only a whole field counts as a number, so the digits
// in a name or a date, as in sample_12 or 2027-01-08, have to match exactly like all other text.
import error
import streams
import tasks
import ./tolerance { Tolerance, is_number, max_number_bytes }

const separators = ascii_set(" \t\r\n\0,;:=()[]\{\}<>|%\"'")

// One more byte than the longest number, so that a longer field is never taken for one.
const max_piece_bytes = max_number_bytes + 1

const pieces_per_turn = 256

// A file that has a zero byte is binary, and its bytes only look like numbers by chance.
pub type Reason = number | text | binary

// `original` and `reproduction` are the pieces that disagree, and are empty at the end of a file.
pub data Mismatch { line: Int, reason: Reason, original: Text, reproduction: Text }

pub type Source = fn() -> List<u8>? fails error.Error

// Returns none if the files are close. A source may be called again after it has returned none.
pub fn first_mismatch(allowed: Tolerance, original: Source, reproduction: Source) -> Mismatch? {
  var left = streams.Buffer.new(), right = streams.Buffer.new()
  var line = 1, pieces = 0, is_inside_field = false
  loop {
    _ = left.fill(max_piece_bytes, original)
    _ = right.fill(max_piece_bytes, reproduction)
    (first, second) = (next_piece(left.buffered()), next_piece(right.buffered()))
    if first.is_empty() and second.is_empty() { return none }
    if disagreement(allowed, first, second, is_inside_field) is some(reason) {
      return Mismatch {
        line,
        reason,
        original: first.utf8_lossy(),
        reproduction: second.utf8_lossy(),
      }
    }

    if first == "\n" { line += 1 }
    is_inside_field = first.size == max_piece_bytes
    (first_size, second_size) = (first.size, second.size)
    left.skip(first_size)
    right.skip(second_size)

    pieces += 1
    if pieces % pieces_per_turn == 0 and not tasks.yield_now() {
      fail error.new(504, "the comparison was canceled or ran out of time")
    }
  }
}

// Returns a separator, a field, or as much of a long field as a piece can hold.
fn next_piece(bytes: [u8]) -> [u8] {
  window = bytes.first_items(max_piece_bytes)
  end = window.find_in(separators) else return window
  window[..max(end, 1)]
}

fn disagreement(allowed: Tolerance, first: [u8], second: [u8], is_inside_field: Bool) -> Reason? {
  if first == "\0" or second == "\0" { return :binary }
  if first == second { return none }
  if is_inside_field or not is_number(first) or not is_number(second) { return :text }
  if allowed.allows(first, second) { none } else { :number }
}
