// Compares two text files whose numbers may differ a little, without holding either in memory.
//
// A file is a series of fields and separators. Only a whole field counts as a number, so the digits
// in a name or a date, as in sample_12 or 2027-01-08, have to match exactly like all other text.
// Only the spaces beside a number, the CR of a CR LF and a leading byte order mark don't count.
//
// The text can't settle whether 0,5 is one number or two, so it has to pass both ways.
import ./sources { Side, Source, start_reading, take_turns }
import ./tolerance { Tolerance, is_number, max_number_bytes }

const separators = ascii_set(" \t\r\n\0,;:=()[]\{\}<>|%\"'")

// One more byte than the longest number, so that a longer field is never taken for one.
const max_piece_bytes = max_number_bytes + 1

const pieces_per_turn = 256

// A file that has a zero byte is binary, and its bytes only look like numbers by chance.
pub type Reason = number | text | binary

// `original` and `reproduction` are the pieces that disagree, and are empty at the end of a file.
pub data Mismatch { line: Int, reason: Reason, original: Text, reproduction: Text }

fn Mismatch.of(line: Int, reason: Reason, first: [u8], second: [u8]) -> Mismatch {
  Mismatch { line, reason, original: first.utf8_lossy(), reproduction: second.utf8_lossy() }
}

// Returns none if the files are close.
pub fn first_mismatch(allowed: Tolerance, original: Source, reproduction: Source) -> Mismatch? {
  var left = start_reading(original), right = start_reading(reproduction)
  var line = 1, pieces = 0, is_inside_field = false, follows_number = false, follows_comma = false
  var has_more_spaces: Side? = none
  loop {
    // These calls take time even when there's nothing to read.
    if left.size() < max_piece_bytes { _ = left.fill(max_piece_bytes, original) }
    if right.size() < max_piece_bytes { _ = right.fill(max_piece_bytes, reproduction) }
    (first, second) = (next_piece(left.buffered()), next_piece(right.buffered()))
    if first == " " and second == " " {
      (is_inside_field, follows_comma) = (false, false)
      left.skip(1)
      right.skip(1)
    } else if (first == " " or second == " ") and not is_inside_field {
      // These may be padding, which isn't known until the piece after them.
      has_more_spaces = if first == " " { :original } else { :reproduction }
      if first == " " { left.skip(1) } else { right.skip(1) }
    } else if not (is_inside_field or follows_comma)
        and comma_number(left.buffered(), first.size) is some(one)
        and comma_number(right.buffered(), second.size) is some(other) {
      if one.mismatch(allowed, other, line) is some(found) { return found }
      (has_more_spaces, follows_number) = (none, true)
      (first_size, second_size) = (one.text.size, other.text.size)
      left.skip(first_size)
      right.skip(second_size)
    } else {
      if has_more_spaces is some(side) {
        if not (follows_number or is_number(first) or is_number(second)) {
          reason: Reason = if first == "\0" or second == "\0" { :binary } else { :text }
          return match side {
            :original => Mismatch.of(line, reason, " ", second)
            :reproduction => Mismatch.of(line, reason, first, " ")
          }
        }

        has_more_spaces = none
      }

      if first.is_empty() and second.is_empty() { return none }
      if disagreement(allowed, first, second, is_inside_field) is some(reason) {
        return Mismatch.of(line, reason, first, second)
      }

      if is_line_end(first) { line += 1 }

      // This only matters before a space, so most fields needn't be parsed for it.
      follows_number = not is_inside_field
        and (left.buffered().get(first.size) == ' ' or right.buffered().get(second.size) == ' ')
        and is_number(first)
      is_inside_field = first.size == max_piece_bytes
      follows_comma = first == ","
      (first_size, second_size) = (first.size, second.size)
      left.skip(first_size)
      right.skip(second_size)
    }

    pieces += 1
    if pieces % pieces_per_turn == 0 { take_turns() }
  }
}

// Returns a separator, a CR LF, a field, or as much of a long field as a piece can hold.
inline fn next_piece(bytes: [u8]) -> [u8] {
  window = bytes.first_items(max_piece_bytes)
  if not separators.has(window.first() else return window) {
    return window[..window.find_in_or_end(separators)]
  }

  if window.starts_with("\r\n") { window[..2] } else { window[..1] }
}

fn is_line_end(piece: [u8]) -> Bool { piece == "\n" or piece == "\r\n" }

fn disagreement(allowed: Tolerance, first: [u8], second: [u8], is_inside_field: Bool) -> Reason? {
  if first == "\0" or second == "\0" { return :binary }
  if first == second or (is_line_end(first) and is_line_end(second)) { return none }
  if is_inside_field or not is_number(first) or not is_number(second) { return :text }
  if allowed.allows(first, second) { none } else { :number }
}

// Two numbers and the comma between them, which could also be one number with a decimal comma.
data CommaNumber { text: [u8], comma: Size }

// `bytes` must follow a separator other than a comma, and begin with a piece of `size` bytes.
inline fn comma_number(bytes: [u8], size: Size) -> CommaNumber? {
  if bytes.get(size) != ',' { return none }
  if not bytes[size - 1].is_digit() or not (try bytes.get(size + 1)).is_digit() { return none }
  text = bytes[..size + 1 + next_piece(bytes[size + 1..]).size]
  if bytes.get(text.size) == ',' or not is_number(text, point: ',') { return none }
  CommaNumber { text, comma: size }
}

// The wholes are quoted only if both pairs of parts pass.
fn CommaNumber.mismatch(self, allowed: Tolerance, other: CommaNumber, line: Int) -> Mismatch? {
  if @text == other.text { return none }
  for (first, second) in [
    (@text[..@comma], other.text[..other.comma]),
    (@text[@comma + 1..], other.text[other.comma + 1..]),
  ] {
    if first != second and not allowed.allows(first, second) {
      return Mismatch.of(line, :number, first, second)
    }
  }

  if allowed.allows(@with_point(), other.with_point()) { return none }
  Mismatch.of(line, :number, @text, other.text)
}

fn CommaNumber.with_point(self) -> List<u8> {
  var number = copy @text
  number[@comma] = '.'
  number
}
