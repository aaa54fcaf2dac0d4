// Compares two text files whose numbers may differ a little, without holding either in memory.
//
// A file is a series of fields and separators. Only a whole field counts as a number, so the digits
// in a name or a date, as in sample_12 or 2027-01-08, have to match exactly like all other text.
// Only the spaces beside a number, the CR of a CR LF and a leading byte order mark don't count.
//
// The text can't settle whether 0,5 is one number or two, so it has to pass both ways.
import ./sources { Source, start_reading, take_turns }
import ./tolerance { Tolerance, is_number, max_number_bytes }

const separators = ascii_set(" \t\r\n\0,;:=()[]\{\}<>|%\"'")

// One more byte than the longest number, so that a longer field is never taken for one.
const max_piece_bytes = max_number_bytes + 1

// Enough to see a space and the piece after it.
const lookahead_bytes = 1 + max_piece_bytes

const pieces_per_turn = 256

// A file that has a zero byte is binary, and its bytes only look like numbers by chance.
pub type Reason = number | text | binary

// `original` and `reproduction` are the pieces that disagree, and are empty at the end of a file.
pub data Mismatch { line: Int, reason: Reason, original: Text, reproduction: Text }

// What the files last agreed on. Nothing else about their past affects how the rest is read.
type Previous =
  | number      // Any spaces after it are padding.
  | comma       // The digits right after it can't begin a number with a decimal comma.
  | long_piece  // Its field may go on, and the rest of that is never a number.
  | other

// Either how many bytes to pass over in each file, or the two pieces to quote.
type Outcome = agree(Size, Size, Previous) | differ(Reason, [u8], [u8])

// Returns none if the files are close.
pub fn first_mismatch(allowed: Tolerance, original: Source, reproduction: Source) -> Mismatch? {
  var left = start_reading(original), right = start_reading(reproduction)
  var line = 1, pieces = 0, previous = Previous.other
  loop {
    // These calls take time even when there's nothing to read.
    if left.size() < lookahead_bytes { _ = left.fill(lookahead_bytes, original) }
    if right.size() < lookahead_bytes { _ = right.fill(lookahead_bytes, reproduction) }
    if left.is_empty() and right.is_empty() { return none }

    match compare_next(allowed, previous, left.buffered(), right.buffered()) {
      :differ(reason, first, second) => return Mismatch {
        line,
        reason,
        original: first.utf8_lossy(),
        reproduction: second.utf8_lossy(),
      }
      :agree(first_size, second_size, agreed_on) => {
        if is_line_end(left.read(first_size)) { line += 1 }
        right.skip(second_size)
        previous = agreed_on
      }
    }

    pieces += 1
    if pieces % pieces_per_turn == 0 { take_turns() }
  }
}

// `left` and `right` each have at least `lookahead_bytes`, or else all the rest of their file.
inline fn compare_next(allowed: Tolerance, previous: Previous, left: [u8], right: [u8]) -> Outcome {
  if previous is :long_piece { return compare_text(next_piece(left), next_piece(right)) }
  if is_space_at(left, 0) or is_space_at(right, 0) { return compare_spaces(previous, left, right) }

  (first, second) = (next_piece(left), next_piece(right))
  if previous is not :comma
      and comma_number(left, first.size) is some(one)
      and comma_number(right, second.size) is some(other) {
    return compare_comma_numbers(allowed, one, other)
  }

  if first == second {
    // Whether it's a number only matters before a space, so most fields needn't be parsed.
    is_before_space = is_space_at(left, first.size) or is_space_at(right, second.size)
    if is_before_space and is_number(first) { return :agree(first.size, second.size, :number) }
  } else if is_number(first) and is_number(second) {
    return compare_numbers(allowed, first, second)
  }

  compare_text(first, second)
}

// Returns a separator, a CR LF, a field, or as much of a long field as a piece can hold.
inline fn next_piece(bytes: [u8]) -> [u8] {
  window = bytes.first_items(max_piece_bytes)
  if not separators.has(window.first() else return window) {
    return window[..window.find_in_or_end(separators)]
  }

  if window.starts_with("\r\n") { window[..2] } else { window[..1] }
}

fn is_line_end(piece: [u8]) -> Bool { piece == "\n" or piece == "\r\n" }

inline fn is_space_at(bytes: [u8], at: Size) -> Bool { bytes.get(at) == ' ' }

inline fn compare_text(first: [u8], second: [u8]) -> Outcome {
  if first == "\0" or second == "\0" { return :differ(:binary, first, second) }
  if first != second and not (is_line_end(first) and is_line_end(second)) {
    return :differ(:text, first, second)
  }

  if first.size == max_piece_bytes { return :agree(first.size, second.size, :long_piece) }
  :agree(first.size, second.size, if first == "," { :comma } else { :other })
}

inline fn compare_numbers(allowed: Tolerance, first: [u8], second: [u8]) -> Outcome {
  if not allowed.allows(first, second) { return :differ(:number, first, second) }
  :agree(first.size, second.size, :number)
}

// At least one of the files is at a space. One that the other file lacks has to be beside a number.
inline fn compare_spaces(previous: Previous, left: [u8], right: [u8]) -> Outcome {
  (left_spaces, right_spaces) = (Int(is_space_at(left, 0)), Int(is_space_at(right, 0)))
  if left_spaces == right_spaces {
    return :agree(1, 1, if previous is :number { :number } else { :other })
  }

  // Only the last space of a run can see what comes next, so that one decides for them all.
  padding = Outcome.agree(left_spaces, right_spaces, previous)
  has_more = is_space_at(left, left_spaces) or is_space_at(right, right_spaces)
  if previous is :number or has_more { return padding }
  (first, second) = (next_piece(left[left_spaces..]), next_piece(right[right_spaces..]))
  if is_number(first) or is_number(second) { return padding }

  reason: Reason = if first == "\0" or second == "\0" { :binary } else { :text }
  :differ(reason, next_piece(left), next_piece(right))
}

// Two numbers and the comma between them, which could also be one number with a decimal comma.
data CommaNumber { text: [u8], comma: Size }

// `bytes` must follow a separator other than a comma, and begin with a piece of `size` bytes.
inline fn comma_number(bytes: [u8], size: Size) -> CommaNumber? {
  if bytes.get(size) != ',' { return none }
  if not bytes[size - 1].is_digit() or not (try bytes.get(size + 1)).is_digit() { return none }
  text = bytes[..size + 1 + next_piece(bytes[size + 1..]).size]
  if bytes.get(text.size) == ',' or not is_number(text, point: ',') { return none }
  CommaNumber { text, comma: size }
}

// The wholes are quoted only if both pairs of parts pass.
fn compare_comma_numbers(allowed: Tolerance, one: CommaNumber, other: CommaNumber) -> Outcome {
  if one.text != other.text {
    for (first, second) in [
      (one.text[..one.comma], other.text[..other.comma]),
      (one.text[one.comma + 1..], other.text[other.comma + 1..]),
    ] {
      if first != second and not allowed.allows(first, second) {
        return :differ(:number, first, second)
      }
    }

    if not allowed.allows(one.with_point(), other.with_point()) {
      return :differ(:number, one.text, other.text)
    }
  }

  :agree(one.text.size, other.text.size, :number)
}

fn CommaNumber.with_point(self) -> List<u8> {
  var number = copy @text
  number[@comma] = '.'
  number
}
