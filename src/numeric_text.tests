import big

fn chunk_of(text: [u8], edit at: Int, size: Int) -> List<u8>? {
  if at == text.size { return none }
  chunk = text[at..].first_items(size)
  at += chunk.size
  copy chunk
}

// Compares the texts to within 1, reading them in chunks of the given size.
fn mismatch(original: [u8], reproduction: [u8], chunk_size: Int = 1_000) -> Mismatch? {
  within_one = Tolerance.of("1", "0") else panic("these are numbers")
  var first_at = 0, second_at = 0
  first_mismatch(
    within_one,
    () => chunk_of(original, edit first_at, chunk_size),
    () => chunk_of(reproduction, edit second_at, chunk_size),
  )
}

fn reason(original: Str, reproduction: Str) -> Reason? { mismatch(original, reproduction)?.reason }

test "numbers may differ in the usual formats" {
  expect reason("a,b\r\n1.0,2\r\n", "a,b\r\n1.25,3e0\r\n") is none
  expect reason(`{"loss":[1.5,-0.1],"n":"7"}`, `{"loss":[2,0.1],"n":"8"}`) is none
  expect reason("accuracy=91% (n: 3)\tnan", "accuracy=92% (n: 2)\tnan") is none
  expect reason("", "") is none
}

test "everything else has to match" {
  expect reason("sample_12", "sample_13") == :text
  expect reason("2027-01-08", "2027-01-09") == :text
  expect reason("1,2", "1;2") == :text
  expect reason("1 2", "1  2") == :text
  expect reason("1\n", "1\r\n") == :text
  expect reason("nan", "0") == :text
  expect reason("1", "1\n") == :text and reason("1\n2", "1\n") == :text and reason("", "0") == :text
}

test "a binary file is never close" {
  expect reason("\0 1", "\0 2") == :binary and reason("1 \0", "2 \0") == :binary
}

test "the end of a long field isn't a number" {
  start = each("x", "1").repeat(each(400, 401, 402, 802))
  expect reason("{start}1 5", "{start}2 5") == :text
  expect reason("{start}1 5", "{start}1 6") is none
}

test "the first mismatch is given with its line" {
  expect mismatch("x\n1\n5\n9\n", "x\n2\n7.5\n0\n")
    == Mismatch { line: 3, reason: :number, original: "5", reproduction: "7.5" }
}

type Cell = numbers(i8, Step) | word(Word, Word) | line_end
type Step = Int where -2 <= it <= 2
type Word = a | b1 | nan
type ChunkSize = Int where 1 <= it <= 500

test "a table is close when each of its cells is, however it's cut into chunks" (
  cells: List<Cell>,
  chunk_size: ChunkSize,
) {
  // The header takes the rest past what the first read buffers.
  var original = "h,".repeat(200), reproduction = "h,".repeat(200)
  var line = 1, bad_line: Int? = none
  for cell in cells {
    (first, second, agrees) = match cell {
      :numbers(value, step) => ("{value},", "{value + step}.000,", step.abs() <= 1)
      :word(one, other) => ("{one},", "{other},", one == other)
      :line_end => (copy "\n", copy "\n", true)
    }

    original.add(first)
    reproduction.add(second)
    if not agrees and bad_line is none { bad_line = line }
    if cell is :line_end { line += 1 }
  }

  expect mismatch(original, reproduction, chunk_size)?.line == bad_line
}

test "a comparison that runs out of time fails, and doesn't call the files close" {
  start = "1,".repeat(1_000)
  expect tasks.limit_waits(0s, () => mismatch("{start}1", "{start}9")) fails error.Error {
    status: 504,
    ..,
  }
}

test "only the listed bytes separate a number from its neighbors" {
  for value in 1..=255 {
    byte = u8(value)
    is_listed = ` ,;:=()[]{}<>|%"'`.bytes.has(byte) or byte is '\t' | '\r' | '\n'
    expect (mismatch(concat(["x", [byte], "1"]), concat(["x", [byte], "2"])) is none) == is_listed
    expect (mismatch(concat(["1", [byte], "x"]), concat(["2", [byte], "x"])) is none) == is_listed
  }
}

test "bytes that aren't UTF-8 have to match, though the report shows them alike" {
  expect mismatch([0xfe], [0xff])?.reason == :text
  expect mismatch([0xff, ' ', '1'], [0xff, ' ', '2']) is none
}

test "a number may take 400 bytes, wherever it falls among the chunks" {
  before = " ".repeat(each(0, 1, 400, 401))
  (zeros, chunk_size) = ("0".repeat(399), each(1, 400, 401, 1_000))
  expect mismatch("{before}{zeros}1", "{before}2", chunk_size) is none
  expect mismatch("{before}{zeros}1", "{before}{zeros}3", chunk_size)?.reason == :number
  expect mismatch("{before}{zeros}01", "{before}2", chunk_size)?.reason == :text
  expect mismatch("{before}2", "{before}{zeros}01", chunk_size)?.reason == :text
}

// What follows is a slow reading of the rule, for texts that are made of these pieces.
const pieces: List<Text> = ["0", "1", "2", "-", "x", ",", "\n", "\0", "0".repeat(399)]

fn number_in(field: Str) -> big.Integer? {
  digits = field.strip_prefix("-") else field
  if field.size > 400 { return none }
  magnitude = (try big.Nat.parse_decimal(digits)).to_integer()
  if digits == field { magnitude } else { magnitude.neg() }
}

fn is_close_by_model(original: Str, reproduction: Str) -> Bool {
  if original.has(0) or reproduction.has(0) { return false }
  (first, second) = (
    original.replace("\n", ",\n,").split(',').list(),
    reproduction.replace("\n", ",\n,").split(',').list(),
  )
  if first.size != second.size { return false }
  for i, field in first {
    if field == second[i] { continue }
    one = number_in(field) else return false
    other = number_in(second[i]) else return false
    if one.sub(other).abs().compare(big.Integer.from_int(1)) > 0 { return false }
  }

  true
}

test "every short text and each edit of its middle are close just when the model says so" {
  set_time_limit(2m)
  choices = pieces + [copy ""]
  for before in choices {
    for after in choices {
      for one in choices {
        for other in choices {
          (original, reproduction) = ("{before}{one}{after}", "{before}{other}{after}")
          expect (mismatch(original, reproduction, 7) is none)
            == is_close_by_model(original, reproduction)
        }
      }
    }
  }
}
