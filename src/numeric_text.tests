fn chunk_of(text: [u8], edit at: Int, size: Int) -> List<u8>? {
  if at == text.size { return none }
  chunk = text[at..].first_items(size)
  at += chunk.size
  copy chunk
}

// Compares the texts to within 1, reading them in chunks of the given size.
fn mismatch(original: [u8], reproduction: [u8], chunk_size: Int = 1_000) -> Mismatch? {
  within_one = Tolerance.of("1", "0") else panic("these are numbers")
  var first_at = 0, second_at = 0
  first_mismatch(
    within_one,
    () => chunk_of(original, edit first_at, chunk_size),
    () => chunk_of(reproduction, edit second_at, chunk_size),
  )
}

fn reason(original: Str, reproduction: Str) -> Reason? { mismatch(original, reproduction)?.reason }

test "numbers may differ in the usual formats" {
  expect reason("a,b\r\n1.0,2\r\n", "a,b\r\n1.25,3e0\r\n") is none
  expect reason(`{"loss":[1.5,-0.1],"n":"7"}`, `{"loss":[2,0.1],"n":"8"}`) is none
  expect reason("accuracy=91% (n: 3)\tnan", "accuracy=92% (n: 2)\tnan") is none
  expect reason("", "") is none
}

test "everything else has to match" {
  expect reason("sample_12", "sample_13") == :text
  expect reason("2027-01-08", "2027-01-09") == :text
  expect reason("1,2", "1;2") == :text
  expect reason("1 2", "1  2") == :text
  expect reason("1\n", "1\r\n") == :text
  expect reason("nan", "0") == :text
  expect reason("1", "1\n") == :text and reason("1\n2", "1\n") == :text and reason("", "0") == :text
}

test "a binary file is never close" {
  expect reason("\0 1", "\0 2") == :binary and reason("1 \0", "2 \0") == :binary
}

test "the end of a long field isn't a number" {
  start = each("x", "1").repeat(each(400, 401, 402, 802))
  expect reason("{start}1 5", "{start}2 5") == :text
  expect reason("{start}1 5", "{start}1 6") is none
}

test "the first mismatch is given with its line" {
  expect mismatch("x\n1\n5\n9\n", "x\n2\n7.5\n0\n")
    == Mismatch { line: 3, reason: :number, original: "5", reproduction: "7.5" }
}

type Cell = numbers(i8, Step) | word(Word, Word) | line_end
type Step = Int where -2 <= it <= 2
type Word = a | b1 | nan
type ChunkSize = Int where 1 <= it <= 500

test "a table is close when each of its cells is, however it's cut into chunks" (
  cells: List<Cell>,
  chunk_size: ChunkSize,
) {
  // The header takes the rest past what the first read buffers.
  var original = "h,".repeat(200), reproduction = "h,".repeat(200)
  var line = 1, bad_line: Int? = none
  for cell in cells {
    (first, second, agrees) = match cell {
      :numbers(value, step) => ("{value},", "{value + step}.000,", step.abs() <= 1)
      :word(one, other) => ("{one},", "{other},", one == other)
      :line_end => (copy "\n", copy "\n", true)
    }

    original.add(first)
    reproduction.add(second)
    if not agrees and bad_line is none { bad_line = line }
    if cell is :line_end { line += 1 }
  }

  expect mismatch(original, reproduction, chunk_size)?.line == bad_line
}
