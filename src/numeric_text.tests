import big
import error
import random
import tasks
import ./samples { chunk_of }

// Compares the texts to within 1, reading them in chunks of the given size.
fn mismatch(original: [u8], reproduction: [u8], chunk_size: Int = 1_000) -> Mismatch? {
  within_one = Tolerance.of("1", "0") else panic("these are numbers")
  var first_at = 0, second_at = 0
  first_mismatch(
    within_one,
    () => chunk_of(original, edit first_at, chunk_size),
    () => chunk_of(reproduction, edit second_at, chunk_size),
  )
}

fn reason(original: Str, reproduction: Str) -> Reason? { mismatch(original, reproduction)?.reason }

test "numbers may differ in the usual formats" {
  expect reason("a,b\r\n1.0,2\r\n", "a,b\r\n1.25,3e0\r\n") is none
  expect reason(`{"loss":[1.5,-0.1],"n":"7"}`, `{"loss":[2,0.1],"n":"8"}`) is none
  expect reason("accuracy=91% (n: 3)\tnan", "accuracy=92% (n: 2)\tnan") is none
  expect reason("", "") is none
}

test "everything else has to match" {
  expect reason("sample_12", "sample_13") == :text
  expect reason("2027-01-08", "2027-01-09") == :text
  expect reason("1,2", "1;2") == :text
  expect reason("a b", "a  b") == :text
  expect reason("1\n", "1\r") == :text and reason("1\r\n", "1\r\r\n") == :text
  expect reason("nan", "0") == :text
  expect reason("1", "1\n") == :text and reason("1\n2", "1\n") == :text and reason("", "0") == :text
}

test "a binary file is never close" {
  expect reason("\0 1", "\0 2") == :binary and reason("1 \0", "2 \0") == :binary
  expect reason("a \0", "a\0") == :binary
}

test "the end of a long field isn't a number" {
  start = each("x", "1").repeat(each(400, 401, 402, 802))
  expect reason("{start}1 5", "{start}2 5") == :text
  expect reason("{start}1 5", "{start}1 6") is none
  expect reason("{start}x 5", "{start}x   6") is none
  expect reason("{start}x 5", "{start}x5") == :text
    and reason("{start}x1 a", "{start}x1  a") == :text
}

test "the first mismatch is given with its line" {
  expect mismatch("x\n1\n5\n9\n", "x\n2\n7.5\n0\n")
    == Mismatch { line: 3, reason: :number, original: "5", reproduction: "7.5" }
}

type Cell = numbers(i8, Step) | word(Word, Word) | line_end
type Step = Int where -2 <= it <= 2
type Word = a | b1 | nan
type ChunkSize = Int where 1 <= it <= 500

test "a table is close when each of its cells is, however it's cut into chunks" (
  cells: List<Cell>,
  chunk_size: ChunkSize,
) {
  // The header takes the rest past what the first read buffers.
  var original = "h,".repeat(200), reproduction = "h,".repeat(200)
  var line = 1, bad_line: Int? = none
  for cell in cells {
    (first, second, agrees) = match cell {
      :numbers(value, step) => ("{value},", "{value + step}.000,", step.abs() <= 1)
      :word(one, other) => ("{one},", "{other},", one == other)
      :line_end => (copy "\n", copy "\n", true)
    }

    original.add(first)
    reproduction.add(second)
    if not agrees and bad_line is none { bad_line = line }
    if cell is :line_end { line += 1 }
  }

  expect mismatch(original, reproduction, chunk_size)?.line == bad_line
}

type Width = Int where 0 <= it <= 900
type Notation = plain | lower_e | lower_d | upper_d

// How a program prints a table of numbers.
data Layout { width: Width, aligns_left: Bool, notation: Notation, has_crlf: Bool, has_bom: Bool }

fn Layout.number(self, value: Int) -> Text {
  match @notation {
    :plain => "{value}"
    :lower_e => "{value}0e-1"
    :lower_d => "{value}0d-1"
    :upper_d => "{value}.0D+00"
  }
}

fn Layout.print(self, rows: [List<Int>]) -> Text {
  lines = rows.map(row => {
    cells = row.map(value => if @aligns_left {
      @number(value).pad_end(@width)
    } else {
      @number(value).pad_start(@width)
    })

    // The empty cell keeps a comma from being read as a decimal comma.
    "{cells[0]} {cells[1]},,{cells[2]}{if @has_crlf { "\r\n" } else { "\n" }}"
  })

  (if @has_bom { "\u{feff}" } else { "" }) + lines.join("")
}

test "however two tables are laid out, only their numbers decide, and are quoted as written" (
  rows: List<[(i8, Step); 3]>,
  layouts: [Layout; 2],
  chunk_size: ChunkSize,
) {
  var expected: Mismatch? = none
  for index, row in rows {
    (value, step) = row.first_where(cell => cell.1.abs() > 1) else continue
    expected = Mismatch {
      line: index + 1,
      reason: :number,
      original: layouts[0].number(value),
      reproduction: layouts[1].number(value + step),
    }

    break
  }

  original = layouts[0].print(rows.map(row => row.map(cell => Int(cell.0))))
  reproduction = layouts[1].print(rows.map(row => row.map(cell => cell.0 + cell.1)))
  expect mismatch(original, reproduction, chunk_size) == expected
}

test "a space is quoted only if it's what differs" {
  expect mismatch("a b", "a   b")
    == Mismatch { line: 1, reason: :text, original: "b", reproduction: " " }
  expect mismatch("1     nan", "1  10.000")
    == Mismatch { line: 1, reason: :text, original: "nan", reproduction: "10.000" }
  expect mismatch("x     nan", "x  10.000")
    == Mismatch { line: 1, reason: :text, original: "nan", reproduction: "10.000" }
}

test "a field that's too long for a number doesn't make the space before it padding" {
  expect mismatch("x {"1".repeat(401)}", "x;", each(1, 401, 1_000))
    == Mismatch { line: 1, reason: :text, original: " ", reproduction: ";" }
}

test "a comparison that runs out of time fails, and doesn't call the files close" {
  (left, right) = each(("1,", "1,"), (" ", ""))
  (original, reproduction) = (left.repeat(1_000) + "1", right.repeat(1_000) + "9")
  expect tasks.limit_waits(0s, () => mismatch(original, reproduction)) fails error.Error {
    status: 504,
    ..,
  }
}

test "only the listed bytes separate a number from its neighbors" {
  for value in 1..=255 {
    byte = u8(value)
    is_listed = ` ,;:=()[]{}<>|%"'`.bytes.has(byte) or byte is '\t' | '\r' | '\n'
    expect (mismatch(concat(["x", [byte], "1"]), concat(["x", [byte], "2"])) is none) == is_listed
    expect (mismatch(concat(["1", [byte], "x"]), concat(["2", [byte], "x"])) is none) == is_listed
  }
}

test "bytes that aren't UTF-8 have to match, though the report shows them alike" {
  expect mismatch([0xfe], [0xff])?.reason == :text
  expect mismatch([0xff, ' ', '1'], [0xff, ' ', '2']) is none
}

test "a number may take 400 bytes, wherever it falls among the chunks" {
  before = " ".repeat(each(0, 1, 400, 401))
  (zeros, chunk_size) = ("0".repeat(399), each(1, 400, 401, 1_000))
  expect mismatch("{before}{zeros}1", "{before}2", chunk_size) is none
  expect mismatch("{before}{zeros}1", "{before}{zeros}3", chunk_size)?.reason == :number
  expect mismatch("{before}{zeros}01", "{before}2", chunk_size)?.reason == :text
  expect mismatch("{before}2", "{before}{zeros}01", chunk_size)?.reason == :text
}

test "a number with a decimal comma may take 400 bytes too" {
  before = " ".repeat(each(0, 1, 400, 401))
  (zeros, chunk_size) = ("0".repeat(397), each(1, 400, 401, 1_000))
  expect mismatch("{before}-{zeros},9", "{before}0,9", chunk_size)
    == Mismatch { line: 1, reason: :number, original: "-{zeros},9", reproduction: "0,9" }
  expect mismatch("{before}-{zeros},9,", "{before}0,9,", chunk_size) is none
  expect mismatch("{before}-{zeros}0,9", "{before}0,9", chunk_size) is none
}

// Returns two numbers with decimal commas, whose parts are alike but often differ in their zeros.
fn comma_numbers(edit rng: random.Rng) -> List<Text> {
  (whole, fraction) = (rng.below(3), [0, 5, 9, 99][rng.below(4)])
  (sign, exponent) = (["", "-", "+"][rng.below(3)], ["", "", "e-03", "E1", "D+00"][rng.below(5)])
  List.filled_by(2, _ => {
    zeros = "0".repeat([0, 0, 0, 1, 2, 380][rng.below(6)])
    "{if rng.below(8) == 0 { "-" } else { sign }}{whole + Int(rng.below(4) == 0)},"
      + "{zeros}{fraction + Int(rng.below(4) == 0)}{exponent}"
  })
}

test "decimal commas are close just if they're close both as points and as separators" (
  seed: u64,
  chunk_size: ChunkSize,
) {
  var rng = random.new(seed)
  between = ` ;:=()[]{}<>|%"'`.chars.map(it => "{it}") + [copy "\t", copy "\r", copy "\r\n"]
  for _ in 0..50 {
    var texts = List.filled_by(2, _ => "\u{feff}".repeat(rng.below(2)))
    for i in 0..=rng.below(3) {
      (separator, numbers) = (between[rng.below(between.size)], comma_numbers(edit rng))
      for side, number in numbers {
        texts[side].add(separator.repeat(min(i, 1)) + " ".repeat(rng.below(3)) + number)
      }
    }

    expect (mismatch(texts[0], texts[1], chunk_size) is none) == [".", ";"].all(
      mark => mismatch(texts[0].replace(",", mark), texts[1].replace(",", mark)) is none
    )
  }
}

// What follows is a slow reading of the rule, for texts that are made of these pieces.
const pieces: List<Text> = [
  "",
  "0",
  "1",
  "2",
  "-",
  "x",
  "d",
  "D+",
  ",",
  " ",
  "\t",
  "\r",
  "\n",
  "\0",
  "\u{feff}",
  "0".repeat(399),
]

fn ten_to_the(power: Int) -> big.Integer { big.Integer.from_int(10).pow(power) }

// Returns the number times 10 ^ 1400, which is whole whatever its exponent and its fraction.
fn number_in(field: Str) -> big.Integer? {
  if field.size > 400 { return none }
  lowered = field.lower_ascii()
  (mantissa, marked) = lowered.cut('d')
  exponent = marked else "+0"
  if exponent.size > 4 or exponent.get(0) is not some('+' | '-') { return none }
  (whole, after_point) = mantissa.trim_prefix("-").cut('.')
  fraction = after_point else ""
  magnitude = (try big.Nat.parse_decimal(whole + fraction)).to_integer()
  (if mantissa.starts_with("-") { magnitude.neg() } else { magnitude }).mul(
    ten_to_the(1_400 - fraction.size + try exponent.to_int())
  )
}

fn are_far_apart(one: big.Integer, other: big.Integer) -> Bool {
  one.sub(other).abs().compare(ten_to_the(1_400)) > 0
}

// Returns, for each of the text's commas, any number that it could be the decimal comma of.
fn comma_readings(text: Str) -> List<big.Integer?> {
  text.trim_prefix("\u{feff}").words().list().flat_map(stretch => {
    sides = stretch.split(',').list()
    is_decimal = sides.size == 2
      and sides[0].bytes.last() is some('0'..='9')
      and sides[1].bytes.first() is some('0'..='9')
    List.filled(sides.size - 1, if is_decimal { number_in(sides.join(".")) } else { none })
  })
}

// Returns the text's fields and separators, apart from those that don't count.
fn parts_of(text: Str) -> List<Text> {
  var marked = text.trim_prefix("\u{feff}").replace("\r\n", "\n")
  for separator in [",", " ", "\t", "\r", "\n"] {
    marked = marked.replace(separator, "#{separator}#")
  }

  parts = marked.split('#').filter(part => not part.is_empty())
  var kept = List<Text>()
  for i, part in parts {
    neighbors = [
      parts[..i].last_where(it => it != " ") else "",
      parts[i..].first_where(it => it != " ") else "",
    ]
    if part != " " or neighbors.all(it => number_in(it) is none) { kept.push(part) }
  }

  kept
}

fn is_close_by_model(original: Str, reproduction: Str) -> Bool {
  if original.has(0) or reproduction.has(0) { return false }
  (first, second) = (parts_of(original), parts_of(reproduction))
  if first.size != second.size { return false }
  for i, field in first {
    if field == second[i] { continue }
    one = number_in(field) else return false
    other = number_in(second[i]) else return false
    if are_far_apart(one, other) { return false }
  }

  others = comma_readings(reproduction)
  for i, reading in comma_readings(original) {
    if (reading, others[i]) is (some(one), some(other)) and are_far_apart(one, other) {
      return false
    }
  }

  true
}

test "every short text and each edit of its middle are close just when the model says so" {
  set_time_limit(2m)
  for before in pieces {
    for after in pieces {
      for one in pieces {
        for other in pieces {
          (original, reproduction) = ("{before}{one}{after}", "{before}{other}{after}")
          expect (mismatch(original, reproduction, 7) is none)
            == is_close_by_model(original, reproduction)
        }
      }
    }
  }
}

test "so are longer texts with many spaces, and a few edits" (seed: u64, chunk_size: ChunkSize) {
  var rng = random.new(seed)
  choices = pieces + [copy "1", copy "x", copy "\r\n", "x".repeat(401)] + List.filled(10, copy " ")
  for _ in 0..200 {
    original = List.filled_by(8, _ => copy choices[rng.below(choices.size)])
    var edited = copy original
    for _ in 0..=rng.below(2) {
      edited[rng.below(8)] = choices[rng.below(choices.size)].repeat(rng.below(3))
    }

    (first, second) = (original.join(""), edited.join(""))
    expect (mismatch(first, second, chunk_size) is none) == is_close_by_model(first, second)
  }
}

test "so are texts whose commas may or may not be decimal, however they're padded" {
  set_time_limit(2m)
  edges = ["", " ", "\n", ",", ", ", " ,", "7,", "7, ", ",7", "x", "d+1", "x".repeat(401)]
  for before in edges {
    for after in edges {
      for comma in [",", " ,", ", ", ",-", ",,"] {
        for padding in [["", ""], [" ", ""], ["", " "]] {
          one = "{before}{padding[0]}-0{comma}9{padding[1]}{after}"
          for other in ["{before}0,9{after}", "{before}0{comma}9{after}", "{before}0,09{after}"] {
            expect (mismatch(one, other, 7) is none) == is_close_by_model(one, other)
            expect (mismatch(other, one, 7) is none) == is_close_by_model(other, one)
          }
        }
      }
    }
  }
}
