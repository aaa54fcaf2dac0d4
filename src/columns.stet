// Pairs two tables' columns by name, and keeps a tally of each as their rows are compared.
import json { Json }
import ./descriptions { Rule }
import ./gaps { Gap, Gauge }
import ./short_numbers { Difference }
import ./sources { Side }
import ./table_limits { ReportBytes }
import ./table_text { Row }
import ./tolerance { Tolerance, is_number }

// A column is in just one of the tables, or else has all the other fields.
pub data ColumnCheck {
  only_in: Side? = none,
  tolerance: Rule?? = none,
  changed: Int? = none,
  failed: Int? = none,
  first_failure: Failure? = none,
  gap: Gap? = none,
}

pub ColumnCheck is Json

pub data Failure { line: Int, original: Text, reproduction: Text }

// Where a column is in each table's rows.
pub type Place = both(Size, Size) | only(Side, Size)

pub fn Place.position_in(self, side: Side) -> Size? {
  match self {
    :both(first, second) => if side is :original { first } else { second }
    :only(own, index) => if own == side { index } else { none }
  }
}

// Returns the original's columns and then the rest, under the names that the report shows.
pub fn pair(original: [List<u8>], reproduction: [List<u8>]) -> Map<Text, Place> {
  var places = Map<List<u8>, Place>()
  for index, name in original { places[name] = :only(:original, index) }
  for index, name in reproduction {
    places[name] = if places.get(name) is some(:only(_, first)) {
      :both(first, index)
    } else {
      :only(:reproduction, index)
    }
  }

  // Names that aren't UTF-8 may look alike, and yet each has to be listed.
  var shown = Map<Text, Place>()
  for name, place in places {
    var text = name.utf8_lossy()
    while shown.has(text) or (text.bytes != name and places.has(text.bytes)) {
      text.add(" #{shown.size + 1}")
    }

    shown[text] = place
  }

  shown
}

// A column that both tables have.
pub type Tally {
  positions: (Size, Size),
  rule: Rule?,
  allowed: Tolerance?,
  changed: Size = 0,
  failed: Size = 0,
  first_failure: Failure? = none,
  gauge: Gauge = Gauge(),
}

pub fn Tally.new(positions: (Size, Size), rule: Rule?) -> Tally {
  allowed = if rule is some(:within(declared)) { declared.parsed() } else { none }
  Tally { positions, rule, allowed }
}

// Rows have to be added in the original's order. `quoted` counts the text of first failures.
pub fn Tally.add(edit self, original: Row, reproduction: Row, edit quoted: ReportBytes) {
  spec before = original.cell(old @positions.0)
  spec after = reproduction.cell(old @positions.1)
  claim if succeeds { @changed == old @changed + Int(before != after) }
  claim if before == after or old @rule is some(:ignored(_)) { @failed == old @failed }

  // Nothing excuses a changed cell but `ignore`, or a tolerance between two numbers.
  claim if succeeds and before != after and old @rule is not some(:ignored(_)) {
    @failed == old @failed + 1
      or (old @allowed is not none
        and is_number(before.trim_chars(" "))
        and is_number(after.trim_chars(" ")))
  }

  (first, second) = (original.cell(@positions.0), reproduction.cell(@positions.1))
  if first == second { return }
  @changed += 1

  (one, other) = (first.trim_chars(" "), second.trim_chars(" "))
  if is_number(one) and is_number(other) and @add_numbers(one, other) { return }
  if @rule is some(:ignored(_)) { return }
  @failed += 1
  if @first_failure is none {
    quoted.add(first.size + second.size)
    @first_failure = Failure {
      line: original.line,
      original: first.utf8_lossy(),
      reproduction: second.utf8_lossy(),
    }
  }
}

// Returns whether they're within the column's tolerance.
fn Tally.add_numbers(edit self, original: [u8], reproduction: [u8]) -> Bool {
  difference = Difference.between(original, reproduction)
  if not (difference is some(known) and @gauge.covers(known)) {
    @gauge.measure(original, reproduction)
  }

  allowed = @allowed else return false
  allowed.allows_measured(original, reproduction, difference)
}

pub fn Tally.check(self) -> ColumnCheck {
  ColumnCheck {
    tolerance: some(@rule),
    changed: @changed,
    failed: @failed,
    first_failure: @first_failure,
    gap: @gauge.gap(),
  }
}
