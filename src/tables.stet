// Compares two files as tables, column by column.
import error
import json { Json }
import tasks
import ./columns { ColumnCheck, Place, Tally }
import ./descriptions { Description, Rule }
import ./numeric_text { Side, Source, take_turns }
import ./table_text { Reader, Reason, Row }
import ./tolerance { Declared }

// It has either a problem, or rows and columns.
pub data TableCheck {
  description: Description,
  rows: Rows? = none,
  columns: Map<Text, ColumnCheck>? = none,
  problem: Problem? = none,
}

pub TableCheck is Json { description as "table" }

pub data Rows {
  paired: Int = 0,
  only_in_original: Int = 0,
  only_in_reproduction: Int = 0,
  first_unpaired: Unpaired? = none,
}

pub data Unpaired { side: Side, line: Int }
pub data Problem { side: Side, line: Int, reason: Reason }

// The description names a column that neither table has.
pub data UnknownColumn { field: Text }

pub fn TableCheck.is_close(self) -> Bool {
  (some(rows), some(checks)) = (@rows, @columns) else return false
  rules = @description.rules()
  rows.only_in_original == 0
    and rows.only_in_reproduction == 0
    and checks.all(
      (name, column) => column.failed == 0 or rules.get(name) is some(some(:ignored(_)))
    )
}

// `declared` is the file's tolerance, for the columns that have no entry.
pub fn compare(
  description: Description,
  declared: Declared?,
  original: Source,
  reproduction: Source,
) -> TableCheck {
  var first = Reader.open(description.separator_byte(), description.comment, original)
  var second = Reader.open(description.separator_byte(), description.comment, reproduction)
  places = columns.pair(first.names, second.names)
  rules = description.rules()
  var matching = Matching(places, rules, declared)
  while first.next(original) {
    if second.next(reproduction) {
      matching.add_pair(first.row, second.row)
    } else {
      matching.add_unpaired(:original, first.row.line)
    }
  }

  while second.next(reproduction) { matching.add_unpaired(:reproduction, second.row.line) }

  if (problem_in(first, :original) else problem_in(second, :reproduction)) is some(problem) {
    return TableCheck { description, problem }
  }

  for name, _ in rules {
    if not places.has(name) { fail UnknownColumn { field: "columns.{name}" } }
  }

  TableCheck { description, rows: matching.rows, columns: matching.column_checks(places) }
}

fn problem_in(reader: Reader, side: Side) -> Problem? {
  reader.flaw.map(flaw => Problem { side, line: flaw.line, reason: flaw.reason })
}

const cells_per_turn = 256

// What's been found of the rows so far. All of the original's have to be added first, in order.
type Matching { tallies: Map<Text, Tally>, rows: Rows = Rows {}, cells: Int = 0 }

fn Matching.new(
  places: Map<Text, Place>,
  rules: Map<Text, Rule?>,
  declared: Declared?,
) -> Matching {
  usual = declared.map(it => Rule.within(it))
  var tallies = Map<Text, Tally>()
  for name, place in places {
    :both(first, second) = place else continue
    tallies[name] = Tally((first, second), if rules.get(name) is some(own) { own } else { usual })
    take_turns()
  }

  Matching { tallies }
}

fn Matching.add_pair(edit self, original: Row, reproduction: Row) {
  @rows.paired += 1
  for _, edit tally in @tallies {
    tally.add(original, reproduction)
    @cells += 1
    if @cells % cells_per_turn == 0 { take_turns() }
  }
}

fn Matching.add_unpaired(edit self, side: Side, line: Int) {
  match side {
    :original => @rows.only_in_original += 1
    :reproduction => @rows.only_in_reproduction += 1
  }

  if @rows.first_unpaired is none { @rows.first_unpaired = Unpaired { side, line } }
}

fn Matching.column_checks(self, places: Map<Text, Place>) -> Map<Text, ColumnCheck> {
  var checks = Map<Text, ColumnCheck>()
  for name, place in places {
    checks[name] = match place {
      :both(_, _) => @tallies[name].check()
      :only(side, _) => ColumnCheck { only_in: side }
    }
  }

  checks
}
