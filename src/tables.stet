// Compares two files as tables, column by column.
import error
import json { Json }
import ./columns { ColumnCheck, Place, Tally }
import ./descriptions { Description, Rule }
import ./sources { Side, Source, take_turns }
import ./table_limits { ReportBytes, TooLarge, max_columns, max_keyed_bytes, max_keyed_rows }
import ./table_text { Packed, Reader, Reason, Row }
import ./tolerance { Declared }

// It has either a problem, or rows and columns.
pub data TableCheck {
  description: Description,
  rows: Rows? = none,
  columns: Map<Text, ColumnCheck>? = none,
  problem: Problem? = none,
}

pub TableCheck is Json { description as "table" }

pub data Rows {
  paired: Int = 0,
  only_in_original: Int = 0,
  only_in_reproduction: Int = 0,
  first_unpaired: Unpaired? = none,
}

pub data Unpaired { side: Side, line: Int }
pub data Problem { side: Side, line: Int, reason: Reason }

// The description names a column that neither table has.
pub data UnknownColumn { field: Text }

pub fn UnknownColumn.refusal(self, file: Str) -> error.Error {
  error.with_field(
    error.bad_request("isn't a column of either table", code: "unknown_column"),
    "tables.{file}.{@field}",
  )
}

// What README.md says a close table's entry shows.
pub spec fn TableCheck.shows_closeness(self) -> Bool {
  opaque
  @rows is some(rows)
    and rows.only_in_original == 0
    and rows.only_in_reproduction == 0
    and @columns is some(checks)
    and every name, column in checks {
      column.failed == 0 or @description.rules().get(name) is some(some(:ignored(_)))
    }
}

pub fn TableCheck.is_close(self) -> Bool {
  claim result == @shows_closeness()

  (some(rows), some(checks)) = (@rows, @columns) else return false
  rules = @description.rules()
  rows.only_in_original == 0
    and rows.only_in_reproduction == 0
    and checks.all(
      (name, column) => column.failed == 0 or rules.get(name) is some(some(:ignored(_)))
    )
}

// How much room a report's tables have taken.
pub type Listed { columns: Size = 0, bytes: ReportBytes = ReportBytes() }

pub fn Listed.new() -> Listed { Listed {} }

pub fn Listed.add(edit self, checked: TableCheck) {
  checks = checked.columns else return
  @columns += checks.size
  if @columns > max_columns { fail TooLarge.columns }
  for name, column in checks {
    @bytes.add(json.quote(name).size + json.encode(column).size)
    take_turns()
  }
}

// `declared` is the file's tolerance, for the columns that have no entry.
pub fn compare(
  description: Description,
  declared: Declared?,
  original: Source,
  reproduction: Source,
) -> TableCheck {
  var first = Reader.open(description.separator_byte(), description.comment, original)
  var second = Reader.open(description.separator_byte(), description.comment, reproduction)
  places = columns.pair(first.names, second.names)
  var matching = Matching(places, description, declared)
  if description.key is some(key) {
    positions = (
      find_key(key, places, :original, edit first),
      find_key(key, places, :reproduction, edit second),
    )
    matching.pair_by_key(positions, edit first, original, edit second, reproduction)
  } else {
    matching.pair_by_position(edit first, original, edit second, reproduction)
  }

  if unknown_column(description, places) is some(unknown)
      and first.is_readable(original)
      and second.is_readable(reproduction) {
    fail unknown
  }

  if (problem_in(first, :original) else problem_in(second, :reproduction)) is some(problem) {
    return TableCheck { description, problem }
  }

  TableCheck { description, rows: matching.rows, columns: matching.column_checks(places) }
}

// Returns where the key's cells are in one table's rows, and rejects the table if it lacks any.
fn find_key(key: [Text], places: Map<Text, Place>, side: Side, edit reader: Reader) -> List<Size> {
  positions = key.filter_map(name => places.get(name)?.position_in(side))
  if positions.size < key.size { reader.reject(:missing_key_column) }
  positions
}

fn unknown_column(description: Description, places: Map<Text, Place>) -> UnknownColumn? {
  if description.key?.first_where(name => not places.has(name)) is some(name) {
    return UnknownColumn { field: "key.{name}" }
  }

  for name, _ in description.rules() {
    if not places.has(name) { return UnknownColumn { field: "columns.{name}" } }
  }

  none
}

fn problem_in(reader: Reader, side: Side) -> Problem? {
  reader.flaw.map(flaw => Problem { side, line: flaw.line, reason: flaw.reason })
}

const cells_per_turn = 256

// What's been found of the rows so far. All of the original's have to be added first, in order.
type Matching {
  tallies: Map<Text, Tally>,
  rows: Rows = Rows {},
  cells: Size = 0,

  // `Listed` counts only finished entries. By then the cells that one table's first failures quote
  // could have filled the request's memory, so those are also held to the limit as they're found.
  quoted: ReportBytes = ReportBytes(),
}

fn Matching.new(
  places: Map<Text, Place>,
  description: Description,
  declared: Declared?,
) -> Matching {
  var rules = description.rules(), tallies = Map<Text, Tally>()
  if description.key is some(key) {
    for name in key { rules[name] = none }
  }

  usual = declared.map(it => Rule.within(it))
  for name, place in places {
    :both(first, second) = place else continue
    tallies[name] = Tally((first, second), if rules.get(name) is some(own) { own } else { usual })
    take_turns()
  }

  Matching { tallies }
}

fn Matching.pair_by_position(
  edit self,
  edit first: Reader,
  original: Source,
  edit second: Reader,
  reproduction: Source,
) {
  while first.next(original) {
    if second.next(reproduction) {
      @add_pair(first.row, second.row)
    } else {
      @add_unpaired(:original, first.row.line)
    }
  }

  while second.next(reproduction) { @add_unpaired(:reproduction, second.row.line) }
}

// Holds the reproduction's rows, so that the original's can be taken in their own order.
fn Matching.pair_by_key(
  edit self,
  positions: (List<Size>, List<Size>),
  edit first: Reader,
  original: Source,
  edit second: Reader,
  reproduction: Source,
) {
  // A key's row becomes none once the original has had that key.
  var waiting = Map<List<u8>, Packed?>(), partner = Row()
  var first_held = Held {}, second_held = Held {}
  while second.next(reproduction) {
    second_held.add(second.row)
    earlier = waiting.put(second.row.key(positions.1), second.row.packed())
    if earlier is not none { second.reject(:repeated_key) }
  }

  while first.next(original) {
    first_held.add(first.row)
    match waiting.put(first.row.key(positions.0), none) {
      none => @add_unpaired(:original, first.row.line)
      some(none) => first.reject(:repeated_key)
      some(some(packed)) => {
        partner.unpack(packed)
        @add_pair(first.row, partner)
      }
    }
  }

  for _, left_over in waiting {
    if left_over is some(packed) { @add_unpaired(:reproduction, packed.line) }
  }
}

// How much of a table has been read by key.
type Held { rows: Size = 0, bytes: Size = 0 }

fn Held.add(edit self, row: Row) {
  @rows += 1
  @bytes += row.size
  if @rows > max_keyed_rows or @bytes > max_keyed_bytes { fail TooLarge.keyed_table }
}

fn Matching.add_pair(edit self, original: Row, reproduction: Row) {
  @rows.paired += 1
  for _, edit tally in @tallies {
    tally.add(original, reproduction, edit @quoted)
    @cells += 1
    if @cells % cells_per_turn == 0 { take_turns() }
  }
}

fn Matching.add_unpaired(edit self, side: Side, line: Int) {
  match side {
    :original => @rows.only_in_original += 1
    :reproduction => @rows.only_in_reproduction += 1
  }

  if @rows.first_unpaired is none { @rows.first_unpaired = Unpaired { side, line } }
}

fn Matching.column_checks(self, places: Map<Text, Place>) -> Map<Text, ColumnCheck> {
  var checks = Map<Text, ColumnCheck>()
  for name, place in places {
    checks[name] = match place {
      :both(_, _) => @tallies[name].check()
      :only(side, _) => ColumnCheck { only_in: side }
    }
  }

  checks
}
