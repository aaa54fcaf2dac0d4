// Reads a table's rows one at a time, without holding the file in memory.
//
// The csv library won't do, since it refuses a lone CR and text that isn't UTF-8, and its comments
// are one character long.
import streams
import ./sources { Source }
import ./table_limits { TooLarge, max_columns, max_row_bytes }

pub type Reason =
  | no_header
  | zero_byte
  | broken_quoting
  | wrong_length
  | repeated_column
  | missing_key_column
  | repeated_key

// What makes a table bad, and where.
pub data Flaw { line: Int, reason: Reason }

// Each cell is followed by a zero byte, which no cell can hold. Past a limit, bytes and cells are
// only counted, since the row may yet turn out to be a flaw such as a quote that's never closed.
pub type Row {
  pub readonly line: Int = 0,
  pub readonly size: Size = 0,
  cell_count: Size = 0,
  bytes: List<u8> = [],
  ends: List<Size> = [],
}

pub fn Row.new() -> Row { Row {} }

pub fn Row.cell(self, index: Size) -> [u8] {
  @bytes[(if index == 0 { 0 } else { @ends[index - 1] + 1 })..@ends[index]]
}

// Returns bytes that two rows share only if those cells are all the same.
pub fn Row.key(self, positions: [Size]) -> List<u8> {
  var key = List<u8>()
  key.reserve(positions.sum(index => @cell(index).size + 1))  // Millions may be kept.
  for index in positions {
    key.extend(@cell(index))
    key.push(0)
  }

  key
}

// A row that's being kept, in no more memory than it took in its file.
pub type Packed { pub readonly line: Int, bytes: List<u8> }

pub fn Row.packed(self) -> Packed { Packed { line: @line, bytes: @bytes } }

pub fn Row.unpack(edit self, packed: Packed) {
  @restart(packed.line)
  for cell in packed.bytes[..packed.bytes.size - 1].split(0) {
    @add(cell)
    @end_cell()
  }
}

fn Row.restart(edit self, line: Int) {
  (@line, @size, @cell_count) = (line, 0, 0)
  @bytes.clear()
  @ends.clear()
}

fn Row.add(edit self, text: [u8]) {
  @size += text.size
  if @size <= max_row_bytes { @bytes.extend(text) }
}

fn Row.end_cell(edit self) {
  @cell_count += 1
  if @cell_count <= max_columns { @ends.push(@size) }
  @add([0])
}

const plain_stops = ascii_set(",;\t\r\n\0")
const quoted_stops = ascii_set("\"\n\0")
const comment_stops = ascii_set("\n\0")

// Every call has to be given the same source.
pub type Reader {
  input: streams.Buffer,
  separator: u8,
  comment: Text?,
  line: Int = 1,
  pub readonly names: List<List<u8>> = [],  // It's empty if the header is bad.
  pub readonly row: Row = Row {},
  pub readonly flaw: Flaw? = none,
}

// Reads as far as the end of the header.
pub fn Reader.open(separator: u8, comment: Text?, source: Source) -> Reader {
  var reader = Reader { input: sources.start_reading(source), separator, comment }
  if not reader.next(source) {
    if reader.flaw is none { reader.flaw = Flaw { line: 1, reason: :no_header } }
    return reader
  }

  names = List.filled_by(reader.row.cell_count, index => copy reader.row.cell(index))
  if Set.of(names).size < names.size {
    reader.reject(:repeated_column)
  } else {
    reader.names = names
  }

  reader
}

// Reads the next row into `row`. Returns false at the end of the file, or once there's a flaw.
pub fn Reader.next(edit self, source: Source) -> Bool {
  if @flaw is not none { return false }
  @read_row(source) catch Reason(reason) {
    @reject(reason)
    false
  }
}

// Notes a flaw in the latest row, unless there's an earlier one.
pub fn Reader.reject(edit self, reason: Reason) {
  if @flaw is none { @flaw = Flaw { line: @row.line, reason } }
}

// Reads the rest of the file, and returns whether it's sound apart from its key.
pub fn Reader.is_readable(edit self, source: Source) -> Bool {
  if @flaw?.reason is some(reason) and reason is not (:missing_key_column | :repeated_key) {
    return false
  }

  loop {
    has_row = @read_row(source) catch Reason(_) { return false }
    if not has_row { return true }
  }
}

fn Reader.read_row(edit self, source: Source) -> Bool {
  if not @find_row(source) { return false }
  loop {
    if @skip("\"", source) { @read_quoted(source) } else { @read_plain(source) }
    @row.end_cell()
    if not @skip([@separator], source) { break }
  }

  if not @skip_line_end(source) and @peek(source) is some(byte) {
    fail if byte == 0 { Reason.zero_byte } else { Reason.broken_quoting }
  }

  if not @names.is_empty() and @row.cell_count != @names.size { fail Reason.wrong_length }
  if @row.size > max_row_bytes { fail TooLarge.row }
  if @row.cell_count > max_columns { fail TooLarge.columns }
  true
}

// Passes over empty lines and comments. Returns false if nothing else is left.
fn Reader.find_row(edit self, source: Source) -> Bool {
  loop {
    @row.restart(@line)
    if @peek(source) is none { return false }
    if @is_at_comment(source) {
      @skip_comment(source)
    } else if not @skip_line_end(source) {
      return true
    }
  }
}

fn Reader.is_at_comment(edit self, source: Source) -> Bool {
  _ = @input.fill(@comment?.size else return false, source)
  @comment is some(mark) and @input.buffered().starts_with(mark)
}

// Stops before the line's LF.
fn Reader.skip_comment(edit self, source: Source) {
  while @peek(source) is some(byte) and byte != '\n' {
    if byte == 0 { fail Reason.zero_byte }
    @input.skip(@input.buffered().find_in_or_end(comment_stops))
  }
}

fn Reader.read_plain(edit self, source: Source) {
  loop {
    @keep(@input.buffered().find_in_or_end(plain_stops))
    byte = @peek(source) else return
    if byte == @separator or byte is '\n' | 0 or (byte == '\r' and @is_at("\r\n", source)) {
      return
    }

    @keep(1)
  }
}

// Reads what follows the opening quote, up to and including the closing one.
fn Reader.read_quoted(edit self, source: Source) {
  loop {
    @keep(@input.buffered().find_in_or_end(quoted_stops))
    byte = @peek(source) else fail Reason.broken_quoting
    if byte == 0 { fail Reason.zero_byte }
    if byte == '\n' { @line += 1 }
    if @skip("\"", source) and not @is_at("\"", source) { return }
    @keep(1)
  }
}

fn Reader.keep(edit self, count: Size) { @row.add(@input.read(count)) }

fn Reader.skip_line_end(edit self, source: Source) -> Bool {
  if not (@skip("\n", source) or @skip("\r\n", source)) { return false }
  @line += 1
  true
}

inline fn Reader.skip(edit self, text: [u8], source: Source) -> Bool {
  if not @is_at(text, source) { return false }
  @input.skip(text.size)
  true
}

inline fn Reader.is_at(edit self, text: [u8], source: Source) -> Bool {
  _ = @input.fill(text.size, source)
  @input.buffered().starts_with(text)
}

inline fn Reader.peek(edit self, source: Source) -> u8? {
  _ = @input.fill(1, source)
  @input.buffered().first()
}
