// How large tables may be, so that comparing them fits in one request's memory.
import error

pub const max_row_bytes = 16 << 20
pub const max_keyed_rows = 2_000_000
pub const max_keyed_bytes = 128 << 20

// These two cover all of a report's tables together.
pub const max_columns = 200_000
const max_report_bytes = 64 << 20

pub type TooLarge = row | keyed_table | columns | report

pub fn TooLarge.refusal(self, file: Str) -> error.Error {
  reason: error.Sentence = match self {
    :row => "has a row of over {max_row_bytes >> 20} MiB"
    :keyed_table =>
      "has over {max_keyed_rows} rows or {max_keyed_bytes >> 20} MiB, which is too much for a key"
    :columns => "brings the report's tables to over {max_columns} columns"
    :report => "brings the report's table_checks to over {max_report_bytes >> 20} MiB"
  }

  error.with_field(error.new(422, reason, code: "table_too_large"), "tables.{file}")
}

// A count of bytes that are bound for the report's `table_checks`.
pub type ReportBytes { count: Size = 0 }

pub fn ReportBytes.new() -> ReportBytes { ReportBytes {} }

pub fn ReportBytes.add(edit self, size: Size) {
  @count += size
  if @count > max_report_bytes { fail TooLarge.report }
}
