import ./samples { chunk_of }

// Returns each row as "line:cell|cell", and then any flaw as "line reason".
fn read_all(text: Str, separator: u8 = ',', comment: Text? = none) -> List<Text> {
  whole = read_in_chunks(text, separator, comment, 1_000)
  for size in 1..=4 {
    expect read_in_chunks(text, separator, comment, size) == whole
  }

  whole
}

fn read_in_chunks(text: Str, separator: u8, comment: Text?, chunk_size: Int) -> List<Text> {
  var at = 0, found = List<Text>()
  var reader = Reader.open(separator, comment, () => chunk_of(text, edit at, chunk_size))
  while reader.flaw is none {
    cells = List.filled_by(reader.names.size, index => reader.row.cell(index).utf8_lossy())
    found.push("{reader.row.line}:{cells.join("|")}")
    if not reader.next(() => chunk_of(text, edit at, chunk_size)) { break }
  }

  if reader.flaw is some(flaw) { found.push("{flaw.line} {flaw.reason}") }
  found
}

test "a row ends at LF, CR LF or the file's end" {
  expect read_all("a,b\n1,2\r\n3,") == ["1:a|b", "2:1|2", "3:3|"]
  expect read_all("a\n1\r2\r\r\n3\r") == ["1:a", "2:1\r2\r", "3:3\r"]
}

test "only the chosen separator separates" {
  expect read_all("a,b;c\td", ';') == ["1:a,b|c\td"]
  expect read_all("a,b;c\td", '\t') == ["1:a,b;c|d"]
}

test "a quoted cell may hold separators, line endings and doubled quotes" {
  expect read_all("\"\",b\n\"x,\r\n\n#\"\"\",\"\"\"\"\r\n1,\"2\"", comment: "#")
    == ["1:|b", "2:x,\r\n\n#\"|\"", "5:1|2"]
}

test "a quote is text in a cell that doesn't start with one" {
  expect read_all(`5", "b""`) == [`1:5"| "b""`]
}

test "a leading byte order mark, empty lines and comments are skipped" {
  expect read_all("\u{feff}//\"\n\r\na\n\n/\n //\n\"\"\n \n\u{feff}\n// end", comment: "//")
    == ["3:a", "5:/", "6: //", "7:", "8: ", "9:\u{feff}"]
  expect read_all("#a\n#1") == ["1:#a", "2:#1"]
}

test "a file needs a header, whose names all differ" {
  expect read_all(each("", "\u{feff}", "\n\r\n", "# a\n# b"), comment: "#") == ["1 no_header"]
  expect read_all("\na,b,\"a\"\n") == ["2 repeated_column"]
}

test "a bad row is reported where it begins, and ends the reading" {
  for (row, reason) in [
    ("1", "wrong_length"),
    ("1,\"\n\",", "wrong_length"),
    ("1,\"2", "broken_quoting"),
    ("1,\"\n2\"3", "broken_quoting"),
    ("1,\"2\" ", "broken_quoting"),
    ("1,\"2\"\r3", "broken_quoting"),
    ("1,\0", "zero_byte"),
    ("1,\"\n\0\"", "zero_byte"),
    ("1,\"2\"\0", "zero_byte"),
    ("# \0", "zero_byte"),
  ] {
    expect read_all("a,b\n\n{row}\n4,5\n", comment: "#") == ["1:a|b", "3 {reason}"]
  }
}
