test "a plain header is one block" {
  bytes = header("inputs/raw.csv", 1_000, Moment.from_seconds(64))
  expect bytes.size == 512 and bytes.starts_with("inputs/raw.csv\0")
  expect bytes[124..148] == "00000001750\000000000100\0"
  expect bytes[257..265] == concat(["ustar", "\0", "00"])
}

test "a long name is given whole in an extended header" {
  name = "é".repeat(each(1, 50, 130))
  bytes = header(name, 0, Moment.epoch())
  expect bytes.size == 3 * 512 and bytes[156] == 'x' and bytes[1024 + 156] == '0'
  expect bytes[512..].contains(" path={name}\n")
}

test "a record's length counts itself" {
  record = path_record("a".repeat(each(1..300)))
  expect record.cut(' ').0.to_int() == record.size
}

test "padding fills the last block" {
  expect [0, 1, 511, 512, 513].map(size => padding(size).size) == [0, 511, 1, 0, 511]
}
