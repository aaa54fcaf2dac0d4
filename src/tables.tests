import tasks
import ./samples { chunk_of }

fn check(
  original: [u8],
  reproduction: [u8],
  described: Str = "\{\}",
  allowed: Str = "null",
) -> TableCheck {
  var first_at = 0, second_at = 0
  compare(
    json.decode_strict<Description>(described),
    json.decode_strict<Declared?>(allowed),
    () => chunk_of(original, edit first_at, 5),
    () => chunk_of(reproduction, edit second_at, 7),
  )
}

fn TableCheck.column(self, name: Str) -> Text { json.encode(@columns?.get(name)) }

test "a column is judged by its own entry, or else by the file's tolerance" {
  found = check(
    "own,exact,ignored,usual\n1,1,1,1\n",
    "usual,ignored,exact,own\n2,x,1.0,2\n",
    `{"columns":{"own":{"relative":0.5},"exact":null,"ignored":"ignore"}}`,
    `{"absolute":1}`,
  )
  expect found.column("own")
    == `{"tolerance":{"absolute":0,"relative":0.5},"changed":1,"failed":1,`
      + `"first_failure":{"line":2,"original":"1","reproduction":"2"},`
      + `"gap":{"absolute":1,"relative":1}}`
  expect found.column("exact")
    == `{"tolerance":null,"changed":1,"failed":1,`
      + `"first_failure":{"line":2,"original":"1","reproduction":"1.0"},`
      + `"gap":{"absolute":0,"relative":0}}`
  expect found.column("ignored")
    == `{"tolerance":"ignore","changed":1,"failed":0,"gap":{"absolute":0,"relative":0}}`
  expect found.column("usual")
    == `{"tolerance":{"absolute":1,"relative":0},"changed":1,"failed":0,`
      + `"gap":{"absolute":1,"relative":1}}`
}

test "spaces around a number are excused only by a tolerance, and nothing else is padding" {
  expect check("x\n1\n", "x\n\"  1 \"\n", allowed: "\{\}").is_close()
  expect not check("x\n1\n", "x\n 1\n").is_close()
  (one, other) = each(("1", "\t1"), ("a", "a "), ("1 2", "1 2.0"), ("1%", "1.0%"), ("0", `""`))
  expect not check("x\n{one}", "x\n{other}", allowed: `{"absolute":9}`).is_close()
}

test "a column that one table lacks has to be ignored" {
  expect check("a,b\n", "c,a\n").column("b") == `{"only_in":"original"}`
  expect check("a,b\n", "c,a\n").column("c") == `{"only_in":"reproduction"}`
  expect not check("a,b\n", "c,a\n", `{"columns":{"b":"ignore"}}`).is_close()
  expect not check("a,b\n", "c,a\n", `{"columns":{"c":"ignore"}}`).is_close()
  expect check("a,b\n", "c,a\n", `{"columns":{"b":"ignore","c":"ignore"}}`).is_close()
}

test "rows left over are unpaired, even if every column is ignored" {
  (short, long, described) = ("x\n1\n", "x\n1\n\n2\n3", `{"columns":{"x":"ignore"}}`)
  expect check(long, short, described).rows == Rows {
    paired: 1,
    only_in_original: 2,
    first_unpaired: Unpaired { side: :original, line: 4 },
  }

  expect check(short, long, described).rows?.first_unpaired
    == Unpaired { side: :reproduction, line: 4 }
  expect not check(long, short, described).is_close()
    and not check(short, long, described).is_close()
}

test "the original's problem is preferred, however late it comes" {
  found = check("x\n1\n2\n3,4\n", each("", "x\n\"", "x\n"))
  expect json.encode(found)
    == `{"table":{},"problem":{"side":"original","line":4,"reason":"wrong_length"}}`
  expect not found.is_close()
  expect check("x\n", "x\n1\n2,3\n").problem?.side == :reproduction
}

test "a name that neither table has is refused, unless one of them is bad" {
  described = `{"columns":{"q":null}}`
  expect check("x\n1\n", "y\n2\n", described) fails UnknownColumn { field: "columns.q" }
  expect check("x\n1\n", each("", "y\n2,3\n"), described).problem is not none
}

test "names and cells that aren't UTF-8 are told apart, though they look alike" {
  expect not check(['x', '\n', 0xfe], ['x', '\n', 0xff]).is_close()
  found = check([0xfe, ',', 0xfd], concat([[0xfd, ',', 0xff], ",\u{fffd}"]))
  expect found.columns?.map((name, column) => "{name}: {column.only_in?.name else "both"}")
    == some([
      "\u{fffd} #1: original",
      "\u{fffd} #2: both",
      "\u{fffd} #3: reproduction",
      "\u{fffd}: reproduction",
    ])
}

test "a comparison of tables that runs out of time fails" {
  rows = "1\n".repeat(1_000)
  expect tasks.limit_waits(0s, () => check(rows, rows)) fails error.Error { status: 504, .. }
}

const by_id = `{"key":["id"]}`

test "with a key, failures and unpaired rows come in the original's order" {
  found = check("id,v\na,1\nb,1\nc,1\nd,1\n", "v,id\n1,e\n3,b\n2,a\n", by_id)
  expect found.columns?.get("v")?.first_failure
    == columns.Failure { line: 2, original: "1", reproduction: "2" }
  expect found.rows?.first_unpaired == Unpaired { side: :original, line: 4 }
  expect check("id\nb\n", "id\nb\nz\na\n", by_id).rows?.first_unpaired
    == Unpaired { side: :reproduction, line: 3 }
}

test "no tolerance applies to a key" {
  found = check("id\n1\n2\n", each("id\n1.0\n2\n", "id\n 1\n2\n"), by_id, `{"absolute":9}`)
  expect found.rows?.paired == 1 and not found.is_close()
  expect found.column("id")
    == `{"tolerance":null,"changed":0,"failed":0,"gap":{"absolute":0,"relative":0}}`
}

test "a repeated key is found whether or not it has a partner, and before a later flaw" {
  expect check("id\na\nb\n\"a\"\n,\n", each("id\n", "id\na\n", "id\na\na\n", ""), by_id).problem
    == Problem { side: :original, line: 4, reason: :repeated_key }
}

test "a name is unknown if both tables can be read, whatever their keys" {
  expect check("x\n1\n", "x\n2\n", by_id) fails UnknownColumn { field: "key.id" }
  expect check("id\n1\n1\n", "x\n", `{"key":["id"],"columns":{"q":null}}`) fails UnknownColumn {
    field: "columns.q",
  }

  expect check("\nx\n1\n", each("", "id\n", "x\n2,3\n"), by_id).problem
    == Problem { side: :original, line: 2, reason: :missing_key_column }
}
