// Members compare runs whose files they describe as tables.
import json
import server/scenarios { Reply }
import ./clients { RunPair, ask, record, record_with, runs_writing, sign_up, with_server }
import ./fates { befall_only_copy }

with scenarios

fn verdict(report: Reply) -> Text { report.text_at("steps.0.verdict") }

// Returns how many of a column's cells changed and failed, and then its two gaps.
fn tally(report: Reply, column: Str) -> Text {
  ["changed", "failed", "gap.absolute", "gap.relative"]
    .map(field => report.json_at("table_checks.t.columns.{column}.{field}"))
    .join(" ")
}

fn check_is_refused(reply: Reply, code: Str, field: Str) {
  expect reply.status() == 400
    and reply.text_at("error") == code
    and reply.text_at("field") == field
}

const hundredth = `{"absolute":0.01}`
const p_values = "id,x,p\n1,0.000,1e-20\n2,5.000,2e-20\n"
const grown_p_values = "id,x,p\n1,0.001,1e-14\n2,5.004,2e-20\n"

test "a column's own tolerance catches what the general one lets through" {
  with_server(() => {
    runs = runs_writing(sign_up("ann"), p_values, grown_p_values)
    expect verdict(runs.described("\{\}", hundredth)) == "within_tolerance"

    report = runs.described(`{"columns":{"p":{"relative":1e-6}}}`, hundredth)
    expect verdict(report) == "unrepeatable" and report.json_at("numeric_checks") == "\{\}"
    expect report.json_at("table_checks.t.table") == `{"columns":{"p":{"relative":1e-6}}}`
    expect tally(report, "p") == "1 1 1e-14 1e6" and tally(report, "x") == "2 0 0.004 null"
    expect report.json_at("table_checks.t.columns.p.first_failure")
      == `{"line":2,"original":"1e-20","reproduction":"1e-14"}`

    // A gap can be declared just as it was reported.
    gap = report.json_at("table_checks.t.columns.x.gap")
    expect tally(runs.described("\{\"columns\":\{\"x\":{gap}\}\}"), "x") == "2 0 0.004 null"
  })
}

test "a gap is exact, and then rounded up" {
  with_server(() => {
    ann = sign_up("ann")
    runs = runs_writing(ann, "x\n3\n7\n", "x\n4\n7.1\n")
    expect tally(runs.described("\{\}"), "x") == "2 2 1 0.334"
    expect runs.described(`{"columns":{"x":{"relative":0.334}}}`).text_at("results.t") == "close"
    expect tally(runs.described(`{"columns":{"x":{"relative":0.333}}}`), "x") == "2 1 1 0.334"

    ignored = runs.described(`{"columns":{"x":"ignore"}}`)
    expect ignored.text_at("results.t") == "close" and tally(ignored, "x") == "2 0 1 0.334"
    expect tally(runs_writing(ann, "x\n0.3\n", "x\n0.4\n").described("\{\}"), "x")
      == "1 1 0.1 0.334"
  })
}

test "a cell's quotes don't count, and what they hold does" {
  with_server(() => {
    runs = runs_writing(
      sign_up("ann"),
      "\"\";note;v\n1;\"a;\n# \"\"b\"\"\";1\n2;c;NA\n",
      ";note;v\n1;\"a;\n# \"\"b\"\"\"; 1.0D+00\n2;c;0\n",
    )
    report = runs.described(`{"separator":";","comment":"#"}`, hundredth)
    expect report.json_at("table_checks.t.rows")
      == `{"paired":2,"only_in_original":0,"only_in_reproduction":0}`
    columns = json.parse(report.json_at("table_checks.t.columns"))
    expect columns.root().entries().map(column => copy column.name) == ["", "note", "v"]
    expect not report.contains(`"only_in":`)
    expect tally(report, "note") == "0 0 0 0" and tally(report, "v") == "2 1 0 0"
    expect report.json_at("table_checks.t.columns.v.first_failure")
      == `{"line":4,"original":"NA","reproduction":"0"}`
  })
}

test "comments, quotes, ignored columns and the order of rows don't make a step unrepeatable" {
  with_server(() => {
    runs = runs_writing(
      sign_up("ann"),
      "# 2026-03-01\nid,v,secs\na,1.0,12\nb,2.0,15\n",
      "# 2027-01-09\r\n\"v\",\"id\"\r\n2.00,\"b\"\r\n\r\n1.0,a",
    )
    report = runs.described(`{"comment":"#","key":["id"],"columns":{"v":{},"secs":"ignore"}}`)
    expect verdict(report) == "within_tolerance"
    expect report.text_at("steps.0.outputs.0.name") == "t"
      and report.text_at("steps.0.outputs.0.status") == "close"
    expect report.int_at("table_checks.t.rows.paired") == 2 and tally(report, "v") == "1 0 0 0"
    expect report.json_at("table_checks.t.columns.secs") == `{"only_in":"original"}`

    for description in [
      `{"comment":"#","key":["id"],"columns":{"v":{}}}`,
      `{"comment":"#","key":["id"],"columns":{"v":null,"secs":"ignore"}}`,
      `{"comment":"#","columns":{"v":{},"secs":"ignore"}}`,
    ] {
      expect verdict(runs.described(description)) == "unrepeatable"
    }
  })
}

test "rows pair by the exact text of each key cell" {
  with_server(() => {
    ann = sign_up("ann")
    report = runs_writing(ann, "id,v\n100001,1\n7,2\n", "id,v\n7,2\n100002,1\n8,3\n")
      .described(`{"key":["id"]}`, `{"relative":1e-4}`)
    expect verdict(report) == "unrepeatable"
    expect report.json_at("table_checks.t.rows")
      == `{"paired":1,"only_in_original":1,"only_in_reproduction":2,`
        + `"first_unpaired":{"side":"original","line":2}}`

    shifted = runs_writing(ann, "a,b\n\"x,y\",z\n", "a,b\nx,\"y,z\"\n")
    expect shifted.described(`{"key":["a","b"]}`).int_at("table_checks.t.rows.paired") == 0
  })
}

test "a cell with a comma isn't a number, though in text it would be" {
  with_server(() => {
    runs = runs_writing(sign_up("ann"), "k;v\na;0,5\n", "k;v\na;0,50\n")
    hundred = `{"absolute":100}`
    expect runs.ask(tolerance: hundred).text_at("results.t") == "close"
    report = runs.described(`{"separator":";"}`, hundred)
    expect report.text_at("results.t") == "different" and tally(report, "v") == "1 1 0 0"
  })
}

test "in a table of one column an empty line is skipped, and an empty cell has to be quoted" {
  with_server(() => {
    ann = sign_up("ann")
    skipped = runs_writing(ann, "v\n1\n\n2\n", "v\n1\n2\n")
      .described(`{"separator":null,"comment":null,"key":null,"columns":null}`)
    expect skipped.text_at("results.t") == "close"
    expect skipped.int_at("table_checks.t.rows.paired") == 2
    expect skipped.json_at("table_checks.t.table") == "\{\}"

    quoted = runs_writing(ann, "v\n1\n\"\"\n2\n", "v\n1\n2\n").described("\{\}")
    expect quoted.text_at("results.t") == "different"
    expect quoted.int_at("table_checks.t.rows.paired") == 2
    expect quoted.int_at("table_checks.t.columns.v.first_failure.line") == 3
    expect quoted.json_at("table_checks.t.rows.first_unpaired") == `{"side":"original","line":4}`
  })
}

test "a bad table is different, and the report says where it's bad" {
  with_server(() => {
    ann = sign_up("ann")
    for (reproduction, line, reason) in [
      ("id,v\na,1\na,1\n", 3, "repeated_key"),
      ("id,v\na\n", 2, "wrong_length"),
      ("id,v\na,\"1\n", 2, "broken_quoting"),
      ("id,v\na,\"1\"2\n", 2, "broken_quoting"),
      ("id,v\na,1\0\n", 2, "zero_byte"),
      ("id,v,v\na,1,1\n", 1, "repeated_column"),
      ("v\n1\n", 1, "missing_key_column"),
      ("", 1, "no_header"),
    ] {
      report = runs_writing(ann, "id,v\na,1\n", reproduction).described(`{"key":["id"]}`)
      expect report.status() == 200 and verdict(report) == "unrepeatable"
      expect report.json_at("table_checks.t")
        == `{"table":{"key":["id"]},"problem":{"side":"reproduction",`
          + "\"line\":{line},\"reason\":\"{reason}\"\}\}"
    }
  })
}

test "a supplied table can be described, but gets a tolerance only by name" {
  with_server(() => {
    ann = sign_up("ann")
    for output in ["1", "2"] { _ = clients.upload(ann, output) }
    original = record_with(ann, "fit: raw=* -> end=1", "id,v\na,1\nb,2\n")
    reordered = record_with(ann, "fit: raw=* -> end=2", "id,v\nb,2\na,1\n")
    nudged = record_with(ann, "fit: raw=* -> end=2", "id,v\nb,2\na,1.001\n")
    keyed = `{"raw":{"key":["id"]}}`
    expect verdict(ask(ann, original, reordered, tables: keyed)) == "amplified"
    expect verdict(ask(ann, original, reordered)) == "changed_inputs"
    expect verdict(ask(ann, original, nudged, tolerance: hundredth, tables: keyed))
      == "changed_inputs"
    expect verdict(
      ask(ann, original, nudged, file_tolerances: `{"raw":{"absolute":0.01}}`, tables: keyed)
    ) == "amplified"
  })
}

test "a bad description is refused" {
  with_server(() => {
    runs = runs_writing(sign_up("ann"), p_values, grown_p_values)
    check_is_refused(runs.ask(tables: `{"u":{}}`), "unknown_file", "tables.u")
    check_is_refused(
      runs.described(`{"columns":{"q":null}}`),
      "unknown_column",
      "tables.t.columns.q",
    )
    for description in [
      `{"key":["id"],"columns":{"id":{}}}`,
      `{"separator":"|"}`,
      `{"comment":""}`,
      `{"header":true}`,
      "null",
    ] {
      expect runs.described(description).status() == 400
    }
  })
}

test "a bad tolerance is refused in the same words, whether it's a file's or a column's" {
  with_server(() => {
    runs = runs_writing(sign_up("ann"), p_values, grown_p_values)
    words = "can't be negative, or have an exponent of over three digits"
    for bad in [`{"absolute":-1}`, `{"relative":1e1000}`] {
      expect runs.ask(tolerance: bad).text_at("message") == "tolerance: {words}"
      expect runs.described("\{\"columns\":\{\"x\":{bad}\}\}").text_at("message")
        == "tables.t.columns.x: {words}"
    }
  })
}

test "a repeated key doesn't hide an unknown column, but a ragged row does" {
  with_server(() => {
    ann = sign_up("ann")
    mistyped = `{"key":["id"],"columns":{"q":null}}`
    repeated = runs_writing(ann, "id,v\na,1\n", "id,v\na,1\na,1\n").described(mistyped)
    check_is_refused(repeated, "unknown_column", "tables.t.columns.q")

    ragged = runs_writing(ann, "id,v\na,1\n", "id,v\na\n").described(mistyped)
    expect ragged.status() == 200
    expect ragged.text_at("table_checks.t.problem.reason") == "wrong_length"
  })
}

test "a key column reports a null tolerance" {
  with_server(() => {
    report = runs_writing(sign_up("ann"), "id,v\na,1\n", "id,v\na,2\n")
      .described(`{"key":["id"]}`, `{"absolute":1}`)
    expect verdict(report) == "within_tolerance"
    expect report.json_at("table_checks.t.columns.id.tolerance") == "null"
  })
}

test "a damaged table is refused" {
  with_server(() => {
    runs = runs_writing(sign_up("ann"), p_values, grown_p_values)
    damaged = each(p_values, grown_p_values)
    befall_only_copy(damaged, :overwritten(damaged.replace("5.", "6.")))
    reply = runs.described("\{\}")
    expect reply.status() == 409 and reply.text_at("error") == "damaged_file"
  })
}

test "a table is read only if both runs have it, and it differs" {
  with_server(() => {
    ann = sign_up("ann")
    same = runs_writing(ann, p_values, p_values)
    befall_only_copy(p_values, :cut_short(0))
    description = each("\{\}", `{"columns":{"q":null}}`)
    report = same.described(description)
    expect verdict(report) == "identical" and report.json_at("table_checks") == "\{\}"

    lone = RunPair { ..same, reproduction: record(ann, "a: ->") }.described(description)
    expect lone.text_at("results.t") == "only_in_original"
      and lone.json_at("table_checks") == "\{\}"
  })
}

test "files with the same contents are each compared in their own way" {
  with_server(() => {
    ann = sign_up("ann")
    step = "a: -> plain=* loose=* strict=* exact=* twin=*"
    report = ask(
      ann,
      record_with(ann, step, "x\n1\n"),
      record_with(ann, step, "x\n2\n"),
      tolerance: `{"absolute":1}`,
      file_tolerances: `{"exact":null}`,
      tables: `{"loose":{},"strict":{"columns":{"x":{}}},"exact":{},"twin":{}}`,
    )
    expect json.sort_keys(report.json_at("results"))
      == `{"exact":"different","loose":"close","plain":"close","strict":"different","twin":"close"}`
    expect report.json_at("numeric_checks") == `{"plain":{"tolerance":{"absolute":1,"relative":0}}}`
    expect report.json_at("table_checks.twin") == report.json_at("table_checks.loose")
  })
}

test "whatever fails during a comparison, a table is never judged on part of its rows" {
  with_server(() => {
    runs = runs_writing(sign_up("ann"), "x\n1\n5\n", "x\n1\n9\n")
    report = simulate(() => runs.described("\{\}"))
    if report.end is :status(200) { expect tally(report, "x") == "1 1 4 0.8" }
  })
}
