// Members compare outputs whose numbers may have decimal commas.
import server/scenarios { Reply, TestClient }
import ./clients { ask, record_with, sign_up, with_server }

with scenarios

const billionth = `{"relative":1e-9}`

fn compare(
  member: TestClient,
  original: Str,
  reproduction: Str,
  tolerance: Str = billionth,
  tables: Str = "\{\}",
) -> Reply {
  ask(
    member,
    record_with(member, "a: -> t=*", original),
    record_with(member, "a: -> t=*", reproduction),
    ",\"tolerance\":{tolerance},\"tables\":{tables}",
  )
}

fn status(report: Reply) -> Text { report.text_at("results.t") }
fn mismatch(report: Reply) -> Text { report.json_at("numeric_checks.t.first_mismatch") }

test "numbers with decimal commas have to be within the tolerance" {
  with_server(() => {
    ann = sign_up("ann")
    (original, rerun) = (`"a";0,005`, `"a";0,5`)
    for tolerance in [billionth, "\{\}"] {
      report = compare(ann, original, rerun, tolerance)
      expect status(report) == "different" and report.text_at("steps.0.verdict") == "unrepeatable"
      expect mismatch(report)
        == `{"line":1,"reason":"number","original":"0,005","reproduction":"0,5"}`
    }

    expect status(compare(ann, original, rerun, `{"absolute":1}`)) == "close"
    for (one, other) in [
      ("r=-0,5", "r=0,5"),
      ("1,05e-03", "1,5e-03"),
      (`"1,05","2"`, `"1,5","2"`),
    ] {
      expect status(compare(ann, one, other)) == "different"
    }
  })
}

test "a comma still separates, and only that if it couldn't be a decimal comma in both files" {
  with_server(() => {
    ann = sign_up("ann")
    for (one, other) in [("1,05,7", "1,5,7"), ("1, 05", "1,5"), ("1,5", "1.0,5.0")] {
      expect status(compare(ann, one, other)) == "close"
    }

    expect status(compare(ann, "0,123456", "0,123457", `{"relative":1e-4}`)) == "close"
    expect mismatch(compare(ann, "0,5", "0,50"))
      == `{"line":1,"reason":"number","original":"5","reproduction":"50"}`
  })
}

test "two columns of whole numbers have to pass both ways, unless they're described as a table" {
  with_server(() => {
    ann = sign_up("ann")
    (original, rerun) = ("a,b\n1,999\n", "a,b\n1,1000\n")
    expect status(compare(ann, original, rerun, `{"absolute":1}`)) == "close"
    expect mismatch(compare(ann, original, rerun, `{"relative":0.01}`))
      == `{"line":2,"reason":"number","original":"1,999","reproduction":"1,1000"}`
    expect status(compare(ann, original, rerun, `{"relative":0.01}`, `{"t":{}}`)) == "close"
  })
}
