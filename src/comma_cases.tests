// Members compare outputs whose numbers may have decimal commas.
import server/scenarios { Reply }
import ./clients { runs_writing, sign_up, with_server }

with scenarios

const billionth = `{"relative":1e-9}`

fn status(report: Reply) -> Text { report.text_at("results.t") }
fn mismatch(report: Reply) -> Text { report.json_at("numeric_checks.t.first_mismatch") }

test "numbers with decimal commas have to be within the tolerance" {
  with_server(() => {
    ann = sign_up("ann")
    runs = runs_writing(ann, `"a";0,005`, `"a";0,5`)
    for tolerance in [billionth, "\{\}"] {
      report = runs.ask(tolerance)
      expect status(report) == "different" and report.text_at("steps.0.verdict") == "unrepeatable"
      expect mismatch(report)
        == `{"line":1,"reason":"number","original":"0,005","reproduction":"0,5"}`
    }

    expect status(runs.ask(tolerance: `{"absolute":1}`)) == "close"
    for (one, other) in [
      ("r=-0,5", "r=0,5"),
      ("1,05e-03", "1,5e-03"),
      (`"1,05","2"`, `"1,5","2"`),
    ] {
      expect status(runs_writing(ann, one, other).ask(tolerance: billionth)) == "different"
    }
  })
}

test "a comma still separates, and only that if it couldn't be a decimal comma in both files" {
  with_server(() => {
    ann = sign_up("ann")
    for (one, other) in [("1,05,7", "1,5,7"), ("1, 05", "1,5"), ("1,5", "1.0,5.0")] {
      expect status(runs_writing(ann, one, other).ask(tolerance: billionth)) == "close"
    }

    near = runs_writing(ann, "0,123456", "0,123457")
    expect status(near.ask(tolerance: `{"relative":1e-4}`)) == "close"
    expect mismatch(runs_writing(ann, "0,5", "0,50").ask(tolerance: billionth))
      == `{"line":1,"reason":"number","original":"5","reproduction":"50"}`
  })
}

test "two columns of whole numbers have to pass both ways, unless they're described as a table" {
  with_server(() => {
    runs = runs_writing(sign_up("ann"), "a,b\n1,999\n", "a,b\n1,1000\n")
    expect status(runs.ask(tolerance: `{"absolute":1}`)) == "close"
    expect mismatch(runs.ask(tolerance: `{"relative":0.01}`))
      == `{"line":2,"reason":"number","original":"1,999","reproduction":"1,1000"}`
    expect status(runs.described("\{\}", `{"relative":0.01}`)) == "close"
  })
}
