// Members compare text files under a tolerance.
import server/scenarios { Reply }
import ./clients { runs_writing, sign_up, with_server }

with scenarios

const hundredth = `{"absolute":0.01}`
const billionth = `{"relative":1e-9}`

fn status(report: Reply) -> Text { report.text_at("results.t") }
fn mismatch(report: Reply) -> Text { report.json_at("numeric_checks.t.first_mismatch") }

test "aligned columns don't make a sound step unrepeatable" {
  with_server(() => {
    runs = runs_writing(sign_up("ann"), "  -0.000  10.000\n", "   0.000   9.999\n")
    loose = runs.ask(tolerance: hundredth)
    expect loose.text_at("steps.0.verdict") == "within_tolerance"
    expect loose.text_at("steps.0.outputs.0.status") == "close"

    tight = runs.ask(tolerance: `{"absolute":0.0001}`)
    expect tight.text_at("steps.0.verdict") == "unrepeatable"
    expect mismatch(tight)
      == `{"line":1,"reason":"number","original":"10.000","reproduction":"9.999"}`
    expect runs.ask(tolerance: "null").text_at("steps.0.verdict") == "unrepeatable"
  })
}

test "padding, CR LF, a byte order mark and D exponents are excused, but only by a tolerance" {
  with_server(() => {
    ann = sign_up("ann")
    for (original, rerun) in [
      ("[ 1. -0.]", "[1. 0.]"),
      ("x= 1 \r\n", "x=1\n"),
      ("a\r\nb\r\n", "a\nb\n"),
      ("1.0D+00", "1.001"),
      ("\u{feff}1.000,2", "1.001,2"),
      ("{" ".repeat(1_000)}1", "1"),
    ] {
      runs = runs_writing(ann, original, rerun)
      report = runs.ask(tolerance: hundredth)
      expect report.text_at("outcome") == "within_tolerance"
      expect report.text_at("steps.0.outputs.0.status") == "close"
      expect status(runs.ask(tolerance: "null")) == "different"
    }
  })
}

test "forms that only look like those still count" {
  with_server(() => {
    ann = sign_up("ann")
    for (original, rerun) in [
      ("1 2", "12"),
      ("a b 1", "a  b 1"),
      ("x= nan", "x=nan"),
      ("1\t\t2", "1\t2"),
      ("1\r2", "1\n2"),
      ("1\n", "1"),
      ("1d2", "100"),
    ] {
      expect status(runs_writing(ann, original, rerun).ask(tolerance: hundredth)) == "different"
    }

    report = runs_writing(ann, "1\r\n 2.0d+00\r\n", "1\n30\n").ask(tolerance: hundredth)
    expect mismatch(report)
      == `{"line":2,"reason":"number","original":"2.0d+00","reproduction":"30"}`
  })
}

test "a mismatch is found past the first chunk of a file" {
  with_server(() => {
    filler = "{"w".repeat(99)},".repeat(3_000)
    runs = runs_writing(sign_up("ann"), "1,{filler}1", "1.5,{filler}3")
    report = runs.ask(tolerance: `{"absolute":1}`)
    expect report.text_at("numeric_checks.t.first_mismatch.reproduction") == "3"
    expect status(runs.ask(tolerance: `{"absolute":2}`)) == "close"
  })
}

test "numbers with decimal commas have to be within the tolerance" {
  with_server(() => {
    ann = sign_up("ann")
    runs = runs_writing(ann, `"a";0,005`, `"a";0,5`)
    for tolerance in [billionth, "\{\}"] {
      report = runs.ask(tolerance)
      expect status(report) == "different" and report.text_at("steps.0.verdict") == "unrepeatable"
      expect mismatch(report)
        == `{"line":1,"reason":"number","original":"0,005","reproduction":"0,5"}`
    }

    expect status(runs.ask(tolerance: `{"absolute":1}`)) == "close"
    for (one, other) in [
      ("r=-0,5", "r=0,5"),
      ("1,05e-03", "1,5e-03"),
      (`"1,05","2"`, `"1,5","2"`),
    ] {
      expect status(runs_writing(ann, one, other).ask(tolerance: billionth)) == "different"
    }
  })
}

test "a comma still separates, and only that if it couldn't be a decimal comma in both files" {
  with_server(() => {
    ann = sign_up("ann")
    for (one, other) in [("1,05,7", "1,5,7"), ("1, 05", "1,5"), ("1,5", "1.0,5.0")] {
      expect status(runs_writing(ann, one, other).ask(tolerance: billionth)) == "close"
    }

    near = runs_writing(ann, "0,123456", "0,123457")
    expect status(near.ask(tolerance: `{"relative":1e-4}`)) == "close"
    expect mismatch(runs_writing(ann, "0,5", "0,50").ask(tolerance: billionth))
      == `{"line":1,"reason":"number","original":"5","reproduction":"50"}`
  })
}

test "two columns of whole numbers have to pass both ways, unless they're described as a table" {
  with_server(() => {
    runs = runs_writing(sign_up("ann"), "a,b\n1,999\n", "a,b\n1,1000\n")
    expect status(runs.ask(tolerance: `{"absolute":1}`)) == "close"
    expect mismatch(runs.ask(tolerance: `{"relative":0.01}`))
      == `{"line":2,"reason":"number","original":"1,999","reproduction":"1,1000"}`
    expect status(runs.described("\{\}", `{"relative":0.01}`)) == "close"
  })
}

test "the earliest mismatch in the file is quoted, whatever its kind" {
  with_server(() => {
    ann = sign_up("ann")
    expect mismatch(runs_writing(ann, "0,005 7\n", "0,5 9\n").ask(tolerance: billionth))
      == `{"line":1,"reason":"number","original":"0,005","reproduction":"0,5"}`
    expect mismatch(runs_writing(ann, "7 0,005\n", "9 0,5\n").ask(tolerance: billionth))
      == `{"line":1,"reason":"number","original":"7","reproduction":"9"}`
    expect mismatch(runs_writing(ann, "a\r\n", "a;").ask(tolerance: billionth))
      == `{"line":1,"reason":"text","original":"\r\n","reproduction":";"}`
  })
}
