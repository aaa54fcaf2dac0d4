import ./model { Runs }
import ./samples { digest_of, run }

// Files named in `close` were within their tolerance, and those in `far` were checked and weren't.
fn report_on(
  original: [Step],
  reproduction: [Step],
  close: [Text],
  far: [Text] = [],
  ignored: Set<Text> = Set(),
) -> Report {
  mismatch = Mismatch { line: 1, reason: :number, original: "1", reproduction: "4" }
  var checks = Map<FileName, Check>()
  for name in far {
    checks[name] = :as_text(NumericCheck { tolerance: Declared {}, first_mismatch: mismatch })
  }

  for name in close {
    checks[name] = :as_text(NumericCheck { tolerance: Declared {}, first_mismatch: none })
  }

  report(
    Compared { id: "A", steps: Frozen.of(copy original) },
    Compared { id: "B", steps: Frozen.of(copy reproduction) },
    checks,
    ignored,
  )
}

test "a step that absorbs a difference still lists the input that differed" {
  found = report_on(run("a: -> x=1; b: x=1 -> y=1"), run("a: -> x=2; b: x=2 -> y=1"), [])
  expect found.steps[1].verdict is :absorbed and found.steps[1].outputs.is_empty()
  expect found.steps[1].inputs == [
    FileChange {
      name: "x",
      status: :different,
      original: digest_of("1"),
      reproduction: digest_of("2"),
    },
  ]
}

test "a setting that only one run has is listed" {
  found = report_on(run("a: -> | same=1 old=2"), run("a: -> | new=3 same=1"), [])
  expect json.parse(json.encode(found)).at("steps").item(0).at("settings").json()
    == `[{"name":"old","original":2},{"name":"new","reproduction":3}]`
}

test "an ignored setting is listed if it differs, and is the only one that's marked" {
  found = report_on(
    run("a: -> | host=1 os=1 seed=7"),
    run("a: -> | host=2 os=1 seed=8"),
    [],
    ignored: Set.of<Text>(["host", "os"]),
  )
  expect json.parse(json.encode(found)).at("steps").item(0).at("settings").json()
    == `[{"name":"host","original":1,"reproduction":2,"ignored":true},`
      + `{"name":"seed","original":7,"reproduction":8}]`
}

test "a step that amplifies a difference is offered with its files from each run" {
  step = report_on(run("a: x=1 -> y=1"), run("a: x=2 -> y=2"), ["x"]).steps[0]
  expect step.verdict is :amplified
  expect step.original?.kit?.files.values() == some([digest_of("1")])
  expect step.reproduction?.kit?.files.values() == some([digest_of("2")])
}

fn check_against_model(
  original: [Step],
  reproduction: [Step],
  checked: [samples.FileNumber; 3],
  ignored: Set<Text>,
) {
  names = checked.map(file => "f{file}")
  sent = json.encode(
    report_on(original, reproduction, close: names[..2], far: names[2..], ignored: ignored)
  )
  runs = Runs { original, reproduction, close: Set.of(names[..2]), ignored }
  expect json.sort_keys(sent)
    == runs.report(("A", "B"), json.parse(sent).at("numeric_checks").json())
}

test "the report on unrelated runs is the model's" (
  first: samples.Sketch,
  second: samples.Sketch,
  checked: [samples.FileNumber; 3],
  ignores: [Bool; 3],
) {
  check_against_model(
    samples.drawn(first),
    samples.drawn(second),
    checked,
    samples.some_settings(ignores),
  )
}

test "the report on similar runs is the model's" (
  seed: u64,
  checked: [samples.FileNumber; 3],
  ignores: [Bool; 3],
) {
  (original, reproduction) = samples.similar_runs(seed)
  check_against_model(original, reproduction, checked, samples.some_settings(ignores))
}
