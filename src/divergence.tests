import ./model { Partners, Row, Runs }
import ./samples { run }

// Gives each step's verdict, with "*" if it's earliest, "!" if it reaches the results, and after
// ">" the steps that it passes a difference to. Files named "near" count as close.
fn outline(original: Str, reproduction: Str) -> Text {
  all = find(run(original), run(reproduction), Set.of<Text>(["near"]), Set()).findings
  all
    .map(finding => {
      marks = (if finding.is_earliest { "*" } else { "" })
        + (if finding.reaches_results { "!" } else { "" })
      targets = finding.passes_to.map(next => ">{all[next].pair.name()}").join("")
      "{finding.pair.name()}:{finding.verdict}{marks}{targets}"
    })
    .join(" ")
}

const chain = "a: raw=1 -> x=1; b: x=1 -> y=1; c: y=1 -> end=1"

test "a difference is followed from where it begins to the results" {
  expect outline(chain, chain) == "a:identical b:identical c:identical"
  expect outline(chain, "a: raw=2 -> x=2; b: x=2 -> y=2; c: y=2 -> end=2")
    == "a:changed_inputs*!>b b:inherited!>c c:inherited!"

  expect outline(chain, "a: raw=1 -> x=1; b: x=1 -> y=2; c: y=2 -> end=2")
    == "a:identical b:unrepeatable*!>c c:inherited!"
}

test "a difference that disappears is still reported, and doesn't hide a later one" {
  expect outline(chain, "a: raw=1 -> x=2; b: x=2 -> y=1; c: y=1 -> end=1")
    == "a:unrepeatable*>b b:absorbed c:identical"

  expect outline(chain, "a: raw=1 -> x=2; b: x=2 -> y=1; c: y=1 -> end=2")
    == "a:unrepeatable*>b b:absorbed c:unrepeatable*!"
}

test "a suspect downstream of another isn't earliest" {
  expect outline(chain, "a: raw=1 -> x=2; b: x=2 -> y=2; c: y=2 -> end=2 | n=1")
    == "a:unrepeatable*!>b b:inherited!>c c:changed_settings!"
}

test "a small difference is followed to the step that makes it large" {
  original = "a: raw=1 -> near=1; b: near=1 -> end=1"
  expect outline(original, "a: raw=1 -> near=2; b: near=2 -> end=2")
    == "a:within_tolerance!>b b:amplified*!"

  expect outline(original, "a: raw=2 -> near=2; b: near=2 -> end=2")
    == "a:changed_inputs*!>b b:amplified!"
}

test "a step that's added or skipped comes before those that it affects" {
  expect outline("b: x=1 -> end=1", "a: x=1 -> kept=1; b: kept=1 -> end=2")
    == "b:changed_inputs! a:added*!>b"

  expect outline(chain, "b: x=2 -> y=2; c: y=2 -> end=2")
    == "a:missing*!>b b:changed_inputs!>c c:inherited!"

  expect outline(chain, "b: x=1 -> y=1; c: y=1 -> end=1") == "a:missing* b:identical c:identical"
}

test "steps that ran in opposite orders are both earliest" {
  expect outline("a: raw=1 -> x=1; b: x=1 -> y=1", "b: raw=1 -> y=2; a: y=2 -> x=2")
    == "a:changed_inputs*!>b b:changed_inputs*!>a"
}

test "a result stays one when the reproduction goes on to read it" {
  found = find(run("a: -> x=1"), run("a: -> x=2; plot: x=2 -> png=1"), Set(), Set())
  expect found.results.keys() == ["x", "png"]
  expect found.results.values() == [:different, :only_in_reproduction]
}

fn check_against_model(runs: Runs) {
  rows = find(runs.original, runs.reproduction, runs.close, runs.ignored).findings
    .map(finding => Row {
      partners: Partners {
        original: finding.pair.original()?.position,
        reproduction: finding.pair.reproduction()?.position,
      },
      verdict: finding.verdict,
      passes_to: finding.passes_to,
      reaches_results: finding.reaches_results,
      is_earliest: finding.is_earliest,
    })

  expect rows == runs.rows()
}

test "unrelated runs agree with the model" (
  first: samples.Sketch,
  second: samples.Sketch,
  near: samples.Few,
  ignores: [Bool; 3],
) {
  check_against_model(Runs {
    original: samples.drawn(first),
    reproduction: samples.drawn(second),
    close: Set.of<Text>(["f{near}"]),
    ignored: samples.some_settings(ignores),
  })
}

fn similar_runs(seed: u64, near: [samples.FileNumber]) -> Runs {
  (original, reproduction) = samples.similar_runs(seed)
  Runs { original, reproduction, close: Set.of<Text>(near.map(file => "f{file}")) }
}

test "runs of nearly the same pipeline agree with the model" (
  seed: u64,
  near: [samples.FileNumber; 2],
  ignores: [Bool; 3],
) {
  check_against_model(Runs { ..similar_runs(seed, near), ignored: samples.some_settings(ignores) })
}

test "the generated runs reach every verdict, a renamed step and a cycle" {
  var verdicts = Set<Verdict>(), has_renamed = false, has_cycle = false
  for seed in 0..100 {
    runs = similar_runs(u64(seed), [1, 2])
    check_against_model(runs)
    rows = runs.rows()
    for i, row in rows {
      verdicts.add(row.verdict)
      if row.passes_to.any(next => rows[next].passes_to.has(i)) { has_cycle = true }
      if row.partners is Partners { original: some(first), reproduction: some(second) } {
        if runs.original[first].name != runs.reproduction[second].name { has_renamed = true }
      }
    }
  }

  expect verdicts.size == Verdict.all.size and has_renamed and has_cycle
}

test "the generated runs reach every verdict that a step can get when an ignored setting differs" {
  var verdicts = Set<Verdict>()
  for seed in 0..200 {
    runs = Runs { ..similar_runs(u64(seed), [1, 2]), ignored: Set.of<Text>(["n"]) }
    check_against_model(runs)
    for row in runs.rows() {
      first = row.partners.original.map(i => runs.original[i].settings["n"])
      second = row.partners.reproduction.map(i => runs.reproduction[i].settings["n"])
      if first != second { verdicts.add(row.verdict) }
    }
  }

  expect Verdict.all.filter(verdict => not verdicts.has(verdict)) == [:identical, :unrepeatable]
}
