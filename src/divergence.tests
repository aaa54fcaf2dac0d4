import random
import ./samples { run }

// Gives each step's verdict, with "*" if it's earliest, "!" if it reaches the results, and after
// ">" the steps that it passes a difference to. Files named "near" count as close.
fn outline(original: Str, reproduction: Str) -> Text {
  all = find(run(original), run(reproduction), Set.of<Text>(["near"])).findings
  all
    .map(finding => {
      marks = (if finding.is_earliest { "*" } else { "" })
        + (if finding.reaches_results { "!" } else { "" })
      targets = finding.passes_to.map(next => ">{all[next].pair.name()}").join("")
      "{finding.pair.name()}:{finding.verdict}{marks}{targets}"
    })
    .join(" ")
}

const chain = "a: raw=1 -> x=1; b: x=1 -> y=1; c: y=1 -> end=1"

test "a difference is followed from where it begins to the results" {
  expect outline(chain, chain) == "a:identical b:identical c:identical"
  expect outline(chain, "a: raw=2 -> x=2; b: x=2 -> y=2; c: y=2 -> end=2")
    == "a:changed_inputs*!>b b:inherited!>c c:inherited!"

  expect outline(chain, "a: raw=1 -> x=1; b: x=1 -> y=2; c: y=2 -> end=2")
    == "a:identical b:unrepeatable*!>c c:inherited!"
}

test "a difference that disappears is still reported, and doesn't hide a later one" {
  expect outline(chain, "a: raw=1 -> x=2; b: x=2 -> y=1; c: y=1 -> end=1")
    == "a:unrepeatable*>b b:absorbed c:identical"

  expect outline(chain, "a: raw=1 -> x=2; b: x=2 -> y=1; c: y=1 -> end=2")
    == "a:unrepeatable*>b b:absorbed c:unrepeatable*!"
}

test "a suspect downstream of another isn't earliest" {
  expect outline(chain, "a: raw=1 -> x=2; b: x=2 -> y=2; c: y=2 -> end=2 | n=1")
    == "a:unrepeatable*!>b b:inherited!>c c:changed_settings!"
}

test "a small difference is followed to the step that makes it large" {
  original = "a: raw=1 -> near=1; b: near=1 -> end=1"
  expect outline(original, "a: raw=1 -> near=2; b: near=2 -> end=2")
    == "a:within_tolerance!>b b:amplified*!"

  expect outline(original, "a: raw=2 -> near=2; b: near=2 -> end=2")
    == "a:changed_inputs*!>b b:amplified!"
}

test "a step that's added or skipped comes before those that it affects" {
  expect outline("b: x=1 -> end=1", "a: x=1 -> kept=1; b: kept=1 -> end=2")
    == "b:changed_inputs! a:added*!>b"

  expect outline(chain, "b: x=2 -> y=2; c: y=2 -> end=2")
    == "a:missing*!>b b:changed_inputs!>c c:inherited!"

  expect outline(chain, "b: x=1 -> y=1; c: y=1 -> end=1") == "a:missing* b:identical c:identical"
}

test "steps that ran in opposite orders are both earliest" {
  expect outline("a: raw=1 -> x=1; b: x=1 -> y=1", "b: raw=1 -> y=2; a: y=2 -> x=2")
    == "a:changed_inputs*!>b b:changed_inputs*!>a"
}

test "a result stays one when the reproduction goes on to read it" {
  found = find(run("a: -> x=1"), run("a: -> x=2; plot: x=2 -> png=1"), Set())
  expect found.results.keys() == ["x", "png"]
  expect found.results.values() == [:different, :only_in_reproduction]
}

// What follows is a slow, plain reading of the rules, which calls none of the code's helpers.

fn content_in(run_steps: [Step], name: Str) -> Text? {
  for step in run_steps {
    if (step.inputs.get(name) else step.outputs.get(name)) is some(digest) { return digest }
  }

  none
}

fn sides(pair: Pair) -> List<Step> {
  match pair {
    :both(first, second) => [first.step, second.step]
    :missing(only) | :added(only) => [only.step]
  }
}

fn is_final(run_steps: [Step], name: Str) -> Bool {
  run_steps.any(step => step.outputs.has(name)) and not run_steps.any(step => step.inputs.has(name))
}

fn check_against_model(original: [Step], reproduction: [Step], close: Set<Text>) {
  all = find(original, reproduction, close).findings
  positions = List.filled_by(all.size, i => i)
  outputs = all.map(it => sides(it.pair).flat_map(step => step.outputs.keys()))
  var reaches = positions.map(
    from => positions.map(
      to => from == to or outputs[from].any(name => {
        content_in(original, name) != content_in(reproduction, name)
          and sides(all[to].pair).any(step => step.inputs.has(name))
      })
    )
  )

  for from, finding in all {
    expect finding.passes_to == positions.filter(to => to != from and reaches[from][to])
  }

  for via in positions {
    for from in positions {
      for to in positions {
        if reaches[from][via] and reaches[via][to] { reaches[from][to] = true }
      }
    }
  }

  spoils_result = outputs.map(names => names.any(name => {
    (first, second) = (content_in(original, name), content_in(reproduction, name))
    is_close = first is not none and second is not none and close.has(name)
    (is_final(original, name) or is_final(reproduction, name)) and first != second and not is_close
  }))

  for i, finding in all {
    has_earlier =
      positions.any(j => all[j].verdict.is_suspect and reaches[j][i] and not reaches[i][j])
    expect finding.is_earliest == (finding.verdict.is_suspect and not has_earlier)
    expect finding.reaches_results == positions.any(j => reaches[i][j] and spoils_result[j])
    if finding.verdict is :unrepeatable { expect finding.is_earliest }

    // Nobody is left with a departure that no earliest step accounts for.
    if spoils_result[i] or finding.verdict is not (:identical | :within_tolerance) {
      expect positions.any(j => all[j].is_earliest and reaches[j][i])
    }
  }
}

test "unrelated runs agree with the model" (
  first: samples.Sketch,
  second: samples.Sketch,
  near: samples.Few,
) {
  check_against_model(samples.drawn(first), samples.drawn(second), Set.of<Text>(["f{near}"]))
}

// Step i writes the file fi, and reads some earlier files. `noise` makes two runs differ a little.
fn random_run(shape_seed: u64, edit noise: random.Rng) -> List<Step> {
  var shape = random.new(shape_seed), found = List<Step>()
  versions = List.filled_by(8, _ => if noise.below(3) == 0 { 2 } else { 1 })
  for i in 1..8 {
    var line = "s{i}:"
    for earlier in 0..i {
      if (shape.below(3) == 0) != (noise.below(40) == 0) {
        line.add(" f{earlier}={versions[earlier]}")
      }
    }

    line.add(" -> f{i}={versions[i]} | n={noise.below(12) == 0}")
    if noise.below(15) > 0 { found.push(samples.step(line)) }
  }

  found
}

test "runs of nearly the same pipeline agree with the model" (seed: u64) {
  var noise = random.new(seed)
  (original, reproduction) = (random_run(seed +% 1, edit noise), random_run(seed +% 1, edit noise))
  check_against_model(original, reproduction, Set.of<Text>([
    "f{noise.below(8)}",
    "f{noise.below(8)}",
  ]))
}
