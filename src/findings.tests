import ./samples { run }

// Files named "near" and "near2" count as close, and the setting "host" is ignored. The answer is
// the verdict on the last pair.
fn verdict_on(original: Str, reproduction: Str) -> Verdict? {
  pairs = pairing.pair_steps(run(original), run(reproduction))
  judge(
    try pairs.last(),
    context_for(pairs, Set.of<Text>(["near", "near2"]), Set.of<Text>(["host"])),
  )
}

test "a step that started from the same inputs and settings" {
  expect verdict_on("a: x=1 z=1 -> y=1 | n=1 m=2", "a: z=1 x=1 -> y=1 | m=2 n=1") == :identical
  expect verdict_on("a: x=1 -> y=1", "a: x=1 -> y=2") == :unrepeatable
  expect verdict_on("a: -> y=1", "a: -> y=2") == :unrepeatable
  expect verdict_on("a: x=1 -> near=1", "a: x=1 -> near=2") == :within_tolerance
  expect verdict_on("a: x=1 -> near=1 y=1", "a: x=1 -> near=2 y=2") == :unrepeatable
  expect verdict_on("a: x=1 -> near=1", "a: x=1 ->") == :unrepeatable
  expect verdict_on("a: x=1 ->", "a: x=1 -> y=1") == :unrepeatable
}

test "inputs that are only close never make a step unrepeatable" {
  expect verdict_on("a: near=1 -> y=1", "a: near=2 -> y=2") == :amplified
  expect verdict_on("a: near=1 -> y=1", "a: near=2 -> y=1") == :within_tolerance
  expect verdict_on("a: near=1 -> near2=1", "a: near=2 -> near2=2") == :within_tolerance
}

test "changed inputs and settings are named, even if the outputs match" {
  for y in [1, 2] {
    expect verdict_on("a: x=1 -> y=1", "a: x=2 -> y={y}") == :changed_inputs
    expect verdict_on("a: x=1 -> y=1", "a: x=1 near=1 -> y={y}") == :changed_inputs
    expect verdict_on("a: x=1 z=2 -> y=1", "a: x=2 z=1 -> y={y}") == :changed_inputs
    expect verdict_on("a: -> y=1 | n=1", "a: -> y={y} | n=1.0") == :changed_settings
    expect verdict_on("a: -> y=1", "a: -> y={y} | n=null") == :changed_settings
    expect verdict_on("a: x=1 -> y=1 | n=1", "a: x=2 -> y={y}") == :changed_inputs_and_settings
  }
}

test "a difference is inherited only from a step that wrote the file in both runs" {
  original = "a: -> x=1; b: x=1 -> y=1"
  expect verdict_on(original, "a: -> x=2; b: x=2 -> y=2") == :inherited
  expect verdict_on(original, "a: -> x=2; b: x=2 -> y=1") == :absorbed
  expect verdict_on(original, "a: -> x=2; b: x=2 z=1 -> y=2") == :changed_inputs
  expect verdict_on(original, "b: x=2 -> y=2") == :changed_inputs
  expect verdict_on(original, "b: x=1 -> y=1") == :identical
}

test "a step without a partner" {
  expect verdict_on("a: ->; b: ->", "a: ->") == :missing
  expect verdict_on("a: ->", "a: ->; b: ->") == :added
}

test "an ignored setting doesn't count against a step, but keeps it from being identical" {
  (one, other) = each(("host=1", "host=2"), ("host=1", ""), ("", "host=null"))
  for (original, rerun, verdict) in [
    ("a: x=1 -> y=1", "a: x=1 -> y=1", Verdict.within_tolerance),
    ("a: near=1 -> near2=1", "a: near=2 -> near2=2", :within_tolerance),
    ("a: near=1 -> y=1", "a: near=2 -> y=2", :amplified),
    ("a: x=1 -> y=1", "a: x=2 -> y=2", :changed_inputs),
    ("a: -> x=1; b: x=1 -> y=1", "a: -> x=2; b: x=2 -> y=2", :inherited),
    ("a: -> x=1; b: x=1 -> y=1", "a: -> x=2; b: x=2 -> y=1", :absorbed),
  ] {
    expect verdict_on("{original} | n=1 {one}", "{rerun} | {other} n=1") == verdict
  }

  expect verdict_on("a: -> y=1 | host=1", "a: -> y=1 | host=1") == :identical
}

test "any other setting still counts beside an ignored one" {
  (one, other) = each(("n=1", "n=2"), ("Host=1", ""), ("", "hosts=1"))
  expect verdict_on("a: -> | host=1 {one}", "a: -> | host=2 {other}") == :changed_settings
  expect verdict_on("a: x=1 -> | host=1 {one}", "a: x=2 -> | host=2 {other}")
    == :changed_inputs_and_settings
}

test "a step isn't unrepeatable if an ignored setting differs" {
  expect verdict_on("a: x=1 -> y=1 | host=1", "a: x=1 -> y=2 | host=2") == :changed_settings
  expect verdict_on("a: x=1 -> y=1", "a: x=1 -> y=2 | host=2") == :changed_settings
  expect verdict_on("a: x=1 -> y=1 | host=1", "a: x=1 -> y=2 | host=1") == :unrepeatable
}
