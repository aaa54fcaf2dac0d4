import ./samples { run }

fn paired(original: Str, reproduction: Str) -> Text {
  pair_steps(run(original), run(reproduction))
    .map(pair => match pair {
      :both(first, second) => "{first.step.name}={second.step.name}"
      :missing(placed) => "-{placed.step.name}"
      :added(placed) => "+{placed.step.name}"
    })
    .join(" ")
}

test paired {
  "a: -> x=1; b: -> y=1", "b: -> y=2; a: -> x=2" => "a=a b=b"
  "a: -> x=1; b: -> y=1", "c: -> z=1; b: -> y=1" => "-a b=b +c"

  // A renamed step is known by the names of all its outputs.
  "a: -> x=1 y=1", "b: -> y=2 x=2"               => "a=b"
  "a: -> x=1 y=1", "b: -> x=1"                   => "-a +b"
  "a: -> x=1", "b: -> x=1 y=1"                   => "-a +b"
  "a: x=1 ->", "b: x=1 ->"                       => "-a +b"

  // A name counts for more than outputs do.
  "a: -> x=1; b: -> y=1", "b: -> x=1"            => "-a b=b"
  "a: -> x=1", "b: -> x=1; a: -> y=1"            => "a=a +b"
}

test "each step is in exactly one pair, and no two pairs share a name" (
  first: samples.Sketch,
  second: samples.Sketch,
) {
  (original, reproduction) = (samples.drawn(first), samples.drawn(second))
  pairs = pair_steps(original, reproduction)
  expect pairs.filter_map(pair => copy pair.original()?.step) == original
  expect pairs
      .filter_map(pair => copy pair.reproduction())
      .sorted_by(it => it.position)
      .map(it => it.step)
    == reproduction
  expect Set.of(pairs.map(pair => pair.name())).size == pairs.size
}
