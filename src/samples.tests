// A short way to write steps in tests.
import codec
import random
import sha256
import ./steps { Files, Step }

pub fn digest_of(contents: Str) -> Text { codec.hex(sha256.sha256(contents)) }

pub fn chunk_of(text: [u8], edit at: Int, size: Int) -> List<u8>? {
  if at == text.size { return none }
  chunk = text[at..].first_items(size)
  at += chunk.size
  copy chunk
}

// Reads "a=1 b=2" as two names with their values.
pub fn entries(text: Str) -> List<(Text, Text)> {
  text.words().map(word => {
    (name, value) = word.cut('=')
    (copy name, copy (value else panic("an entry is written as name=value")))
  })
}

// Reads "fit: data=1 -> model=2" as a step named fit, whose input "data" contains 1 and whose
// output "model" contains 2. Settings follow a bar, as in "fit: data=1 -> model=2 | seed=7".
pub fn step(line: Str) -> Step {
  (name, some(rest)) = line.cut(':') else panic("a step begins with its name")
  (files, settings) = rest.cut('|')
  (inputs, some(outputs)) = files.cut_text("->") else panic("a step has an arrow")
  Step {
    name,
    settings: Map.of_pairs(entries(settings else "")),
    inputs: files_in(inputs),
    outputs: files_in(outputs),
  }
}

fn files_in(text: Str) -> Files {
  var files = Files()
  for (name, contents) in entries(text) { files[name] = digest_of(contents) }
  files
}

// Reads steps that are separated by semicolons.
pub fn run(text: Str) -> List<Step> { text.split(';').map(line => step(line.trim())) }

// The makings of a generated run. There are few names and contents, so that two runs often overlap.
pub type Few = Int where 0 <= it <= 4
pub type Version = Int where 0 <= it <= 2
pub data StepSketch { name: Few, seed: Bool, inputs: [Few; 2], outputs: [Few; 2] }
pub data Sketch { versions: [Version; 5], steps: List<StepSketch> }

// Makes a valid run, by leaving out whatever part of the sketch would be refused.
pub fn drawn(sketch: Sketch) -> List<Step> {
  var found = List<Step>(), used = Set<Int>()
  for wanted in sketch.steps {
    var next = step("s{wanted.name}: -> | seed={wanted.seed}")
    if found.any(earlier => earlier.name == next.name) { continue }
    for file in wanted.inputs {
      if file > 0 {
        next.inputs["f{file}"] = digest_of("{sketch.versions[file]}")
      }

      used.add(file)
    }

    for file in wanted.outputs {
      if used.add(file) and file > 0 {
        next.outputs["f{file}"] = digest_of("{sketch.versions[file]}")
      }
    }

    found.push(next)
  }

  expect steps.check_links(found) succeeds
  found
}

// Chooses among the settings that generated runs have.
pub fn some_settings(are_chosen: [Bool; 3]) -> Set<Text> {
  var chosen = Set<Text>()
  for i, name in ["seed", "n", "extra"] {
    if are_chosen[i] { chosen.add(name) }
  }

  chosen
}

pub type FileNumber = Int where 0 <= it <= 7

// Returns two runs of one pipeline, each with a few changes of its own. Every file holds 1, 2 or 4.
pub fn similar_runs(seed: u64) -> (List<Step>, List<Step>) {
  var shape = random.new(seed)
  linked = List.filled_by(8, i => List.filled_by(i, _ => shape.below(3) == 0))
  (varied_run(linked, edit shape), varied_run(linked, edit shape))
}

// Step i writes the file fi, and reads fj if the two are linked and j comes first. f0 is supplied,
// and so is the file of a step that's left out.
fn varied_run(linked: [List<Bool>], edit noise: random.Rng) -> List<Step> {
  versions = List.filled_by(8, _ => [1, 1, 1, 1, 2, 4][noise.below(6)])
  var order = List.filled_by(8, i => i), found = List<Step>()
  if noise.below(4) == 0 { order.swap(1 + noise.below(7), 1 + noise.below(7)) }
  log_writer = if noise.below(6) == 0 { noise.below(8) } else { 3 }
  for at in 1..8 {
    i = order[at]
    var line = if noise.below(12) == 0 { "renamed{i}:" } else { "s{i}:" }
    for j in order[..at] {
      if linked[max(i, j)][min(i, j)] != (noise.below(40) == 0) { line.add(" f{j}={versions[j]}") }
    }

    line.add(" -> f{i}={versions[i]}")
    if i == log_writer { line.add(" log=1") }
    line.add(" | n={noise.below(16) == 0}")
    if noise.below(24) == 0 { line.add(" extra=null") }
    if noise.below(15) > 0 { found.push(step(line)) }
  }

  expect steps.check_links(found) succeeds
  found
}

fn any_digits(edit rng: random.Rng, count: Int) -> Text {
  usual = ["0", "9", "{rng.below(10)}"][rng.below(3)]
  List
    .filled_by(count, _ => if rng.below(3) == 0 { "{rng.below(10)}" } else { copy usual })
    .join("")
}

// Returns two numbers, which often begin alike, and have about the same size.
pub fn any_numbers(edit rng: random.Rng) -> (Text, Text) {
  length = [2, 10, 20, 100][rng.below(4)]
  start = "{any_digits(edit rng, rng.below(length))}.{any_digits(edit rng, rng.below(length))}"
  reach = [1, 3, 25, 400][rng.below(4)]
  both = List.filled_by(2, _ => {
    sign = if rng.below(8) == 0 { "-" } else { "" }
    "{sign}{start}{any_digits(edit rng, 1 + rng.below(3))}e{rng.below(reach) - reach / 2}"
  })

  (copy both[0], copy both[1])
}
