// A short way to write steps in tests.
import codec
import sha256
import ./steps { Files, Step }

pub fn digest_of(contents: Str) -> Text { codec.hex(sha256.sha256(contents)) }

// Reads "a=1 b=2" as two names with their values.
pub fn entries(text: Str) -> List<(Text, Text)> {
  text.words().map(word => {
    (name, value) = word.cut('=')
    (copy name, copy (value else panic("an entry is written as name=value")))
  })
}

// Reads "fit: data=1 -> model=2" as a step named fit, whose input "data" contains 1 and whose
// output "model" contains 2. Settings follow a bar, as in "fit: data=1 -> model=2 | seed=7".
pub fn step(line: Str) -> Step {
  (name, some(rest)) = line.cut(':') else panic("a step begins with its name")
  (files, settings) = rest.cut('|')
  (inputs, some(outputs)) = files.cut_text("->") else panic("a step has an arrow")
  Step {
    name,
    settings: Map.of_pairs(entries(settings else "")),
    inputs: files_in(inputs),
    outputs: files_in(outputs),
  }
}

fn files_in(text: Str) -> Files {
  var files = Files()
  for (name, contents) in entries(text) { files[name] = digest_of(contents) }
  files
}

// Reads steps that are separated by semicolons.
pub fn run(text: Str) -> List<Step> { text.split(';').map(line => step(line.trim())) }
