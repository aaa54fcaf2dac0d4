import ./samples { run }

test is_file_name {
  "raw.csv"         => true
  "données/été.csv" => true
  ".hidden/a..b"    => true
  ""                => false
  "/etc/passwd"     => false
  "../up"           => false
  "a/../../up"      => false
  "a/./b"           => false
  "a//b"            => false
  "folder/"         => false
  `..\up`           => false
  "two\nlines"      => false
  "rub\u{7f}out"    => false
}

expect is_file_name("a".repeat(255)) and not is_file_name("a".repeat(256))

test "steps may share inputs, and need have no files" {
  expect check_links(run("a: raw=1 -> x=2 y=2; b: raw=1 x=2 -> z=3; c: ->")) succeeds
}

fn flaw_in(text: Str) -> (Text, Flaw)? {
  check_links(run(text)) catch e { return (e.field, e.flaw) }
  none
}

test flaw_in {
  "a: -> x=1; a: -> y=1"     => some(("steps[1].name", :repeated_name))
  "a: -> x=1; b: x=2 ->"     => some(("steps[1].inputs.x", :two_contents))
  "a: x=1 ->; b: x=2 ->"     => some(("steps[1].inputs.x", :two_contents))
  "a: -> x=1; b: -> x=1"     => some(("steps[1].outputs.x", :two_writers))
  "a: x=1 ->; b: -> x=1"     => some(("steps[1].outputs.x", :read_too_soon))
  "a: x=1 -> x=2"            => some(("steps[0].outputs.x", :read_too_soon))
  "a: x/y/z=1 ->; b: -> x=1" => some(("steps[0].inputs.x/y/z", :inside_a_file))
  "a: x=1 -> x/y=1"          => some(("steps[0].outputs.x/y", :inside_a_file))
  "a: x/y=1 -> x/z=1 xy=1"   => none
}

test "each output is linked to the step that writes it" {
  found = writers(run("a: raw=1 -> x=2 y=2; b: x=2 -> z=3"))
  expect found.keys() == ["x", "y", "z"] and found.values() == [0, 0, 1]
}

fn lineage_of(name: FileName) -> Text? {
  all = run("a: raw=1 -> x=2 log=3; b: other=4 -> y=5; c: x=2 code=6 -> z=7; d: x=2 z=7 -> end=8")
  found = try lineage(all, name)
  steps_used = found.positions.map(position => all[position].name).join(" ")
  "{steps_used}: {found.sources.keys().sorted().join(" ")}"
}

test lineage_of {
  "end"     => "a c d: code raw"
  "log"     => "a: raw"
  "y"       => "b: other"
  "raw"     => ": raw"
  "unknown" => none
}

// Adds the steps and supplied files that went into a file, by asking who wrote each in turn.
fn trace_back(all: [Step], name: FileName, digest: Digest, edit found: Lineage) {
  position = all.find_where(step => step.outputs.has(name)) else {
    found.sources[name] = digest
    return
  }

  found.positions.push_unique(position)
  for input, content in all[position].inputs { trace_back(all, input, content, edit found) }
}

test "a file's lineage agrees with a plain search" (seed: u64) {
  all = samples.similar_runs(seed).0
  for step in all {
    for name, digest in step.outputs {
      var expected = Lineage { positions: [], sources: Files() }
      trace_back(all, name, digest, edit expected)
      expected.positions.sort()
      expect lineage(all, name) == expected
    }
  }
}
