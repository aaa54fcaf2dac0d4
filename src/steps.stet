// The steps of a run, and how its files link them.
//
// Within a run a file's name stands for one content, and at most one step writes it. So an input
// comes from the step that has it as an output, or else was supplied from outside.
import ./digests { Digest }

pub type StepName = Text where 1 <= it.size <= 200

pub type FileName = Text
  where is_file_name(it),
    "must be a relative path of at most 255 bytes, with no backslash, control character, . or .."

// These names go into archives that people unpack, so none may lead out of its folder.
pub fn is_file_name(name: Str) -> Bool {
  name.size <= 255
    and name.bytes.all(byte => byte >= ' ' and byte != 0x7f and byte != '\\')
    and name.split('/').all(folder => folder != "" and folder != "." and folder != "..")
}

pub type Files = Map<FileName, Digest>

pub data Step {
  name: StepName,
  settings: Map<Text, Text>,  // Each value is JSON, with sorted keys and no whitespace.
  inputs: Files,
  outputs: Files,
}

pub spec fn refers_to(step: Step, wanted: Text) -> Bool {
  step.inputs.values().has(wanted) or step.outputs.values().has(wanted)
}

// Returns the content of each input and output. A digest may be listed more than once.
pub fn all_digests(steps: [Step]) -> List<Digest> {
  claim every digest: Digest {
    result.has(digest) == any step in steps { refers_to(step, digest) }
  }

  steps.flat_map(step => step.inputs.values() + step.outputs.values())
}

// Whether the step reads or writes this content under this name.
pub spec fn Step.has_file(self, name: Text, digest: Text) -> Bool {
  @inputs.get(name) == digest or @outputs.get(name) == digest
}

pub spec fn Step.has_name(self, name: Text) -> Bool { @inputs.has(name) or @outputs.has(name) }

// Maps each file's name to its content.
pub fn contents(steps: [Step]) -> Files {
  claim every name: Text {
    result.has(name) == any step in steps { step.has_name(name) }
  }

  claim every name, digest in result {
    any step in steps { step.has_file(name, digest) }
  }

  claim if is_well_linked(steps) {
    every step in steps { is_listed_in(step, result) }
  } by {
    files_are_listed(steps, result)
  }

  var found = Files()
  for position, step in steps {
    // The prover can do without this, but only by a long search.
    invariant every name, digest in found {
      any i in 0..position { steps[i].has_file(name, digest) }
    }

    // This one saves a long search too.
    invariant every i in 0..position {
      (every name, _ in steps[i].inputs { found.has(name) })
        and every name, _ in steps[i].outputs { found.has(name) }
    }

    spec earlier = found
    for name, digest in step.inputs { found[name] = digest }
    for name, digest in step.outputs { found[name] = digest }

    // And so does this.
    prove every name: Text {
      if earlier.has(name) or step.has_name(name) { found.has(name) }
    }
  }

  found
}

// Proving this apart from the loop above saves a long search.
proof fn files_are_listed(steps: [Step], files: Files) {
  require every name: Text {
    files.has(name) == any step in steps { step.has_name(name) }
  }

  require every name, digest in files {
    any step in steps { step.has_file(name, digest) }
  }

  claim if is_well_linked(steps) {
    every step in steps { is_listed_in(step, files) }
  }

  // A name can't have two contents.
  prove if is_well_linked(steps) {
    every name, digest in files {
      every step in steps {
        if step.has_name(name) { step.has_file(name, digest) }
      }
    }
  }

  // Nor can it be both an input and an output of one step.
  prove if is_well_linked(steps) {
    every step in steps {
      every name, _ in step.outputs { not step.inputs.has(name) }
    }
  }
}

pub spec fn is_written(steps: [Step], name: Text) -> Bool {
  any step in steps { step.outputs.has(name) }
}

// Maps the name of each output to the position of the step that writes it.
pub fn writers(steps: [Step]) -> Map<Text, Int> {
  claim every name: Text { result.has(name) == is_written(steps, name) }
  claim every name, position in result {
    0 <= position < steps.size and steps[position].outputs.has(name)
  }

  var found = Map<Text, Int>()
  for position, step in steps {
    for name, _ in step.outputs { found[name] = position }
  }

  found
}

// What went into one file: the positions of the steps that led to it, in order, and the files that
// were supplied to those from outside. A supplied file is its own only source.
pub data Lineage { positions: List<Int>, sources: Files }

// Returns none if the run has no such file. The steps must have passed `check_links`.
pub fn lineage(steps: [Step], name: FileName) -> Lineage? {
  var sources = Files(), positions = List<Int>()
  sources[name] = try contents(steps).get(name)
  for position, step in reverse steps {
    if not step.outputs.any((output, _) => sources.has(output)) { continue }
    positions.push(position)
    for output, _ in step.outputs { sources.swap_remove(output) }
    for input, digest in step.inputs { sources[input] = digest }
  }

  Lineage { positions: positions.reversed(), sources }
}

pub table Flaw  | message: Literal {
  repeated_name | "is also the name of an earlier step"
  two_contents  | "has another digest in an earlier step; give each version of a file its own name"
  two_writers   | "is also an output of an earlier step; give each version of a file its own name"
  read_too_soon | "is read by this step or an earlier one; list steps in the order that they ran"
  inside_a_file | "is inside a folder that has the same name as a file"
}

// `field` is a path into the run's JSON, such as steps[2].inputs.raw.csv.
pub data BadRecord { field: Text, flaw: Flaw }

// What a comparison takes for granted of a run. No two steps share a name, a file is written before
// any other step mentions it, and those that read it agree about its content.
pub spec fn is_well_linked(steps: [Step]) -> Bool {
  every position in 0..steps.size { is_linked_at(steps, position) }
}

spec fn is_linked_at(steps: [Step], position: Int) -> Bool {
  step = steps.get(position) else return false
  (every name, _ in step.outputs { not step.inputs.has(name) })
    and every earlier in 0..position { may_follow(steps[earlier], step) }
}

spec fn may_follow(earlier: Step, later: Step) -> Bool {
  earlier.name != later.name
    and (every name, _ in later.outputs { not earlier.has_name(name) })
    and every name, digest in later.inputs {
      if earlier.has_name(name) { earlier.has_file(name, digest) }
    }
}

pub proof fn names_and_writers_are_unique(steps: [Step]) {
  claim if is_well_linked(steps) {
    every i, one in steps {
      every j, other in steps {
        i == j
          or (one.name != other.name
            and every name, _ in one.outputs { not other.outputs.has(name) })
      }
    }
  }
}

// Fails if the steps couldn't all be true of one run, or if their links would be ambiguous.
pub fn check_links(steps: [Step]) {
  claim if succeeds { is_well_linked(steps) }

  all_files = contents(steps)
  var names = Set<Text>(), written = Set<Text>(), seen = Files()
  for position, step in steps {
    invariant every i in 0..position { names.has(steps[i].name) }
    invariant every i in 0..position { is_listed_in(steps[i], seen) }
    invariant every i in 0..position { is_linked_at(steps, i) }

    spec seen_before = seen
    if not names.add(step.name) {
      fail BadRecord { field: "steps[{position}].name", flaw: :repeated_name }
    }

    for name, digest in step.inputs {
      invariant every known, content in seen_before { seen.get(known) == content }
      invariant every input, content in step.inputs {
        _rest.has(input) or seen.get(input) == content
      }

      field = "steps[{position}].inputs.{name}"
      if seen.get_or_insert(name, digest) != digest {
        fail BadRecord { field, flaw: :two_contents }
      }

      if is_inside_a_file(name, all_files) { fail BadRecord { field, flaw: :inside_a_file } }
    }

    spec seen_with_inputs = seen
    for name, digest in step.outputs {
      invariant every known, content in seen_with_inputs { seen.get(known) == content }
      invariant every output, content in step.outputs {
        _rest.has(output) or (seen.get(output) == content and not seen_with_inputs.has(output))
      }

      field = "steps[{position}].outputs.{name}"
      if not written.add(name) { fail BadRecord { field, flaw: :two_writers } }
      if seen.put(name, digest) is not none { fail BadRecord { field, flaw: :read_too_soon } }
      if is_inside_a_file(name, all_files) { fail BadRecord { field, flaw: :inside_a_file } }
    }
  }
}

spec fn is_listed_in(step: Step, files: Files) -> Bool {
  (every name, digest in step.inputs { files.get(name) == digest })
    and every name, digest in step.outputs { files.get(name) == digest }
}

fn is_inside_a_file(name: Str, files: Files) -> Bool {
  var rest = name
  while rest.cut_last('/') is (folder, some(_)) {
    if files.has(folder) { return true }
    rest = folder
  }

  false
}
