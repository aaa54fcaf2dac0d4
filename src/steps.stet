// The steps of a run, and how its files link them.
//
// Within a run a file's name stands for one content, and at most one step writes it. So an input
// comes from the step that has it as an output, or else was supplied from outside.
import ./digests { Digest }

pub type StepName = Text where 1 <= it.size <= 200

pub type FileName = Text
  where is_file_name(it),
    "must be a relative path of at most 255 bytes, with no backslash, control character, . or .."

// These names go into archives that people unpack, so none may lead out of its folder.
pub fn is_file_name(name: Str) -> Bool {
  name.size <= 255
    and name.bytes.all(byte => byte >= ' ' and byte != 0x7f and byte != '\\')
    and name.split('/').all(folder => folder != "" and folder != "." and folder != "..")
}

pub type Files = Map<FileName, Digest>

pub data Step {
  name: StepName,
  settings: Map<Text, Text>,  // Each value is JSON, with sorted keys and no whitespace.
  inputs: Files,
  outputs: Files,
}

pub spec fn refers_to(step: Step, wanted: Text) -> Bool {
  step.inputs.values().has(wanted) or step.outputs.values().has(wanted)
}

// Returns the content of each input and output. A digest may be listed more than once.
pub fn all_digests(steps: [Step]) -> List<Digest> {
  claim every digest: Digest {
    result.has(digest) == any step in steps { refers_to(step, digest) }
  }

  steps.flat_map(step => step.inputs.values() + step.outputs.values())
}

// Maps each file's name to its content.
pub fn contents(steps: [Step]) -> Files {
  var found = Files()
  for step in steps {
    for name, digest in step.inputs { found[name] = digest }
    for name, digest in step.outputs { found[name] = digest }
  }

  found
}

// Maps the name of each output to the position of the step that writes it.
pub fn writers(steps: [Step]) -> Map<Text, Int> {
  var found = Map<Text, Int>()
  for position, step in steps {
    for name, _ in step.outputs { found[name] = position }
  }

  found
}

// What went into one file: the positions of the steps that led to it, in order, and the files that
// were supplied to those from outside. A supplied file is its own only source.
pub data Lineage { positions: List<Int>, sources: Files }

// Returns none if the run has no such file. The steps must have passed `check_links`.
pub fn lineage(steps: [Step], name: FileName) -> Lineage? {
  var sources = Files(), positions = List<Int>()
  sources[name] = try contents(steps).get(name)
  for position, step in reverse steps {
    if not step.outputs.any((output, _) => sources.has(output)) { continue }
    positions.push(position)
    for output, _ in step.outputs { sources.swap_remove(output) }
    for input, digest in step.inputs { sources[input] = digest }
  }

  Lineage { positions: positions.reversed(), sources }
}

pub table Flaw  | message: Literal {
  repeated_name | "is also the name of an earlier step"
  two_contents  | "has another digest in an earlier step; give each version of a file its own name"
  two_writers   | "is also an output of an earlier step; give each version of a file its own name"
  read_too_soon | "is read by this step or an earlier one; list steps in the order that they ran"
  inside_a_file | "is inside a folder that has the same name as a file"
}

// `field` is a path into the run's JSON, such as steps[2].inputs.raw.csv.
pub data BadRecord { field: Text, flaw: Flaw }

// Fails if the steps couldn't all be true of one run, or if their links would be ambiguous.
pub fn check_links(steps: [Step]) {
  all_files = contents(steps)
  var names = Set<Text>(), written = Set<Text>(), seen = Files()
  for position, step in steps {
    if not names.add(step.name) {
      fail BadRecord { field: "steps[{position}].name", flaw: :repeated_name }
    }

    for name, digest in step.inputs {
      field = "steps[{position}].inputs.{name}"
      if seen.get_or_insert(name, digest) != digest {
        fail BadRecord { field, flaw: :two_contents }
      }

      if is_inside_a_file(name, all_files) { fail BadRecord { field, flaw: :inside_a_file } }
    }

    for name, digest in step.outputs {
      field = "steps[{position}].outputs.{name}"
      if not written.add(name) { fail BadRecord { field, flaw: :two_writers } }
      if seen.put(name, digest) is not none { fail BadRecord { field, flaw: :read_too_soon } }
      if is_inside_a_file(name, all_files) { fail BadRecord { field, flaw: :inside_a_file } }
    }
  }
}

fn is_inside_a_file(name: Str, files: Files) -> Bool {
  var rest = name
  while rest.cut_last('/') is (folder, some(_)) {
    if files.has(folder) { return true }
    rest = folder
  }

  false
}
