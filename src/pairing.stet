// Decides which step of a reproduction stands for which step of the original.
import ./steps { Step }

// A step, and its position in its own run.
pub data Placed { position: Int, step: Step }

// A missing step is only in the original, and an added one is only in the reproduction.
pub type Pair = both(Placed, Placed) | missing(Placed) | added(Placed)

pub fn Pair.original(self) -> read Placed? {
  match self {
    :both(placed, _) | :missing(placed) => placed
    :added(_) => none
  }
}

pub fn Pair.reproduction(self) -> read Placed? {
  match self {
    :both(_, placed) | :added(placed) => placed
    :missing(_) => none
  }
}

// No two pairs have the same name, since steps that share one are always paired.
pub fn Pair.name(self) -> Str {
  match self {
    :both(placed, _) | :missing(placed) | :added(placed) => placed.step.name
  }
}

// Whether the pair has the step at this position of the original, or of the reproduction.
pub spec fn Pair.has_original(self, run: [Step], position: Int) -> Bool {
  match self {
    :both(placed, _) | :missing(placed) => placed.is_at(run, position)
    :added(_) => false
  }
}

pub spec fn Pair.has_reproduction(self, run: [Step], position: Int) -> Bool {
  match self {
    :both(_, placed) | :added(placed) => placed.is_at(run, position)
    :missing(_) => false
  }
}

pub spec fn Placed.is_at(self, run: [Step], position: Int) -> Bool {
  0 <= position < run.size and @position == position and identical(@step, run[position])
}

// Whether `other`, a step of the reproduction, stands for `step` of the original.
spec fn is_partner(step: Step, other: Step, original: [Step], reproduction: [Step]) -> Bool {
  if any it in reproduction { it.name == step.name } { return other.name == step.name }
  (every it in original { it.name != other.name })
    and not step.outputs.is_empty()
    and (every name, _ in step.outputs { other.outputs.has(name) })
    and other.outputs.size == step.outputs.size
}

// Whether the pair's steps are those runs', and belong together or have no partner.
pub spec fn Pair.is_right_for(self, original: [Step], reproduction: [Step]) -> Bool {
  match self {
    :both(first, second) => first.is_at(original, first.position)
      and second.is_at(reproduction, second.position)
      and is_partner(first.step, second.step, original, reproduction)
    :missing(only) => only.is_at(original, only.position)
      and every other in reproduction { not is_partner(only.step, other, original, reproduction) }
    :added(only) => only.is_at(reproduction, only.position)
      and every step in original { not is_partner(step, only.step, original, reproduction) }
  }
}

// Returns the original's steps in order, each with its partner if it has one, and then the steps
// that were added. Both runs must have passed `steps.check_links`.
pub fn pair_steps(original: [Step], reproduction: [Step]) -> List<Pair> {
  claim result.size >= original.size
  claim every i in 0..original.size { result[i].has_original(original, i) }
  claim every i in 0..reproduction.size {
    any pair in result { pair.has_reproduction(reproduction, i) }
  }

  claim every i in original.size..result.size { result[i] is :added(_) }
  claim every pair in result {
    if pair is :both(_, second) { second.is_at(reproduction, second.position) }
  }

  claim if steps.is_well_linked(reproduction) {
    every pair in result { pair.is_right_for(original, reproduction) }
  }

  var pairs = List<Pair>(), is_paired = List.filled(reproduction.size, false)
  partners = find_partners(original, reproduction)
  for position, step in original {
    invariant every i in 0..position {
      if partners[i] is some(at) { is_paired[at] }
    }

    invariant if steps.is_well_linked(reproduction) {
      every pair in pairs { pair.is_right_for(original, reproduction) }
    }

    placed = Placed { position, step }
    if partners[position] is some(partner) {
      pairs.push(:both(placed, Placed { position: partner, step: reproduction[partner] }))
      is_paired[partner] = true
    } else {
      pairs.push(:missing(placed))
    }
  }

  for position, step in reproduction {
    invariant every i in 0..reproduction.size {
      if is_paired[i] or i < position {
        any pair in pairs { pair.has_reproduction(reproduction, i) }
      }
    }

    if not is_paired[position] { pairs.push(:added(Placed { position, step })) }
  }

  pairs
}

// A step's partner has the same name. Failing that, it was renamed: it has a name that the original
// doesn't use, and its outputs have the same names. A file has one writer, so there's never a tie.
fn find_partners(original: [Step], reproduction: [Step]) -> List<Int?> {
  claim result.size == original.size
  claim every found in result {
    if found is some(at) { 0 <= at < reproduction.size }
  }

  claim if steps.is_well_linked(reproduction) {
    every i, found in result {
      every at, other in reproduction {
        (found == at) == is_partner(original[i], other, original, reproduction)
      }
    }
  }

  original_names = Set.of(original.map(step => step.name))
  writers = steps.writers(reproduction)
  positions = positions_by_name(reproduction)
  proof steps.names_and_writers_are_unique(reproduction)
  original.map(step => {
    if positions.get(step.name) is some(position) { return position }
    output_names = step.outputs.keys()
    position = try writers.get(try output_names.first())
    other = reproduction[position]
    has_same_outputs =
      other.outputs.size == output_names.size and output_names.all(name => other.outputs.has(name))
    if has_same_outputs and not original_names.has(other.name) { position } else { none }
  })
}

fn positions_by_name(run: [Step]) -> Map<Text, Int> {
  claim every step in run { result.has(step.name) }
  claim every name, position in result { 0 <= position < run.size and run[position].name == name }

  var positions = Map<Text, Int>()
  for position, step in run { positions[step.name] = position }
  positions
}
