// Decides which step of a reproduction stands for which step of the original.
import ./steps { Step }

// A step, and its position in its own run.
pub data Placed { position: Int, step: Step }

// A missing step is only in the original, and an added one is only in the reproduction.
pub type Pair = both(Placed, Placed) | missing(Placed) | added(Placed)

pub fn Pair.original(self) -> read Placed? {
  match self {
    :both(placed, _) | :missing(placed) => placed
    :added(_) => none
  }
}

pub fn Pair.reproduction(self) -> read Placed? {
  match self {
    :both(_, placed) | :added(placed) => placed
    :missing(_) => none
  }
}

// No two pairs have the same name, since steps that share one are always paired.
pub fn Pair.name(self) -> Str {
  match self {
    :both(placed, _) | :missing(placed) | :added(placed) => placed.step.name
  }
}

// Whether the pair has the step at this position of the original, or of the reproduction.
pub spec fn Pair.has_original(self, run: [Step], position: Int) -> Bool {
  match self {
    :both(placed, _) | :missing(placed) => placed.is_at(run, position)
    :added(_) => false
  }
}

pub spec fn Pair.has_reproduction(self, run: [Step], position: Int) -> Bool {
  match self {
    :both(_, placed) | :added(placed) => placed.is_at(run, position)
    :missing(_) => false
  }
}

spec fn Placed.is_at(self, run: [Step], position: Int) -> Bool {
  0 <= position < run.size and @position == position and identical(@step, run[position])
}

// Returns the original's steps in order, each with its partner if it has one, and then the steps
// that were added. Both runs must have passed `steps.check_links`.
pub fn pair_steps(original: [Step], reproduction: [Step]) -> List<Pair> {
  claim result.size >= original.size
  claim every i in 0..original.size { result[i].has_original(original, i) }
  claim every i in 0..reproduction.size {
    any pair in result { pair.has_reproduction(reproduction, i) }
  }

  var pairs = List<Pair>(), is_paired = List.filled(reproduction.size, false)
  partners = find_partners(original, reproduction)
  for position, step in original {
    invariant every i in 0..position { pairs[i].has_original(original, i) }

    placed = Placed { position, step }
    if partners[position] is some(partner) {
      pairs.push(:both(placed, Placed { position: partner, step: reproduction[partner] }))
      is_paired[partner] = true
    } else {
      pairs.push(:missing(placed))
    }
  }

  for position, step in reproduction {
    invariant every i in 0..reproduction.size {
      if is_paired[i] or i < position {
        any pair in pairs { pair.has_reproduction(reproduction, i) }
      }
    }

    if not is_paired[position] { pairs.push(:added(Placed { position, step })) }
  }

  pairs
}

// A step's partner has the same name. Failing that, it was renamed: it has a name that the original
// doesn't use, and its outputs have the same names. A file has one writer, so there's never a tie.
fn find_partners(original: [Step], reproduction: [Step]) -> List<Int?> {
  original_names = Set.of(original.map(step => step.name))
  writers = steps.writers(reproduction)
  var positions = Map<Text, Int>()
  for position, step in reproduction { positions[step.name] = position }

  original.map(step => {
    if positions.get(step.name) is some(position) { return position }
    output_names = step.outputs.keys()
    position = try writers.get(try output_names.first())
    other = reproduction[position]
    has_same_outputs =
      other.outputs.size == output_names.size and output_names.all(name => other.outputs.has(name))
    if has_same_outputs and not original_names.has(other.name) { position } else { none }
  })
}
