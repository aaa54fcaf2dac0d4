// Follows the differences between two runs downstream, and finds where they begin.
import graph { Graph }
import ./findings { Verdict }
import ./pairing { Pair }
import ./steps { FileName, Files, Step }

pub type Match = identical | close | different | only_in_original | only_in_reproduction

pub spec fn Match.describes(self, first: Text?, second: Text?, is_close: Bool) -> Bool {
  in_both = first is not none and second is not none
  match self {
    :identical => in_both and first == second
    :close => in_both and first != second and is_close
    :different => in_both and first != second and not is_close
    :only_in_original => first is not none and second is none
    :only_in_reproduction => first is none
  }
}

// `close` has the names of the files that differ only within their tolerance.
pub fn match_file(name: Str, original: Files, reproduction: Files, close: Set<Text>) -> Match {
  claim result.describes(original.get(name), reproduction.get(name), close.has(name))

  first = original.get(name) else return :only_in_reproduction
  second = reproduction.get(name) else return :only_in_original
  if first == second { :identical } else if close.has(name) { :close } else { :different }
}

pub fn Match.agrees(self) -> Bool { self is :identical | :close }

pub data Finding {
  pair: Pair,
  verdict: Verdict,
  passes_to: List<Int>,   // The findings that read one of this one's outputs that isn't identical.
  reaches_results: Bool,  // Such outputs lead, step by step, to a result that doesn't agree.
  is_earliest: Bool,      // It's a suspect, and no earlier suspect's difference reaches it.
}

// A result is a file that a step writes and no step reads, in at least one of the runs.
pub data Divergence { findings: List<Finding>, results: Map<FileName, Match> }

// Both runs must have passed `steps.check_links`.
pub fn find(original: [Step], reproduction: [Step], close: Set<Text>) -> Divergence {
  // No step is left out of the findings.
  claim every i in 0..original.size {
    any finding in result.findings { finding.pair.has_original(original, i) }
  }

  claim every i in 0..reproduction.size {
    any finding in result.findings { finding.pair.has_reproduction(reproduction, i) }
  }

  // Nothing that happens downstream changes what a step is called.
  spec all_pairs = pairing.pair_steps(original, reproduction)
  claim result.findings.size == all_pairs.size
  claim every i, finding in result.findings {
    identical(finding.pair, all_pairs[i])
      and findings.is_fair(finding.verdict, finding.pair, findings.context_for(all_pairs, close))
  }

  pairs = pairing.pair_steps(original, reproduction)
  context = findings.context_for(pairs, close)
  verdicts = pairs.map(pair => findings.judge(pair, context))

  (first_files, second_files) = (steps.contents(original), steps.contents(reproduction))
  var results = Map<FileName, Match>()
  for name in final_outputs(original) + final_outputs(reproduction) {
    results[name] = match_file(name, first_files, second_files, close)
  }

  passes_to = links(pairs, Set.of(findings.changed_names(first_files, second_files)))
  flow = Graph.of_lists(passes_to)
  is_earliest = earliest(flow, verdicts.map(verdict => verdict.is_suspect))
  reaches_results = flow.ancestors(pairs.map(pair => {
    files_of(pair, step => step.outputs.keys())
      .any(name => results.get(name) is some(found) and not found.agrees())
  }))

  Divergence {
    findings: List.filled_by(pairs.size, i => Finding {
      pair: pairs[i],
      verdict: verdicts[i],
      passes_to: passes_to[i],
      reaches_results: reaches_results[i],
      is_earliest: is_earliest[i],
    }),
    results,
  }
}

fn final_outputs(run: [Step]) -> List<FileName> {
  inputs = Set.of(run.flat_map(step => step.inputs.keys()))
  run.flat_map(step => step.outputs.keys()).filter(name => not inputs.has(name))
}

// Returns the names that `select` gives for either of the pair's steps.
fn files_of(pair: Pair, select: fn(Step) -> List<FileName>) -> List<FileName> {
  match pair {
    :both(first, second) => select(first.step) + select(second.step)
    :missing(only) | :added(only) => select(only.step)
  }
}

// For each pair, lists the others that read a changed file which it writes, in either run.
fn links(pairs: [Pair], changed: Set<FileName>) -> List<List<Int>> {
  var readers = Map<FileName, List<Int>>()
  for position, pair in pairs {
    for name in files_of(pair, step => step.inputs.keys()) {
      if changed.has(name) { readers.get_or_insert(name, []).push(position) }
    }
  }

  List.filled_by(pairs.size, position => {
    var found = Set<Int>()
    for name in files_of(pairs[position], step => step.outputs.keys()) {
      if readers.get(name) is some(others) { found.extend(others) }
    }

    found.swap_remove(position)
    found.into_list().sorted()
  })
}

// Each run is free of cycles, but the two together have one if they order some steps differently.
// Then neither step comes first, so a cycle is taken as a whole: its suspects are all earliest
// unless a difference enters it from a suspect outside.
fn earliest(flow: Graph, is_suspect: [Bool]) -> List<Bool> {
  cycles = flow.strongly_connected_components()
  is_affected = flow.descendants(is_suspect)
  var entered = Set<u32>()
  for from in 0..is_suspect.size {
    if not is_affected[from] { continue }
    for to in flow.successors(from) {
      if cycles.root_of(to) != cycles.root_of(from) { entered.add(cycles.root_of(to)) }
    }
  }

  List.filled_by(is_suspect.size, i => is_suspect[i] and not entered.has(cycles.root_of(i)))
}
