// Follows the differences between two runs downstream, and finds where they begin.
import graph { Graph }
import ./findings { Verdict }
import ./pairing { Pair }
import ./steps { FileName, Files, Step }

pub type Match = identical | close | different | only_in_original | only_in_reproduction

pub spec fn Match.describes(self, first: Text?, second: Text?, is_close: Bool) -> Bool {
  in_both = first is not none and second is not none
  match self {
    :identical => in_both and first == second
    :close => in_both and first != second and is_close
    :different => in_both and first != second and not is_close
    :only_in_original => first is not none and second is none
    :only_in_reproduction => first is none
  }
}

// `close` has the names of the files that differ only within their tolerance.
pub fn match_file(name: Str, original: Files, reproduction: Files, close: Set<Text>) -> Match {
  claim result.describes(original.get(name), reproduction.get(name), close.has(name))

  first = original.get(name) else return :only_in_reproduction
  second = reproduction.get(name) else return :only_in_original
  if first == second { :identical } else if close.has(name) { :close } else { :different }
}

pub fn Match.agrees(self) -> Bool { self is :identical | :close }

pub data Finding {
  pair: Pair,
  verdict: Verdict,
  passes_to: List<Int>,   // The findings that read one of this one's outputs that isn't identical.
  reaches_results: Bool,  // Such outputs lead, step by step, to a result that doesn't agree.
  is_earliest: Bool,      // It's a suspect, and no earlier suspect's difference reaches it.
}

// A result is a file that a step writes and no step reads, in at least one of the runs.
pub data Divergence { findings: List<Finding>, results: Map<FileName, Match> }

spec fn is_result(run: [Step], name: Text) -> Bool {
  steps.is_written(run, name) and every step in run { not step.inputs.has(name) }
}

// Whether `results` has every result of either run and nothing else, each with how it compares.
pub spec fn lists_results(
  results: Map<FileName, Match>,
  original: [Step],
  reproduction: [Step],
  close: Set<Text>,
) -> Bool {
  opaque
  (every name: FileName {
    results.has(name) == (is_result(original, name) or is_result(reproduction, name))
  })
    and every name, found in results {
      found.describes(
        steps.contents(original).get(name),
        steps.contents(reproduction).get(name),
        close.has(name),
      )
    }
}

// Whether one pair writes a file that isn't the same in both runs, and another pair reads it.
pub spec fn passes(
  pairs: [Pair],
  from: Int,
  to: Int,
  original: [Step],
  reproduction: [Step],
) -> Bool {
  opaque
  0 <= from < pairs.size and 0 <= to < pairs.size and from != to and any name: FileName {
    steps.contents(original).get(name) != steps.contents(reproduction).get(name)
      and writes(pairs[from], name)
      and reads(pairs[to], name)
  }
}

// Both runs must have passed `steps.check_links`. `ignored` has the names of settings.
pub fn find(
  original: [Step],
  reproduction: [Step],
  close: Set<Text>,
  ignored: Set<Text>,
) -> Divergence {
  // No step is left out of the findings.
  claim every i in 0..original.size {
    any finding in result.findings { finding.pair.has_original(original, i) }
  }

  claim every i in 0..reproduction.size {
    any finding in result.findings { finding.pair.has_reproduction(reproduction, i) }
  }

  // Nothing that happens downstream changes what a step is called.
  spec all_pairs = pairing.pair_steps(original, reproduction)
  claim result.findings.size == all_pairs.size
  claim every i, finding in result.findings {
    identical(finding.pair, all_pairs[i])
      and findings.is_fair(
        finding.verdict,
        finding.pair,
        findings.context_for(all_pairs, close, ignored),
      )
  }

  claim every from, finding in result.findings {
    every to: Int {
      finding.passes_to.has(to) == passes(all_pairs, from, to, original, reproduction)
    }
  }

  claim lists_results(result.results, original, reproduction, close)
  claim every finding in result.findings { finding.verdict.is_suspect or not finding.is_earliest }

  pairs = pairing.pair_steps(original, reproduction)
  context = findings.context_for(pairs, close, ignored)
  verdicts = pairs.map(pair => findings.judge(pair, context))

  (first_files, second_files) = (steps.contents(original), steps.contents(reproduction))
  results = match_results(original, reproduction, first_files, second_files, close)
  changed = Set.of(findings.changed_names(first_files, second_files))
  prove every name: FileName {
    changed.has(name) == (first_files.get(name) != second_files.get(name))
  }

  passes_to = links(pairs, changed)
  prove every from, targets in passes_to {
    every to: Int {
      targets.has(to) == passes(pairs, from, to, original, reproduction)
    }
  } by {
    passes_a_changed_file(pairs, from, changed, original, reproduction)
  }

  flow = Graph.of_lists(passes_to)
  is_earliest = earliest(flow, verdicts.map(verdict => verdict.is_suspect))
  reaches_results = flow.ancestors(pairs.map(pair => {
    files_of(pair, step => step.outputs.keys())
      .any(name => results.get(name) is some(found) and not found.agrees())
  }))

  Divergence {
    findings: List.filled_by(pairs.size, i => Finding {
      pair: pairs[i],
      verdict: verdicts[i],
      passes_to: passes_to[i],
      reaches_results: reaches_results[i],
      is_earliest: is_earliest[i],
    }),
    results,
  }
}

// Proving this apart from `find` saves a long search.
proof fn passes_a_changed_file(
  pairs: [Pair],
  from: Int,
  changed: Set<FileName>,
  original: [Step],
  reproduction: [Step],
) {
  require 0 <= from < pairs.size
  require every name: FileName {
    changed.has(name)
      == (steps.contents(original).get(name) != steps.contents(reproduction).get(name))
  }

  claim every to: Int {
    passes(pairs, from, to, original, reproduction)
      == (0 <= to < pairs.size
        and to != from
        and any name in changed { writes(pairs[from], name) and reads(pairs[to], name) })
  }
}

fn match_results(
  original: [Step],
  reproduction: [Step],
  first_files: Files,
  second_files: Files,
  close: Set<Text>,
) -> Map<FileName, Match> {
  claim every name: FileName {
    result.has(name) == (is_result(original, name) or is_result(reproduction, name))
  }

  claim every name, found in result {
    found.describes(first_files.get(name), second_files.get(name), close.has(name))
  }

  var results = Map<FileName, Match>()
  for name in final_outputs(original) + final_outputs(reproduction) {
    results[name] = match_file(name, first_files, second_files, close)
  }

  results
}

fn final_outputs(run: [Step]) -> List<FileName> {
  claim every name: FileName { result.has(name) == is_result(run, name) }

  inputs = Set.of(run.flat_map(step => step.inputs.keys()))
  run.flat_map(step => step.outputs.keys()).filter(name => not inputs.has(name))
}

// Returns the names that `select` gives for either of the pair's steps.
fn files_of(pair: Pair, select: fn(Step) -> List<FileName>) -> List<FileName> {
  match pair {
    :both(first, second) => select(first.step) + select(second.step)
    :missing(only) | :added(only) => select(only.step)
  }
}

spec fn reads(pair: Pair, name: Text) -> Bool {
  match pair {
    :both(first, second) => first.step.inputs.has(name) or second.step.inputs.has(name)
    :missing(only) | :added(only) => only.step.inputs.has(name)
  }
}

spec fn writes(pair: Pair, name: Text) -> Bool {
  match pair {
    :both(first, second) => first.step.outputs.has(name) or second.step.outputs.has(name)
    :missing(only) | :added(only) => only.step.outputs.has(name)
  }
}

// For each pair, lists the others that read a changed file which it writes, in either run.
fn links(pairs: [Pair], changed: Set<FileName>) -> List<List<Int>> {
  claim result.size == pairs.size
  claim every from, targets in result {
    every to: Int {
      targets.has(to)
        == (0 <= to < pairs.size
          and to != from
          and any name in changed { writes(pairs[from], name) and reads(pairs[to], name) })
    }
  }

  readers = readers_of(pairs, changed)
  List.filled_by(pairs.size, position => {
    other_readers(files_of(pairs[position], step => step.outputs.keys()), readers, position)
  })
}

spec fn is_under(positions: Map<FileName, List<Int>>, name: Text, position: Int) -> Bool {
  positions.get(name) is some(listed) and listed.has(position)
}

fn readers_of(pairs: [Pair], changed: Set<FileName>) -> Map<FileName, List<Int>> {
  claim every name: FileName {
    every at: Int {
      is_under(result, name, at)
        == (0 <= at < pairs.size and changed.has(name) and reads(pairs[at], name))
    }
  }

  var readers = Map<FileName, List<Int>>()
  for position, pair in pairs {
    invariant every name: FileName {
      every at: Int {
        is_under(readers, name, at)
          == (0 <= at < position and changed.has(name) and reads(pairs[at], name))
      }
    }

    names = files_of(pair, step => step.inputs.keys())
    prove every name: FileName { names.has(name) == reads(pair, name) }
    spec earlier = readers
    for done, name in names {
      invariant every other: FileName {
        every at: Int {
          is_under(readers, other, at)
            == (is_under(earlier, other, at)
              or (at == position and changed.has(other) and names[..done].has(other)))
        }
      }

      if changed.has(name) { readers.get_or_insert(name, []).push(position) }
    }
  }

  readers
}

// Returns the readers of any of these files, in order, apart from the writer itself.
fn other_readers(names: [FileName], readers: Map<FileName, List<Int>>, writer: Int) -> List<Int> {
  claim every at: Int {
    result.has(at) == (at != writer and any name in names { is_under(readers, name, at) })
  }

  var found = Set<Int>()
  for done, name in names {
    invariant every at: Int {
      found.has(at) == any i in 0..done { is_under(readers, names[i], at) }
    }

    if readers.get(name) is some(others) { found.extend(others) }
  }

  found.swap_remove(writer)
  found.into_list().sorted()
}

// Each run is free of cycles, but the two together have one if they order some steps differently.
// Then neither step comes first, so a cycle is taken as a whole: its suspects are all earliest
// unless a difference enters it from a suspect outside.
fn earliest(flow: Graph, is_suspect: [Bool]) -> List<Bool> {
  claim result.size == is_suspect.size
  claim every i, is_earliest in result { is_suspect[i] or not is_earliest }

  cycles = flow.strongly_connected_components()
  is_affected = flow.descendants(is_suspect)
  var entered = Set<u32>()
  for from in 0..is_suspect.size {
    if not is_affected[from] { continue }
    for to in flow.successors(from) {
      if cycles.root_of(to) != cycles.root_of(from) { entered.add(cycles.root_of(to)) }
    }
  }

  List.filled_by(is_suspect.size, i => is_suspect[i] and not entered.has(cycles.root_of(i)))
}
