// A comparison as its reader gets it.
part report_rules

import json { Json, RawJson }
import ./divergence { Finding, Match }
import ./findings { Context, Verdict }
import ./kits { Offer }
import ./numeric_text { Mismatch }
import ./pairing { Pair, Placed }
import ./runs
import ./steps { FileName, Files, Step }
import ./tables { TableCheck }
import ./tolerance { Declared }

pub data Report is Json {
  outcome: Outcome,
  earliest: List<Text>,
  results: Map<FileName, Match>,
  steps: List<StepReport>,
  numeric_checks: Map<FileName, NumericCheck>,
  table_checks: Map<FileName, TableCheck>,
}

pub type Outcome = identical | within_tolerance | diverged

// `settings`, `inputs` and `outputs` list only what isn't identical.
pub data StepReport {
  name: Text,
  verdict: Verdict,
  suspect: Bool,
  passes_to: List<Text>,
  reaches_results: Bool,
  settings: List<SettingChange>,
  inputs: List<FileChange>,
  outputs: List<FileChange>,
  original: StepInRun?,
  reproduction: StepInRun?,
}

// A step's name and place in one of the runs. Only a suspect step is offered with a kit.
pub data StepInRun { name: Text, position: Int, kit: Offer? }

// `ignored` is never false, since the JSON of any other setting has to leave it out.
pub data SettingChange { name: Text, original: RawJson?, reproduction: RawJson?, ignored: Bool? }

pub data FileChange { name: Text, status: Match, original: Text?, reproduction: Text? }

// How a file that differs fared under its tolerance. It's close if there's no mismatch.
pub data NumericCheck { tolerance: Declared, first_mismatch: Mismatch? }

pub type Check = as_text(NumericCheck) | as_table(TableCheck)

fn Check.is_close(self) -> Bool {
  match self {
    :as_text(checked) => checked.first_mismatch is none
    :as_table(checked) => checked.is_close()
  }
}

pub data Compared { id: Text, steps: Frozen<List<Step>> }

// `ignored` has the names of the settings to ignore.
pub fn report(
  original: Compared,
  reproduction: Compared,
  checks: Map<FileName, Check>,
  ignored: Set<Text>,
) -> Report {
  spec pairs = pairing.pair_steps(original.steps, reproduction.steps)
  spec near = close_files(checks)
  spec context = findings.context_for(pairs, near, ignored)

  // Each pair of steps is reported, with its verdict, all of its differences and any kits.
  claim result.steps.size == pairs.size
  claim every i, step in result.steps { findings.is_fair(step.verdict, pairs[i], context) }
  claim every i, step in result.steps { step.lists_differences(pairs[i], near, ignored) }
  claim every i, step in result.steps { step.shows_sides(pairs[i], (original.id, reproduction.id)) }

  claim every from, step in result.steps {
    every name: Text {
      step.passes_to.has(name) == any to, next in result.steps {
        next.name == name and divergence.passes(pairs, from, to, original.steps, reproduction.steps)
      }
    }
  }

  claim (result.outcome is :identical) == every step in result.steps { step.verdict is :identical }
  claim (result.outcome is :diverged)
    == any step in result.steps { step.verdict is not (:identical | :within_tolerance) }
  claim divergence.lists_results(result.results, original.steps, reproduction.steps, near)
  claim lists_checks(result.numeric_checks, result.table_checks, checks)

  // Nobody is told that they reproduced a run exactly, if any step of either has no twin.
  claim if result.outcome is :identical {
    has_twins(original.steps, reproduction.steps) and has_twins(reproduction.steps, original.steps)
  } by {
    identical_pairs_are_twins(pairs, context, original.steps, reproduction.steps)
  }

  // Nor is a step called unrepeatable, if it was given something else or its outputs agree.
  claim every i, step in result.steps {
    if step.verdict is :unrepeatable { step.differs_only_in_outputs() }
  } by {
    unrepeatable_step(step, pairs[i], context)
  }

  // Nor is a step let off for a setting that the asker didn't name.
  claim every i, step in result.steps { step.suspect or changes_only(ignored, pairs[i]) }

  close = close_files(checks)
  found = divergence.find(original.steps, reproduction.steps, close, ignored)
  run_ids: (Str, Str) = (original.id, reproduction.id)
  reported =
    found.findings.map(finding => step_report(finding, found.findings, close, ignored, run_ids))
  proof readers_are_named(reported, found.findings, pairs, original.steps, reproduction.steps)

  (numeric_checks, table_checks) = by_kind(checks)
  Report {
    outcome: outcome(found.findings),
    earliest: found.findings.filter_map(it => if it.is_earliest {
      copy it.pair.name()
    } else {
      none
    }),
    results: found.results,
    steps: reported,
    numeric_checks,
    table_checks,
  }
}

fn by_kind(
  checks: Map<FileName, Check>,
) -> (Map<FileName, NumericCheck>, Map<FileName, TableCheck>) {
  claim lists_checks(result.0, result.1, checks)

  var numeric_checks = Map<FileName, NumericCheck>(), table_checks = Map<FileName, TableCheck>()
  for name, checked in checks {
    match checked {
      :as_text(found) => numeric_checks[name] = found
      :as_table(found) => table_checks[name] = found
    }
  }

  (numeric_checks, table_checks)
}

fn close_files(checks: Map<FileName, Check>) -> Set<Text> {
  claim every name: Text {
    result.has(name) == (checks.get(name) is some(checked) and checked.shows_closeness())
  }

  var close = Set<Text>()
  for name, checked in checks {
    if checked.is_close() { close.add(name) }
  }

  close
}

// Runs have diverged even if their results agree.
fn outcome(all: [Finding]) -> Outcome {
  if all.all(it => it.verdict is :identical) { return :identical }
  if all.all(it => it.verdict is :identical | :within_tolerance) { return :within_tolerance }
  :diverged
}

// Stands in for the partner that a missing or added step lacks.
const empty_step = Step { name: "none", settings: Map(), inputs: Files(), outputs: Files() }

fn step_report(
  finding: Finding,
  all: [Finding],
  close: Set<Text>,
  ignored: Set<Text>,
  run_ids: (Str, Str),
) -> StepReport {
  claim result.verdict == finding.verdict and result.name == finding.pair.name()
  claim result.names_readers(finding, all)
  claim result.lists_differences(finding.pair, close, ignored)
  claim result.shows_sides(finding.pair, run_ids)

  (original, reproduction) = (finding.pair.original(), finding.pair.reproduction())
  (first, second) = (original?.step else empty_step, reproduction?.step else empty_step)
  StepReport {
    name: finding.pair.name(),
    verdict: finding.verdict,
    suspect: finding.verdict.is_suspect,
    passes_to: finding.passes_to.map(next => copy all[next].pair.name()),
    reaches_results: finding.reaches_results,
    settings: setting_changes(first.settings, second.settings, ignored),
    inputs: file_changes(first.inputs, second.inputs, close),
    outputs: file_changes(first.outputs, second.outputs, close),
    original: original.map(placed => step_in_run(run_ids.0, placed, finding.verdict)),
    reproduction: reproduction.map(placed => step_in_run(run_ids.1, placed, finding.verdict)),
  }
}

fn step_in_run(run_id: Str, placed: Placed, verdict: Verdict) -> StepInRun {
  kit = if verdict.is_suspect { kits.offer(run_id, placed.position, placed.step) } else { none }
  StepInRun { name: placed.step.name, position: placed.position, kit }
}

fn setting_changes(
  first: Map<Text, Text>,
  second: Map<Text, Text>,
  ignored: Set<Text>,
) -> List<SettingChange> {
  claim lists_settings(result, first, second, ignored)

  findings.changed_names(first, second).map(name => SettingChange {
    name,
    original: first.get(name).map(value => runs.setting_json(value)),
    reproduction: second.get(name).map(value => runs.setting_json(value)),
    ignored: if ignored.has(name) { true } else { none },
  })
}

fn file_changes(first: Files, second: Files, close: Set<Text>) -> List<FileChange> {
  claim lists_files(result, first, second, close)

  findings.changed_names(first, second).map(name => FileChange {
    name,
    status: divergence.match_file(name, first, second, close),
    original: first.get(name),
    reproduction: second.get(name),
  })
}
