// What a report has to tell its reader. The claims on `report` are stated in these terms.
part of reports

// Whether it lists exactly what differs between the pair's steps. All of a lone step differs.
spec fn StepReport.lists_differences(
  self,
  pair: Pair,
  close: Set<Text>,
  ignored: Set<Text>,
) -> Bool {
  opaque
  match pair {
    :both(first, second) => lists_settings(
      @settings, first.step.settings, second.step.settings, ignored,
    )
      and lists_files(@inputs, first.step.inputs, second.step.inputs, close)
      and lists_files(@outputs, first.step.outputs, second.step.outputs, close)
    :missing(only) => lists_settings(@settings, only.step.settings, Map(), ignored)
      and lists_files(@inputs, only.step.inputs, Files(), close)
      and lists_files(@outputs, only.step.outputs, Files(), close)
    :added(only) => lists_settings(@settings, Map(), only.step.settings, ignored)
      and lists_files(@inputs, Files(), only.step.inputs, close)
      and lists_files(@outputs, Files(), only.step.outputs, close)
  }
}

spec fn lists_settings(
  changes: [SettingChange],
  first: Map<Text, Text>,
  second: Map<Text, Text>,
  ignored: Set<Text>,
) -> Bool {
  (every name: Text {
    (first.get(name) != second.get(name)) == any change in changes { change.name == name }
  })
    and every change in changes {
      is_value(change.original, first.get(change.name))
        and is_value(change.reproduction, second.get(change.name))
        and if ignored.has(change.name) { change.ignored == true } else { change.ignored is none }
    }
}

spec fn is_value(shown: RawJson?, stored: Text?) -> Bool {
  text = stored else return shown is none
  shown is not none and identical(shown, RawJson.read_json(text))
}

spec fn lists_files(changes: [FileChange], first: Files, second: Files, close: Set<Text>) -> Bool {
  (every name: FileName {
    (first.get(name) != second.get(name)) == any change in changes { change.name == name }
  })
    and every change in changes {
      change.original == first.get(change.name)
        and change.reproduction == second.get(change.name)
        and change.original != change.reproduction
        and change.status.describes(change.original, change.reproduction, close.has(change.name))
    }
}

// Whether it says where the step is in each run, and offers a kit from each just if it's a suspect.
spec fn StepReport.shows_sides(self, pair: Pair, run_ids: (Str, Str)) -> Bool {
  opaque
  @suspect == (@verdict is not (:identical | :within_tolerance | :inherited | :absorbed))
    and match pair {
      :both(first, second) => @name == first.step.name
        and shows_step(@original, first, run_ids.0, @suspect)
        and shows_step(@reproduction, second, run_ids.1, @suspect)
      :missing(only) => @name == only.step.name
        and shows_step(@original, only, run_ids.0, @suspect)
        and @reproduction is none
      :added(only) => @name == only.step.name
        and @original is none
        and shows_step(@reproduction, only, run_ids.1, @suspect)
    }
}

spec fn shows_step(shown: StepInRun?, placed: Placed, run_id: Str, is_suspect: Bool) -> Bool {
  step = shown else return false
  step.name == placed.step.name
    and step.position == placed.position
    and (step.kit is not none) == is_suspect
    and if step.kit is some(kit) {
      kit.files == placed.step.inputs and kit.url == "/runs/{run_id}/steps/{placed.position}/kit"
    }
}

// Whether each file's check is listed under its own kind, and nothing else is listed.
spec fn lists_checks(
  numeric_checks: Map<FileName, NumericCheck>,
  table_checks: Map<FileName, TableCheck>,
  checks: Map<FileName, Check>,
) -> Bool {
  opaque
  every name: FileName {
    match checks.get(name) {
      some(:as_text(found)) =>
        identical(numeric_checks.get(name), some(found)) and not table_checks.has(name)
      some(:as_table(found)) =>
        identical(table_checks.get(name), some(found)) and not numeric_checks.has(name)
      none => not numeric_checks.has(name) and not table_checks.has(name)
    }
  }
}

spec fn Check.shows_closeness(self) -> Bool {
  match self {
    :as_text(checked) => checked.first_mismatch is none
    :as_table(checked) => checked.shows_closeness()
  }
}

spec fn has_twins(run: [Step], other_run: [Step]) -> Bool {
  every step in run {
    any twin in other_run { are_twins(step, twin) }
  }
}

spec fn are_twins(step: Step, twin: Step) -> Bool {
  step.settings == twin.settings and step.inputs == twin.inputs and step.outputs == twin.outputs
}

// Whether both runs have the step, and each setting that differs is one of `names`.
spec fn changes_only(names: Set<Text>, pair: Pair) -> Bool {
  pair is :both(first, second) and every name: Text {
    if first.step.settings.get(name) != second.step.settings.get(name) { names.has(name) }
  }
}

spec fn StepReport.differs_only_in_outputs(self) -> Bool {
  @settings.is_empty()
    and @inputs.is_empty()
    and any change in @outputs { change.status is not (:identical | :close) }
}

proof fn identical_pairs_are_twins(
  pairs: [Pair],
  context: Context,
  original: [Step],
  reproduction: [Step],
) {
  require pairs.size >= original.size,
    every i in 0..original.size { pairs[i].has_original(original, i) }
  require every i in 0..reproduction.size {
    any pair in pairs { pair.has_reproduction(reproduction, i) }
  }

  require every i in original.size..pairs.size { pairs[i] is :added(_) }
  require every pair in pairs {
    if pair is :both(_, second) { second.is_at(reproduction, second.position) }
  }

  claim if every pair in pairs { findings.is_fair(:identical, pair, context) } {
    has_twins(original, reproduction) and has_twins(reproduction, original)
  }
}

spec fn StepReport.names_readers(self, finding: Finding, all: [Finding]) -> Bool {
  opaque
  every name: Text {
    @passes_to.has(name)
      == any to in finding.passes_to { 0 <= to < all.size and all[to].pair.name() == name }
  }
}

// Proving this apart from `report` saves a long search.
proof fn readers_are_named(
  reported: [StepReport],
  all: [Finding],
  pairs: [Pair],
  original: [Step],
  reproduction: [Step],
) {
  require reported.size == all.size and all.size == pairs.size
  require every i, step in reported {
    step.name == all[i].pair.name() and step.names_readers(all[i], all)
  }

  require every from, finding in all {
    every to: Int {
      finding.passes_to.has(to) == divergence.passes(pairs, from, to, original, reproduction)
    }
  }

  claim every from, step in reported {
    every name: Text {
      step.passes_to.has(name) == any to, next in reported {
        next.name == name and divergence.passes(pairs, from, to, original, reproduction)
      }
    }
  }
}

proof fn unrepeatable_step(step: StepReport, pair: Pair, context: Context) {
  spec is_unrepeatable = step.verdict is :unrepeatable
    and findings.is_fair(step.verdict, pair, context)
    and step.lists_differences(pair, context.close, context.ignored)
  claim if is_unrepeatable { step.differs_only_in_outputs() }

  if is_unrepeatable and pair is :both(first, second) {
    prove lists_files(step.inputs, first.step.inputs, second.step.inputs, context.close)
    prove lists_files(step.outputs, first.step.outputs, second.step.outputs, context.close)
    if step.settings.first() is some(change) {
      prove first.step.settings.get(change.name) != second.step.settings.get(change.name)
    }

    if step.inputs.first() is some(change) { prove change.original != change.reproduction }
  }
}
