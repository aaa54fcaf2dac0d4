// What a report has to tell its reader. The claims on `report` are stated in these terms.
part of reports

// Whether it lists exactly what differs between the pair's steps. All of a lone step differs.
spec fn StepReport.lists_differences(self, pair: Pair, close: Set<Text>) -> Bool {
  match pair {
    :both(first, second) => lists_settings(@settings, first.step.settings, second.step.settings)
      and lists_files(@inputs, first.step.inputs, second.step.inputs, close)
      and lists_files(@outputs, first.step.outputs, second.step.outputs, close)
    :missing(only) => lists_settings(@settings, only.step.settings, Map())
      and lists_files(@inputs, only.step.inputs, Files(), close)
      and lists_files(@outputs, only.step.outputs, Files(), close)
    :added(only) => lists_settings(@settings, Map(), only.step.settings)
      and lists_files(@inputs, Files(), only.step.inputs, close)
      and lists_files(@outputs, Files(), only.step.outputs, close)
  }
}

spec fn lists_settings(
  changes: [SettingChange],
  first: Map<Text, Text>,
  second: Map<Text, Text>,
) -> Bool {
  (every name: Text {
    (first.get(name) != second.get(name)) == any change in changes { change.name == name }
  })
    and every change in changes {
      is_value(change.original, first.get(change.name))
        and is_value(change.reproduction, second.get(change.name))
    }
}

spec fn is_value(shown: RawJson?, stored: Text?) -> Bool {
  text = stored else return shown is none
  shown is not none and identical(shown, RawJson.read_json(text))
}

spec fn lists_files(changes: [FileChange], first: Files, second: Files, close: Set<Text>) -> Bool {
  (every name: FileName {
    (first.get(name) != second.get(name)) == any change in changes { change.name == name }
  })
    and every change in changes {
      change.original == first.get(change.name)
        and change.reproduction == second.get(change.name)
        and change.original != change.reproduction
        and change.status.describes(change.original, change.reproduction, close.has(change.name))
    }
}

// Whether it says where the step is in each run, and offers a kit from each just if it's a suspect.
spec fn StepReport.shows_sides(self, pair: Pair, run_ids: (Str, Str)) -> Bool {
  @suspect == (@verdict is not (:identical | :within_tolerance | :inherited | :absorbed))
    and match pair {
      :both(first, second) => @name == first.step.name
        and is_side(@original, first, run_ids.0, @suspect)
        and is_side(@reproduction, second, run_ids.1, @suspect)
      :missing(only) => @name == only.step.name
        and is_side(@original, only, run_ids.0, @suspect)
        and @reproduction is none
      :added(only) => @name == only.step.name
        and @original is none
        and is_side(@reproduction, only, run_ids.1, @suspect)
    }
}

spec fn is_side(shown: Side?, placed: Placed, run_id: Str, is_suspect: Bool) -> Bool {
  side = shown else return false
  side.name == placed.step.name
    and side.position == placed.position
    and (side.kit is not none) == is_suspect
    and if side.kit is some(kit) {
      kit.files == placed.step.inputs and kit.url == "/runs/{run_id}/steps/{placed.position}/kit"
    }
}
