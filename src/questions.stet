// What a member asks of a comparison, and the checks that its names are those of the two runs.
import error
import json { Json }
import ./descriptions { Description }
import ./steps { FileName, Files, Step }
import ./tolerance { Declared }

pub data Question is Json {
  original: Text,
  reproduction: Text,
  tolerance: Declared? = none,
  file_tolerances: Map<FileName, Declared?> = Map(),  // A null asks for an exact match.
  tables: Map<FileName, Description> = Map(),
  ignore_settings: List<Text> = [],
}

// The general tolerance leaves out supplied files, or it would excuse an edit to a script or to raw
// data, and a changed input would pass for rounding.
fn Question.tolerance_for(self, name: FileName, is_output: Bool) -> Declared? {
  if @file_tolerances.get(name) is some(declared) { return declared }
  if is_output { @tolerance } else { none }
}

// How to compare a file's contents, and under what tolerance.
pub type Method = as_text(Declared) | as_table(Description, Declared?)

// Returns none if the file has to match exactly.
pub fn Question.method_for(self, name: FileName, is_output: Bool) -> Method? {
  declared = @tolerance_for(name, is_output)
  if @tables.get(name) is some(description) { return :as_table(description, declared) }
  :as_text(try declared)
}

pub fn check_file_names(field: Str, names: [FileName], original: Files, reproduction: Files) {
  for name in names {
    if not original.has(name) and not reproduction.has(name) {
      fail error.with_field(
        error.bad_request("isn't a file of either run", code: "unknown_file"),
        "{field}.{name}",
      )
    }
  }
}

spec fn has_setting(run: [Step], name: Text) -> Bool {
  any step in run { step.settings.has(name) }
}

pub fn checked_settings(names: [Text], original: [Step], reproduction: [Step]) -> Set<Text> {
  claim succeeds == every name in names {
    has_setting(original, name) or has_setting(reproduction, name)
  }

  wanted = Set.of(names)
  (first, second) = (settings_among(wanted, original), settings_among(wanted, reproduction))
  for name in names {
    if not first.has(name) and not second.has(name) {
      fail error.with_field(
        error.bad_request("isn't a setting of either run", code: "unknown_setting"),
        "ignore_settings.{name}",
      )
    }
  }

  wanted
}

fn settings_among(wanted: Set<Text>, run: [Step]) -> Set<Text> {
  claim every name: Text {
    result.has(name) == (wanted.has(name) and has_setting(run, name))
  }

  var found = Set<Text>()
  for step in run {
    for name, _ in step.settings {
      if wanted.has(name) { found.add(name) }
    }
  }

  found
}
