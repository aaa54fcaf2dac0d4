// A slow, plain reading of what README.md says a comparison finds. It shares types with the code,
// but mustn't call it, or one slip would change both.
import json
import ./findings { Verdict }
import ./samples { digest_of }
import ./steps { Files, Step }

pub data Runs {
  original: List<Step>,
  reproduction: List<Step>,
  close: Set<Text>,            // The files that are within their tolerance.
  ignored: Set<Text> = Set(),  // The settings to ignore.
}

// The positions of a step in each run.
pub data Partners { original: Int?, reproduction: Int? }

pub data Row {
  partners: Partners,
  verdict: Verdict,
  passes_to: List<Int>,
  reaches_results: Bool,
  is_earliest: Bool,
}

fn Runs.partner_of(self, step: Step) -> Int? {
  @reproduction.find_where(other => other.name == step.name)
    else @reproduction.find_where(other => {
      not @original.any(it => it.name == other.name)
        and not step.outputs.is_empty()
        and step.outputs.keys().sorted() == other.outputs.keys().sorted()
    })
}

fn Runs.pairs(self) -> List<Partners> {
  var found = List<Partners>()
  for i, step in @original {
    found.push(Partners { original: i, reproduction: @partner_of(step) })
  }

  for i in 0..@reproduction.size {
    if not found.any(it => it.reproduction == i) {
      found.push(Partners { original: none, reproduction: i })
    }
  }

  found
}

fn Runs.sides(self, partners: Partners) -> List<Step> {
  var found = List<Step>()
  if partners.original is some(i) { found.push(@original[i]) }
  if partners.reproduction is some(i) { found.push(@reproduction[i]) }
  found
}

// Returns the names of the files that neither match nor are close.
fn Runs.far_apart(self, first: Files, second: Files) -> List<Text> {
  var found = List<Text>()
  for name in first.keys() + second.keys() {
    is_close = first.has(name) and second.has(name) and @close.has(name)
    if first.get(name) != second.get(name) and not is_close { found.push(name) }
  }

  found
}

fn Runs.has_same_writer(self, name: Str) -> Bool {
  @pairs().any(partners => @sides(partners).count(step => step.outputs.has(name)) == 2)
}

fn Runs.without_ignored(self, take step: Step) -> Step {
  for name in @ignored { step.settings.swap_remove(name) }
  step
}

fn Runs.verdict(self, partners: Partners) -> Verdict {
  first = @original[partners.original else return :added]
  second = @reproduction[partners.reproduction else return :missing]
  verdict = @plain_verdict(@without_ignored(first), @without_ignored(second))
  if first.settings == second.settings { return verdict }
  match verdict {
    :identical => :within_tolerance
    :unrepeatable => :changed_settings
    else => verdict
  }
}

fn Runs.plain_verdict(self, first: Step, second: Step) -> Verdict {
  far_inputs = @far_apart(first.inputs, second.inputs)
  outputs_differ = not @far_apart(first.outputs, second.outputs).is_empty()
  was_given_others = far_inputs.any(name => {
    not first.inputs.has(name) or not second.inputs.has(name) or not @has_same_writer(name)
  })

  if first.settings != second.settings {
    return if was_given_others { :changed_inputs_and_settings } else { :changed_settings }
  }

  if was_given_others { return :changed_inputs }
  if not far_inputs.is_empty() {
    return if outputs_differ { :inherited } else { :absorbed }
  }

  if outputs_differ {
    return if first.inputs == second.inputs { :unrepeatable } else { :amplified }
  }

  is_identical = first.inputs == second.inputs and first.outputs == second.outputs
  if is_identical { :identical } else { :within_tolerance }
}

pub fn is_suspect(verdict: Verdict) -> Bool {
  verdict is not (:identical | :within_tolerance | :inherited | :absorbed)
}

fn content_in(run: [Step], name: Str) -> Text? {
  for step in run {
    if (step.inputs.get(name) else step.outputs.get(name)) is some(digest) { return digest }
  }

  none
}

fn is_final(run: [Step], name: Str) -> Bool {
  run.any(step => step.outputs.has(name)) and not run.any(step => step.inputs.has(name))
}

fn Runs.outputs(self, partners: Partners) -> List<steps.FileName> {
  @sides(partners).flat_map(step => step.outputs.keys())
}

fn Runs.passes(self, from: Partners, to: Partners) -> Bool {
  @outputs(from).any(name => {
    content_in(@original, name) != content_in(@reproduction, name)
      and @sides(to).any(step => step.inputs.has(name))
  })
}

fn Runs.status(self, name: Str, first: Text?, second: Text?) -> Text {
  if first is none { return "only_in_reproduction" }
  if second is none { return "only_in_original" }
  if first == second { "identical" } else if @close.has(name) { "close" } else { "different" }
}

// Returns none unless the file is a result.
fn Runs.result_status(self, name: Str) -> Text? {
  if not is_final(@original, name) and not is_final(@reproduction, name) { return none }
  @status(name, content_in(@original, name), content_in(@reproduction, name))
}

fn Runs.spoils_result(self, partners: Partners) -> Bool {
  @outputs(partners).any(
    name => @result_status(name) is some(status) and status != "identical" and status != "close"
  )
}

pub fn Runs.rows(self) -> List<Row> {
  pairs = @pairs()
  all = List.filled_by(pairs.size, i => i)
  verdicts = pairs.map(partners => @verdict(partners))
  passes_to = all.map(from => all.filter(to => to != from and @passes(pairs[from], pairs[to])))
  var reaches = all.map(from => all.map(to => from == to or passes_to[from].has(to)))
  for via in all {
    for from in all {
      for to in all {
        if reaches[from][via] and reaches[via][to] { reaches[from][to] = true }
      }
    }
  }

  rows = all.map(i => Row {
    partners: pairs[i],
    verdict: verdicts[i],
    passes_to: passes_to[i],
    reaches_results: all.any(j => reaches[i][j] and @spoils_result(pairs[j])),
    is_earliest: is_suspect(verdicts[i])
      and not all.any(j => is_suspect(verdicts[j]) and reaches[j][i] and not reaches[i][j]),
  })

  // The rules themselves mustn't leave anyone with a departure that no earliest step accounts for.
  for i, row in rows {
    if row.verdict is :unrepeatable { expect row.is_earliest }
    if @spoils_result(pairs[i]) or row.verdict is not (:identical | :within_tolerance) {
      expect all.any(j => rows[j].is_earliest and reaches[j][i])
    }
  }

  rows
}

// Returns the whole reply to a comparison, with its keys sorted.
pub fn Runs.report(self, ids: (Str, Str), numeric_checks: Str) -> Text? {
  rows = @rows()
  names = rows.map(row => copy @sides(row.partners)[0].name)
  var results = Map<Text, Text>(), earliest = List<Text>()
  for i, row in rows {
    if row.is_earliest { earliest.push(names[i]) }
    for name in @outputs(row.partners) {
      if @result_status(name) is some(status) { results[name] = status }
    }
  }

  outcome = if rows.any(row => row.verdict is not (:identical | :within_tolerance)) {
    "diverged"
  } else if rows.any(row => row.verdict is :within_tolerance) {
    "within_tolerance"
  } else {
    "identical"
  }

  json.sort_keys(
    json.object()
      .put("outcome", outcome)
      .put("earliest", earliest)
      .put("results", results)
      .raw_list("steps", rows.map(row => @step_json(row, names, ids)))
      .raw("numeric_checks", numeric_checks)
      .raw("table_checks", "\{\}")
      .finish()
  )
}

fn Runs.step_json(self, row: Row, names: [Text], ids: (Str, Str)) -> Text {
  nothing = Step { name: "nothing", settings: Map(), inputs: Files(), outputs: Files() }
  first = row.partners.original.map(i => @original[i]) else nothing
  second = row.partners.reproduction.map(i => @reproduction[i]) else nothing
  var out = json.object()
    .put("name", @sides(row.partners)[0].name)
    .put("verdict", row.verdict.name)
    .put("suspect", is_suspect(row.verdict))
    .put("passes_to", row.passes_to.map(next => names[next]))
    .put("reaches_results", row.reaches_results)
    .raw_list("settings", @settings_json(first.settings, second.settings))
    .raw_list("inputs", @files_json(first.inputs, second.inputs))
    .raw_list("outputs", @files_json(first.outputs, second.outputs))
  if row.partners.original is some(i) {
    out = out.raw("original", side_json(ids.0, i, first, row.verdict))
  }

  if row.partners.reproduction is some(i) {
    out = out.raw("reproduction", side_json(ids.1, i, second, row.verdict))
  }

  out.finish()
}

fn Runs.settings_json(self, first: Map<Text, Text>, second: Map<Text, Text>) -> List<Text> {
  Set.of(first.keys() + second.keys()).filter_map(name => {
    if first.get(name) == second.get(name) { return none }
    var out = json.object().put("name", name)
    if first.get(name) is some(value) { out = out.raw("original", value) }
    if second.get(name) is some(value) { out = out.raw("reproduction", value) }
    if @ignored.has(name) { out = out.put("ignored", true) }
    out.finish()
  })
}

fn Runs.files_json(self, first: Files, second: Files) -> List<Text> {
  Set.of(first.keys() + second.keys()).filter_map(name => {
    if first.get(name) == second.get(name) { return none }
    var out = json.object()
      .put("name", name)
      .put("status", @status(name, first.get(name), second.get(name)))
    if first.get(name) is some(digest) { out = out.put("original", digest) }
    if second.get(name) is some(digest) { out = out.put("reproduction", digest) }
    out.finish()
  })
}

fn side_json(run_id: Str, position: Int, step: Step, verdict: Verdict) -> Text {
  side = json.object().put("name", step.name).put("position", position)
  if not is_suspect(verdict) { return side.finish() }
  kit = json.object().put("url", "/runs/{run_id}/steps/{position}/kit").put("files", step.inputs)
  side.object("kit", kit).finish()
}

// Absolute tolerances, where none asks for an exact match.
pub data Tolerances { general: Int?, by_name: Map<Text, Int?> }

fn number_in(run: [Step], name: Str) -> Int? {
  [1, 2, 4].first_where(number => content_in(run, name) == digest_of("{number}"))
}

// Like `Runs.report`, but it applies the tolerances itself. Every file has to hold 1, 2 or 4.
pub fn report_under(
  tolerances: Tolerances,
  ignored: Set<Text>,
  original: [Step],
  reproduction: [Step],
  ids: (Str, Str),
) -> Text? {
  var close = Set<Text>(), checks = json.object()
  for name in Set.of(original.flat_map(step => step.inputs.keys() + step.outputs.keys())) {
    first = number_in(original, name) else panic("the original has this file")
    second = number_in(reproduction, name) else continue
    was_written = (original + reproduction).any(step => step.outputs.has(name))
    general = if was_written { tolerances.general } else { none }
    allowed = (if tolerances.by_name.get(name) is some(own) { own } else { general }) else continue
    if first == second { continue }

    var check =
      json.object().object("tolerance", json.object().put("absolute", allowed).put("relative", 0))
    if (first - second).abs() <= allowed {
      close.add(name)
    } else {
      mismatch = json.object()
        .put("line", 1)
        .put("reason", "number")
        .put("original", "{first}")
        .put("reproduction", "{second}")
      check = check.object("first_mismatch", mismatch)
    }

    checks = checks.object(name, check)
  }

  Runs { original, reproduction, close, ignored }.report(ids, checks.finish())
}
