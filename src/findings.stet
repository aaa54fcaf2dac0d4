// What the two steps of one pair have in common, and what to call their differences.
import ./pairing { Pair }
import ./steps { Files, Step }

// A suspect step brings in a difference of its own. The others at most pass one on.
pub table Verdict             | is_suspect: Bool {
  identical                   | false
  within_tolerance            | false
  inherited                   | false  // It read a difference from upstream, and its outputs differ.
  absorbed                    | false  // It read a difference from upstream, but its outputs agree.
  changed_inputs              | true
  changed_settings            | true
  changed_inputs_and_settings | true
  unrepeatable                | true
  amplified                   | true  // Its inputs are only close, and its outputs aren't even that.
  missing                     | true
  added                       | true
}

// What has to be known of the whole comparison in order to judge a pair. Each set holds names.
pub data Context {
  close: Set<Text>,        // The file's two contents differ, but only within the tolerance.
  same_writer: Set<Text>,  // Both runs have the file as an output of the same pair.
  ignored: Set<Text>,      // The asker said to ignore the setting.
}

spec fn has_same_writer(pairs: [Pair], name: Text) -> Bool {
  any pair in pairs {
    pair is :both(first, second) and first.step.outputs.has(name) and second.step.outputs.has(name)
  }
}

pub spec fn Context.is_about(self, pairs: [Pair]) -> Bool {
  every name: Text { @same_writer.has(name) == has_same_writer(pairs, name) }
}

pub fn context_for(pairs: [Pair], take close: Set<Text>, take ignored: Set<Text>) -> Context {
  claim identical(result.close, close) and identical(result.ignored, ignored)
  claim result.is_about(pairs)

  var same_writer = Set<Text>()
  for pair in pairs {
    :both(first, second) = pair else continue
    for name, _ in first.step.outputs {
      if second.step.outputs.has(name) { same_writer.add(name) }
    }
  }

  Context { close, same_writer, ignored }
}

// Returns the names whose values differ, including those that only one side has.
pub fn changed_names<K: Key + Copy + Owned, V: Equal>(
  first: Map<K, V>,
  second: Map<K, V>,
) -> List<K> {
  first.keys().filter(name => first.get(name) != second.get(name))
    + second.keys().filter(name => not first.has(name))
}

// Whether both sides have the file, and it's one of `names`.
pub fn is_shared_among(names: Set<Text>, name: Str, first: Files, second: Files) -> Bool {
  first.has(name) and second.has(name) and names.has(name)
}

// Settings are `ignored` if some differ, and all of those are to be ignored.
type Settings = identical | ignored | changed

fn compare_settings(first: Map<Text, Text>, second: Map<Text, Text>, context: Context) -> Settings {
  claim (result is :identical) == (first == second)
  claim (result is :changed) == not match_apart_from(context.ignored, first, second)

  if first == second { return :identical }
  is_ignored = first.all((name, value) => context.ignored.has(name) or second.get(name) == value)
    and second.all((name, _) => context.ignored.has(name) or first.has(name))
  if is_ignored { :ignored } else { :changed }
}

type Outputs = identical | close | different

fn compare_outputs(first: Files, second: Files, context: Context) -> Outputs {
  claim (result is :identical) == (first == second)
  claim (result is :identical | :close) == agree(first, second, context.close)

  if first == second { return :identical }
  is_close =
    changed_names(first, second).all(name => is_shared_among(context.close, name, first, second))
  if is_close { :close } else { :different }
}

// An input is inherited if the same pair wrote it in both runs, so that its difference is that
// pair's doing. Any other was changed: it was supplied, moved to another writer, added or dropped.
type Inputs = identical | close | inherited | changed

fn compare_inputs(first: Files, second: Files, context: Context) -> Inputs {
  claim (result is :identical) == (first == second)
  claim (result is :identical | :close) == agree(first, second, context.close)
  claim (result is :changed) == not is_explained(first, second, context)

  if first == second { return :identical }
  apart = changed_names(first, second)
    .filter(name => not is_shared_among(context.close, name, first, second))
  if apart.is_empty() { return :close }
  is_inherited = apart.all(name => is_shared_among(context.same_writer, name, first, second))
  if is_inherited { :inherited } else { :changed }
}

// A step is unrepeatable only if its settings match exactly (rule 1 in NOTES.md). So an ignored
// setting still counts where nothing else could explain the outputs.
table decide(settings: Settings, inputs: Inputs, outputs: Outputs) -> Verdict {
  :changed   | :changed   | _          => :changed_inputs_and_settings
  :changed   | _          | _          => :changed_settings
  _          | :changed   | _          => :changed_inputs
  _          | :inherited | :different => :inherited
  _          | :inherited | _          => :absorbed
  _          | :close     | :different => :amplified
  :ignored   | :identical | :different => :changed_settings
  :identical | :identical | :different => :unrepeatable
  :identical | :identical | :identical => :identical
  _          | _          | _          => :within_tolerance
}

// Whether each setting that isn't ignored is on both sides, with the same value.
spec fn match_apart_from(
  ignored: Set<Text>,
  first: Map<Text, Text>,
  second: Map<Text, Text>,
) -> Bool {
  every name: Text { ignored.has(name) or first.get(name) == second.get(name) }
}

// Whether each file is on both sides, and either matches exactly or is close.
spec fn agree(first: Files, second: Files, close: Set<Text>) -> Bool {
  (every name, digest in first {
    second.has(name) and (second.get(name) == digest or close.has(name))
  }) and (every name, _ in second { first.has(name) })
}

// Whether each input is on both sides, and matches exactly, is close or comes from one writer.
spec fn is_explained(first: Files, second: Files, context: Context) -> Bool {
  (every name, digest in first {
    second.has(name)
      and (second.get(name) == digest or context.close.has(name) or context.same_writer.has(name))
  }) and (every name, _ in second { first.has(name) })
}

// What each verdict has to mean, as in README.md's table.
pub spec fn is_fair(verdict: Verdict, pair: Pair, context: Context) -> Bool {
  opaque
  :both(first, second) = pair
    else return if pair is :missing(_) { verdict is :missing } else { verdict is :added }
  (original, rerun) = (first.step, second.step)
  settings_agree = match_apart_from(context.ignored, original.settings, rerun.settings)
  same_inputs = original.inputs == rerun.inputs
  same_start = original.settings == rerun.settings and same_inputs
  inputs_agree = agree(original.inputs, rerun.inputs, context.close)
  inputs_changed = not is_explained(original.inputs, rerun.inputs, context)
  only_inherits = settings_agree and not inputs_agree and not inputs_changed
  outputs_agree = agree(original.outputs, rerun.outputs, context.close)
  is_identical = same_start and original.outputs == rerun.outputs
  is_close = settings_agree and inputs_agree and outputs_agree
  only_settings_explain = same_inputs and not same_start and not outputs_agree

  (verdict is :unrepeatable) == (same_start and not outputs_agree)
    and (verdict is :identical) == is_identical
    and (verdict is :within_tolerance) == (is_close and not is_identical)
    and (verdict is :amplified)
      == (settings_agree and inputs_agree and not same_inputs and not outputs_agree)
    and (verdict is :inherited) == (only_inherits and not outputs_agree)
    and (verdict is :absorbed) == (only_inherits and outputs_agree)
    and (verdict is :changed_inputs) == (inputs_changed and settings_agree)
    and (verdict is :changed_settings)
      == ((not inputs_changed and not settings_agree) or only_settings_explain)
    and (verdict is :changed_inputs_and_settings) == (inputs_changed and not settings_agree)
}

pub fn judge(pair: Pair, context: Context) -> Verdict {
  claim is_fair(result, pair, context)

  // Nobody is told to look elsewhere when this step was run in another way, or did something else
  // with the same inputs.
  claim if not result.is_suspect {
    pair is :both(first, second)
      and match_apart_from(context.ignored, first.step.settings, second.step.settings)
      and is_explained(first.step.inputs, second.step.inputs, context)
      and (first.step.inputs != second.step.inputs
        or agree(first.step.outputs, second.step.outputs, context.close))
  }

  // Nor is a step blamed for what it was handed, or for ignored settings alone.
  claim if result.is_suspect
      and pair is :both(first, second)
      and match_apart_from(context.ignored, first.step.settings, second.step.settings)
      and is_explained(first.step.inputs, second.step.inputs, context) {
    agree(first.step.inputs, second.step.inputs, context.close)
      and not agree(first.step.outputs, second.step.outputs, context.close)
  }

  match pair {
    :missing(_) => :missing
    :added(_) => :added
    :both(first, second) => decide(
      compare_settings(first.step.settings, second.step.settings, context),
      compare_inputs(first.step.inputs, second.step.inputs, context),
      compare_outputs(first.step.outputs, second.step.outputs, context),
    )
  }
}
