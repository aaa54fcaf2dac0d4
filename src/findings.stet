// What the two steps of one pair have in common, and what to call their differences.
import ./pairing { Pair }
import ./steps { Files, Step }

// A suspect step brings in a difference of its own. The others at most pass one on.
pub table Verdict             | is_suspect: Bool {
  identical                   | false
  within_tolerance            | false
  inherited                   | false  // It read a difference from upstream, and its outputs differ.
  absorbed                    | false  // It read a difference from upstream, but its outputs agree.
  changed_inputs              | true
  changed_settings            | true
  changed_inputs_and_settings | true
  unrepeatable                | true
  amplified                   | true  // Its inputs are only close, and its outputs aren't even that.
  missing                     | true
  added                       | true
}

// What has to be known of both whole runs in order to judge a pair. Both sets hold files' names.
pub data Context {
  close: Set<Text>,        // The two contents differ, but only within the tolerance.
  same_writer: Set<Text>,  // Both runs have it as an output of the same pair.
}

pub fn context_for(pairs: [Pair], take close: Set<Text>) -> Context {
  claim identical(result.close, close)

  var same_writer = Set<Text>()
  for pair in pairs {
    :both(first, second) = pair else continue
    for name, _ in first.step.outputs {
      if second.step.outputs.has(name) { same_writer.add(name) }
    }
  }

  Context { close, same_writer }
}

// Returns the names whose values differ, including those that only one side has.
pub fn changed_names<K: Key + Copy + Owned, V: Equal>(
  first: Map<K, V>,
  second: Map<K, V>,
) -> List<K> {
  first.keys().filter(name => first.get(name) != second.get(name))
    + second.keys().filter(name => not first.has(name))
}

// Whether both sides have the file, and it's one of `names`.
pub fn is_shared_among(names: Set<Text>, name: Str, first: Files, second: Files) -> Bool {
  first.has(name) and second.has(name) and names.has(name)
}

type Outputs = identical | close | different

fn compare_outputs(first: Files, second: Files, context: Context) -> Outputs {
  claim (result is :identical) == (first == second)
  claim (result is :identical | :close) == agree(first, second, context.close)

  if first == second { return :identical }
  is_close =
    changed_names(first, second).all(name => is_shared_among(context.close, name, first, second))
  if is_close { :close } else { :different }
}

// An input is inherited if the same pair wrote it in both runs, so that its difference is that
// pair's doing. Any other was changed: it was supplied, moved to another writer, added or dropped.
type Inputs = identical | close | inherited | changed

fn compare_inputs(first: Files, second: Files, context: Context) -> Inputs {
  claim (result is :identical) == (first == second)
  claim (result is :identical | :close) == agree(first, second, context.close)

  if first == second { return :identical }
  apart = changed_names(first, second)
    .filter(name => not is_shared_among(context.close, name, first, second))
  if apart.is_empty() { return :close }
  is_inherited = apart.all(name => is_shared_among(context.same_writer, name, first, second))
  if is_inherited { :inherited } else { :changed }
}

table decide(same_settings: Bool, inputs: Inputs, outputs: Outputs) -> Verdict {
  false | :changed   | _          => :changed_inputs_and_settings
  false | _          | _          => :changed_settings
  true  | :changed   | _          => :changed_inputs
  true  | :inherited | :different => :inherited
  true  | :inherited | _          => :absorbed
  true  | :close     | :different => :amplified
  true  | :identical | :different => :unrepeatable
  true  | :identical | :identical => :identical
  true  | _          | _          => :within_tolerance
}

// Whether each file is on both sides, and either matches exactly or is close.
spec fn agree(first: Files, second: Files, close: Set<Text>) -> Bool {
  (every name, digest in first {
    second.has(name) and (second.get(name) == digest or close.has(name))
  }) and (every name, _ in second { first.has(name) })
}

// What the verdicts that matter most have to mean. One blames a step, and two clear it.
pub spec fn is_fair(verdict: Verdict, pair: Pair, close: Set<Text>) -> Bool {
  :both(first, second) = pair else return verdict is :missing | :added
  (original, rerun) = (first.step, second.step)
  same_settings = original.settings == rerun.settings
  same_start = same_settings and original.inputs == rerun.inputs
  outputs_agree = agree(original.outputs, rerun.outputs, close)
  is_identical = same_start and original.outputs == rerun.outputs
  is_close = same_settings and agree(original.inputs, rerun.inputs, close) and outputs_agree

  (verdict is :unrepeatable) == (same_start and not outputs_agree)
    and (verdict is :identical) == is_identical
    and (verdict is :within_tolerance) == (is_close and not is_identical)
}

pub fn judge(pair: Pair, context: Context) -> Verdict {
  claim is_fair(result, pair, context.close)

  match pair {
    :missing(_) => :missing
    :added(_) => :added
    :both(first, second) => decide(
      first.step.settings == second.step.settings,
      compare_inputs(first.step.inputs, second.step.inputs, context),
      compare_outputs(first.step.outputs, second.step.outputs, context),
    )
  }
}
