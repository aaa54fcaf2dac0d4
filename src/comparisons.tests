import json
import tasks
import server/scenarios { anonymous }
import ./clients { ask, record, sign_up, with_server }
import ./model { Tolerances }
import ./samples { digest_of, FileNumber }

with scenarios

test "a report separates a changed input that made no difference from an unrepeatable step" {
  with_server(() => {
    (ann, bo) = (sign_up("ann"), sign_up("bo"))
    original =
      record(ann, "sort: raw=b,a -> tidy=a,b; fit: tidy=a,b -> model=1; score: model=1 -> end=0.9")
    rerun =
      record(bo, "sort: raw=a,b -> tidy=a,b; train: tidy=a,b -> model=2; score: model=2 -> end=0.7")
    report = ask(bo, original, rerun)
    expect report.text_at("outcome") == "diverged"
    expect report.json_at("earliest") == `["sort","fit"]`
    expect report.json_at("results") == `{"end":"different"}`

    expect report.text_at("steps.0.verdict") == "changed_inputs"
    expect report.json_at("steps.0.reaches_results") == "false"
    expect report.json_at("steps.0.outputs") == "[]"
    expect report.json_at("steps.0.inputs.0")
      == json.object()
        .put("name", "raw")
        .put("status", "different")
        .put("original", digest_of("b,a"))
        .put("reproduction", digest_of("a,b"))
        .finish()

    expect report.text_at("steps.1.verdict") == "unrepeatable"
    expect report.json_at("steps.1.reaches_results") == "true"
    expect report.json_at("steps.1.passes_to") == `["score"]`
    expect report.text_at("steps.1.reproduction.name") == "train"
    expect report.text_at("steps.2.verdict") == "inherited"
    expect report.json_at("steps.2.suspect") == "false"
  })
}

test "runs have diverged even when their results are identical" {
  with_server(() => {
    ann = sign_up("ann")
    original = record(ann, "a: -> x=1; b: x=1 -> end=1")
    report = ask(ann, original, record(ann, "a: -> x=2; b: x=2 -> end=1"))
    expect report.text_at("outcome") == "diverged"
    expect report.json_at("results") == `{"end":"identical"}`
    expect report.text_at("steps.0.outputs.0.status") == "different"
    expect report.text_at("steps.1.verdict") == "absorbed"
    expect ask(ann, original, original).text_at("outcome") == "identical"
  })
}

test "a file that the last step only reads isn't a result, and yet the runs have diverged" {
  with_server(() => {
    ann = sign_up("ann")
    original = record(ann, "fit: -> m=1; send: m=1 ->")
    report = ask(ann, original, record(ann, "fit: -> m=2; send: m=2 ->"))
    expect report.text_at("outcome") == "diverged" and report.json_at("earliest") == `["fit"]`
    expect report.json_at("results") == "\{\}"
    expect report.text_at("steps.0.verdict") == "unrepeatable"
    expect report.json_at("steps.0.passes_to") == `["send"]`
    expect report.text_at("steps.1.verdict") == "absorbed"
    for step in 0..2 {
      expect report.json_at("steps.{step}.reaches_results") == "false"
    }
  })
}

test "settings are compared as written, apart from the order of their keys" {
  with_server(() => {
    ann = sign_up("ann")
    original = record(ann, `a: -> | net={"x":1,"y":2} rate=1 old=null`)
    report = ask(ann, original, record(ann, `a: -> | rate=1.0 net={"y":2,"x":1}`))
    expect report.json_at("steps.0.settings")
      == `[{"name":"rate","original":1,"reproduction":1.0},{"name":"old","original":null}]`
  })
}

test "settings that are nearly the same still count as changed" {
  with_server(() => {
    ann = sign_up("ann")
    for (one, other) in [
      (`"a"`, `"A"`),
      ("[1,2]", "[2,1]"),
      ("1", `"1"`),
      ("9007199254740993", "9007199254740992"),
    ] {
      report = ask(ann, record(ann, "a: -> y=1 | n={one}"), record(ann, "a: -> y=2 | n={other}"))
      expect report.text_at("steps.0.verdict") == "changed_settings"
      expect report.body.contains("\"original\":{one},\"reproduction\":{other}")
    }
  })
}

test "a step without a partner is reported with all of its files" {
  with_server(() => {
    ann = sign_up("ann")
    report = ask(ann, record(ann, "a: raw=1 -> x=1"), record(ann, "b: -> y=1"))
    expect report.text_at("steps.0.verdict") == "missing"
      and report.text_at("steps.1.verdict") == "added"
    expect report.text_at("steps.0.inputs.0.status") == "only_in_original"
    expect report.text_at("steps.1.outputs.0.status") == "only_in_reproduction"
  })
}

test "a comparison needs a member and two retained runs" {
  with_server(() => {
    ann = sign_up("ann")
    id = record(ann, "a: ->")
    expect ask(anonymous(), id, id).status() == 401
    expect ask(ann, id, "unknown").status() == 404 and ask(ann, "unknown", id).status() == 404
  })
}

test "a comparison's request may take 1 MiB" {
  with_server(() => {
    ann = sign_up("ann")
    id = record(ann, "a: ->")
    question = json.object().put("original", id).put("reproduction", id).finish()
    expect ann.post("/compare", question.pad_end(1_048_576)).status() == 200
    refusal = ann.post("/compare", question.pad_end(1_048_577))
    expect refusal.status() == 413 and refusal.text_at("error") == "too_large"
  })
}

test "outputs within the tolerance are reported, but don't make a step unrepeatable" {
  with_server(() => {
    ann = sign_up("ann")
    original = record(ann, "fit: raw=1 -> loss=loss,1.0 time=time,50")
    rerun = record(ann, "fit: raw=1 -> loss=loss,1.1 time=time,60")
    expect ask(ann, original, rerun).text_at("steps.0.verdict") == "unrepeatable"

    tight = ask(ann, original, rerun, tolerance: `{"absolute":0.1}`)
    expect tight.text_at("steps.0.verdict") == "unrepeatable"
    expect tight.json_at("results") == `{"loss":"close","time":"different"}`
    expect tight.json_at("numeric_checks.loss") == `{"tolerance":{"absolute":0.1,"relative":0}}`
    expect tight.json_at("numeric_checks.time.first_mismatch")
      == `{"line":1,"reason":"number","original":"50","reproduction":"60"}`

    loose = ask(
      ann,
      original,
      rerun,
      tolerance: `{"absolute":0.1}`,
      file_tolerances: `{"time":{"relative":0.2}}`,
    )
    expect loose.text_at("outcome") == "within_tolerance" and loose.json_at("earliest") == "[]"
    expect loose.text_at("steps.0.outputs.1.status") == "close"

    exact =
      ask(ann, original, rerun, tolerance: `{"absolute":10}`, file_tolerances: `{"loss":null}`)
    expect exact.json_at("results") == `{"loss":"different","time":"close"}`
  })
}

test "a supplied file gets a tolerance only by name" {
  with_server(() => {
    ann = sign_up("ann")
    (original, rerun) = (record(ann, "a: raw=1.0 -> end=1"), record(ann, "a: raw=1.1 -> end=9"))
    general = ask(ann, original, rerun, tolerance: `{"absolute":0.5}`)
    expect general.text_at("steps.0.verdict") == "changed_inputs"
    named = ask(ann, original, rerun, file_tolerances: `{"raw":{"absolute":0.5}}`)
    expect named.text_at("steps.0.verdict") == "amplified"
  })
}

test "the general tolerance covers a file that a step wrote in just one of the runs" {
  with_server(() => {
    ann = sign_up("ann")
    written = record(ann, "make: -> x=1.0; fit: x=1.0 -> end=1")
    supplied = record(ann, "fit: x=1.1 -> end=1")
    for (original, rerun, at) in [(written, supplied, 1), (supplied, written, 0)] {
      report = ask(ann, original, rerun, tolerance: `{"absolute":0.5}`)
      expect report.text_at("steps.{at}.verdict") == "within_tolerance"
      expect report.text_at("steps.{at}.inputs.0.status") == "close"
    }
  })
}

type Allowance = Int where 0 <= it <= 3

test "the server's report is the model's, whatever is tolerated or ignored" (
  seed: u64,
  general: Allowance?,
  named: [(FileNumber, Allowance?); 2],
  ignores: [Bool; 3],
) {
  (original, reproduction) = samples.similar_runs(seed)
  var tolerances = Tolerances { general, by_name: Map() }
  for (file, allowed) in named {
    name = "f{file}"
    if (original + reproduction).any(step => step.inputs.has(name) or step.outputs.has(name)) {
      tolerances.by_name[name] = allowed
    }
  }

  var ignored = samples.some_settings(ignores)
  ignored.retain(name => (original + reproduction).any(step => step.settings.has(name)))

  by_name = tolerances.by_name.map((name, allowed) => "\"{name}\":{tolerance_json(allowed)}")
  with_server(() => {
    (ann, bo) = (sign_up("ann"), sign_up("bo"))
    for member in [ann, bo] {
      for contents in ["1", "2", "4"] { _ = clients.upload(member, contents) }
    }

    first = ann.post("/runs", clients.steps_json(original)).text_at("id")
    second = bo.post("/runs", clients.steps_json(reproduction)).text_at("id")
    report = ask(
      bo,
      first,
      second,
      tolerance: tolerance_json(general),
      file_tolerances: "\{{by_name.join(",")}\}",
      ignore_settings: json.encode(ignored.keys()),
    )
    expect json.sort_keys(report.body)
      == model.report_under(tolerances, ignored, original, reproduction, (first, second))
  })
}

fn tolerance_json(allowed: Int?) -> Text {
  json.object().put("absolute", allowed else return "null").finish()
}

test "a tolerance that makes no sense is refused" {
  with_server(() => {
    ann = sign_up("ann")
    id = record(ann, "a: -> x=1")
    for bad in [`{"absolute":-1}`, `{"relative":1e1000}`, `{"absolute":"1"}`, `{"percent":1}`] {
      expect ask(ann, id, id, tolerance: bad).status() == 400
    }

    for bad in [`{"x":{"relative":-1}}`, `{"y":{}}`] {
      expect ask(ann, id, id, file_tolerances: bad).status() == 400
    }
  })
}

test "whatever fails during a comparison, files that differ are never called close" {
  with_server(() => {
    ann = sign_up("ann")
    (original, rerun) = (record(ann, "a: -> x=1,5"), record(ann, "a: -> x=1,9"))
    report = simulate(() => ask(ann, original, rerun, tolerance: `{"absolute":1}`))
    if report.end is :status(200) { expect report.text_at("results.x") == "different" }
  })
}

test "a comparison that overlaps the deletion of its run gives the report or 404" {
  with_server(() => {
    ann = sign_up("ann")
    (original, rerun) = (record(ann, "a: -> x=1,5"), record(ann, "a: -> x=1,6"))
    replies = simulate(only: [], () => tasks.map_index(2, i => {
      if i == 0 {
        return ask(ann, original, rerun, tolerance: `{"absolute":1}`)
      }

      expect ann.delete("/runs/{rerun}").status() == 204
      ann.delete("/files/{digest_of("1,6")}")
    }))

    expect replies[1].status() == 204
    expect replies[0].status() == 404 or replies[0].text_at("results.x") == "close"
  })
}
