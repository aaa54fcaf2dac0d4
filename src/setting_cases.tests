// Members compare runs while ignoring some of their settings.
import json
import server/scenarios { Reply, TestClient }
import ./clients { RunPair, record, sign_up, with_server }

with scenarios

// Each `@` in the steps stands for a host, which is "a" in the original and "b" in the
// reproduction.
fn on_two_hosts(member: TestClient, original: Str, reproduction: Str) -> RunPair {
  RunPair {
    member,
    original: record(member, original.replace("@", `host="a"`)),
    reproduction: record(member, reproduction.replace("@", `host="b"`)),
  }
}

fn verdicts(report: Reply) -> Text {
  List.filled_by(report.int_at("steps.size"), i => report.text_at("steps.{i}.verdict")).join(" ")
}

const host = `["host"]`
const ignored_host = `{"name":"host","original":"a","reproduction":"b","ignored":true}`
const one_step = "run: raw=1 -> out=1 | @"

test "a step that differs only in an ignored setting is within tolerance, and still lists it" {
  with_server(() => {
    runs = on_two_hosts(sign_up("ann"), one_step, one_step)
    plain = runs.ask()
    expect verdicts(plain) == "changed_settings"
    expect plain.json_at("steps.0.settings")
      == `[{"name":"host","original":"a","reproduction":"b"}]`

    report = runs.ask(ignore_settings: host)
    expect verdicts(report) == "within_tolerance"
    expect report.text_at("outcome") == "within_tolerance" and report.json_at("earliest") == "[]"
    expect report.json_at("steps.0.suspect") == "false" and not report.contains(`"kit"`)
    expect report.json_at("steps.0.settings") == "[{ignored_host}]"
    expect runs.ask(ignore_settings: `["host","host"]`).body == report.body
    expect runs.ask(ignore_settings: "[]").body == plain.body and runs.ask().body == plain.body

    itself = RunPair { ..runs, reproduction: runs.original }.ask(ignore_settings: host)
    expect verdicts(itself) == "identical" and itself.json_at("steps.0.settings") == "[]"
  })
}

fn pipeline(seed: Int, model: Int, figure: Int) -> Text {
  "clean: raw=1 -> tidy=1 | @; fit: tidy=1 -> model={model} | @ seed={seed};"
    + "plot: model={model} -> figure={figure} | @"
}

test "ignoring the host leaves the step with another seed as the only suspect" {
  with_server(() => {
    ann = sign_up("ann")
    runs = on_two_hosts(ann, pipeline(7, 1, 1), pipeline(8, 2, 2))
    report = runs.ask(ignore_settings: host)
    expect verdicts(report) == "within_tolerance changed_settings inherited"
    expect report.json_at("earliest") == `["fit"]`
    expect report.json_at("steps.1.settings")
      == "[{ignored_host}," + `{"name":"seed","original":7,"reproduction":8}]`

    expect verdicts(runs.ask()) == "changed_settings changed_settings changed_settings"
    expect runs.ask().json_at("earliest") == `["clean","fit"]`

    same_figure = on_two_hosts(ann, pipeline(7, 1, 1), pipeline(8, 2, 1))
    expect verdicts(same_figure.ask(ignore_settings: host))
      == "within_tolerance changed_settings absorbed"
  })
}

test "the stored runs and their kits keep an ignored setting" {
  with_server(() => {
    ann = sign_up("ann")
    runs = on_two_hosts(ann, pipeline(7, 1, 1), pipeline(8, 2, 2))
    paths = ["/runs/{runs.original}", "/runs/{runs.reproduction}"]
    before = paths.map(path => ann.get(path).body)
    report = runs.ask(ignore_settings: host)
    expect paths.map(path => ann.get(path).body) == before
    for (side, settings) in [
      ("original", `"settings":{"host":"a","seed":7}`),
      ("reproduction", `"settings":{"host":"b","seed":8}`),
    ] {
      expect ann.get(report.text_at("steps.1.{side}.kit.url")).bytes().contains(settings)
    }
  })
}

test "a changed input is all that's left when the host is ignored" {
  with_server(() => {
    runs = on_two_hosts(sign_up("ann"), one_step, "run: raw=2 -> out=2 | @")
    expect verdicts(runs.ask(ignore_settings: host)) == "changed_inputs"
    expect verdicts(runs.ask()) == "changed_inputs_and_settings"
  })
}

test "a step that wrote something else on another host is a suspect, but isn't unrepeatable" {
  with_server(() => {
    report =
      on_two_hosts(sign_up("ann"), one_step, "run: raw=1 -> out=2 | @").ask(ignore_settings: host)
    expect verdicts(report) == "changed_settings" and report.json_at("earliest") == `["run"]`
    expect report.json_at("steps.0.settings") == "[{ignored_host}]"
    expect report.body.count(`"kit"`) == 2
  })
}

test "a setting that only one step of a pair has can be ignored" {
  with_server(() => {
    runs = on_two_hosts(sign_up("ann"), "run: -> out=0.500 | @", "run: -> out=0.501 | @ threads=8")
    tolerance = `{"absolute":0.01}`
    report = runs.ask(tolerance, ignore_settings: `["host","threads"]`)
    expect verdicts(report) == "within_tolerance"
    expect report.json_at("steps.0.settings")
      == "[{ignored_host}," + `{"name":"threads","reproduction":8,"ignored":true}]`
    expect verdicts(runs.ask(tolerance, ignore_settings: host)) == "changed_settings"
  })
}

test "a name has to be exactly that of a top-level setting" {
  with_server(() => {
    runs = on_two_hosts(sign_up("ann"), `run: -> | env={"host":"a"}`, `run: -> | env={"host":"b"}`)
    expect verdicts(runs.ask(ignore_settings: `["env"]`)) == "within_tolerance"
    for name in ["host", "env.host", "Env", "env ", ""] {
      for names in [json.encode([name]), json.encode(["env", name, "other"])] {
        reply = runs.ask(ignore_settings: names)
        expect reply.status() == 400 and reply.text_at("error") == "unknown_setting"
        expect reply.text_at("message") == "ignore_settings.{name}: isn't a setting of either run"
      }
    }
  })
}

test "anything but a list of strings is refused" {
  with_server(() => {
    step = "run: -> | env=1 1=1 null=1"
    runs = on_two_hosts(sign_up("ann"), step, step)
    for names in [`"env"`, "[1]", "null", "[null]", `["env",1]`, `[["env"]]`, `{"env":true}`] {
      expect runs.ask(ignore_settings: names).status() == 400
    }
  })
}

test "a step without a partner stays a suspect, though its only setting is ignored" {
  with_server(() => {
    runs = on_two_hosts(sign_up("ann"), "{one_step}; archive: -> | queue=1", one_step)
    report = runs.ask(ignore_settings: `["host","queue"]`)
    expect verdicts(report) == "within_tolerance missing"
    expect report.json_at("steps.1.settings") == `[{"name":"queue","original":1,"ignored":true}]`
    expect report.text_at("outcome") == "diverged" and report.json_at("earliest") == `["archive"]`
  })
}
