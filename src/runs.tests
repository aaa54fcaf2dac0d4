import tasks
import server/scenarios { kill, start }
import ./clients { run_json, sign_up, upload, with_server }
import ./samples { digest_of }

with scenarios

test "a recorded run outlasts a crash, and any member can read it and its files" {
  with_server(() => {
    (ann, bo) = (sign_up("ann"), sign_up("bo"))
    id = clients.record(ann, `fit: data=1,2 -> model=3 | seed=7 net={"b":1.0,"a":[]}`)
    kill()
    start([])
    run = bo.get("/runs/{id}")
    expect run.text_at("author") == "ann" and run.int_at("step_count") == 1
    expect run.json_at("steps.0.settings") == `{"seed":7,"net":{"a":[],"b":1.0}}`
    expect bo.get("/files/{run.text_at("steps.0.inputs.data")}").body == "1,2"
    expect bo.get("/files/{run.text_at("steps.0.outputs.model")}").body == "3"
    expect bo.get("/runs/unknown").status() == 404
  })
}

test "a run can't refer to a missing file, or to someone else's private upload" {
  with_server(() => {
    (ann, bo) = (sign_up("ann"), sign_up("bo"))
    missing = bo.post("/runs", run_json("fit: data=secret ->"))
    expect missing.status() == 409 and missing.text_at("error") == "missing_file"
    expect missing.text_at("field") == digest_of("secret")

    _ = upload(ann, "secret")
    expect bo.post("/runs", run_json("fit: data=secret ->")).body == missing.body
  })
}

test "a bad record is refused, with the field that's at fault" {
  with_server(() => {
    ann = sign_up("ann")
    unordered = ann.post("/runs", run_json("fit: data=1 ->; clean: -> data=1"))
    expect unordered.status() == 400 and unordered.text_at("error") == "read_too_soon"
    expect unordered.text_at("field") == "steps[1].outputs.data"

    for steps in [
      `[]`,
      `[{"name":""}]`,
      `[{"name":"a","inputs":{"x":"abc"}}]`,
      `[{"name":"a","settings":{"x":1,"x":2}}]`,
      `[{"name":"a","settings":{"x":{"y":1,"y":2}}}]`,
      `[{"name":"a","inputs":{"../x":"DIGEST"}}]`,
      `[{"name":"a","input":{"x":"DIGEST"}}]`,
    ] {
      body = (`{"title":"t","steps":` + steps + "\}").replace("DIGEST", digest_of("1"))
      expect ann.post("/runs", body).status() == 400
    }
  })
}

fn titled_run(title: Str, step_name: Str) -> Text {
  step = json.object().put("name", step_name).finish()
  json.object().put("title", title).raw_list("steps", [step]).finish()
}

test "the limits on a title and on a step's name count bytes" {
  with_server(() => {
    ann = sign_up("ann")
    (longest_title, longest_name) = ("é".repeat(500), "é".repeat(100))
    expect ann.post("/runs", titled_run(longest_title, longest_name)).status() == 201
    for (run, field) in [
      (titled_run("{longest_title}a", longest_name), "title"),
      (titled_run("", longest_name), "title"),
      (titled_run(longest_title, "{longest_name}a"), "steps[0].name"),
    ] {
      refusal = ann.post("/runs", run)
      expect refusal.status() == 400 and refusal.text_at("field") == field
    }
  })
}

test "a file stays until the last run that refers to it is deleted, whoever recorded that" {
  with_server(() => {
    (ann, bo) = (sign_up("ann"), sign_up("bo"))
    original = clients.record(ann, "fit: data=raw -> model=m")
    reproduction = bo.post("/runs", run_json("fit: data=raw ->")).text_at("id")
    (input, output) = ("/files/{digest_of("raw")}", "/files/{digest_of("m")}")
    for path in [input, output] {
      expect ann.delete(path).status() == 409 and bo.delete(path).status() == 403
    }

    expect bo.delete("/runs/{original}").status() == 403
    expect ann.delete("/runs/{original}").status() == 204
    expect bo.get(output).status() == 404 and ann.delete(output).status() == 204
    expect ann.delete(input).status() == 409 and bo.get(input).body == "raw"

    expect bo.delete("/runs/{reproduction}").status() == 204
    expect ann.delete(input).status() == 204
  })
}

test "when a file is deleted as a run is recorded, just one of them succeeds" {
  with_server(() => {
    ann = sign_up("ann")
    path = "/files/{upload(ann, "raw").text_at("sha256")}"
    statuses = simulate(only: [], () => tasks.map_index(2, i => {
      if i == 0 {
        ann.delete(path).status()
      } else {
        ann.post("/runs", run_json("a: x=raw ->")).status()
      }
    }))

    expect statuses == [204, 409] or statuses == [409, 201]
    expect ann.get(path).status() == if statuses[0] == 204 { 404 } else { 200 }
  })
}

test "a member's runs are limited in number and in size" {
  var state = State {}
  run = Run {
    author: "ann",
    author_name: "ann",
    title: "",
    recorded_at: Moment.epoch(),
    steps: Frozen.of([]),
    record_bytes: 1,
  }

  for i in 1..10_000 { state.runs.insert("{i}", run) }
  expect check_quota(state, "ann", (64 << 20) - 9_999) succeeds
  expect check_quota(state, "ann", (64 << 20) - 9_998) fails error.Error { status: 403, .. }
  state.runs.insert("last", run)
  expect check_quota(state, "ann", 1) fails error.Error { status: 403, .. }
  expect check_quota(state, "bo", 1) succeeds
}

test "a result is linked to the steps and inputs that made it" {
  with_server(() => {
    ann = sign_up("ann")
    id = clients.record(
      ann,
      "clean: raw=1 -> tidy=2; plot: raw=1 -> png=3; fit: tidy=2 -> out/fit=4",
    )
    found = ann.get("/runs/{id}/lineage?name=out/fit")
    expect found.int_at("steps.size") == 2
    expect found.text_at("steps.0.name") == "clean" and found.text_at("steps.1.name") == "fit"
    expect found.json_at("sources") == json.object().put("raw", digest_of("1")).finish()
    expect ann.get("/runs/{id}/lineage?name=unknown").status() == 404
  })
}

test "runs are found by their author, and by a file that they refer to" {
  with_server(() => {
    (ann, bo) = (sign_up("ann"), sign_up("bo"))
    ids = [
      clients.record(ann, "a: x=1 -> y=1"),
      clients.record(ann, "a: -> x=2"),
      clients.record(bo, "a: -> x=1"),
    ]
    for (query, expected) in [
      ("", "yyy"),
      ("mine=true", "yyn"),
      ("file={digest_of("1")}", "yny"),
      ("file={digest_of("1")}&mine=true", "ynn"),
      ("file={digest_of("3")}", "nnn"),
    ] {
      listed = ann.get("/runs?{query}")
      expect ids.map(id => if listed.contains(id) { "y" } else { "n" }).join("") == expected
      expect listed.int_at("runs.size") == expected.count("y")
    }

    next = ann.get("/runs?limit=2").text_at("next")
    expect ann.get("/runs?limit=2&from={next}").int_at("runs.size") == 1
  })
}
