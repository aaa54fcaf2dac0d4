// Tests that cover every route, or the server as a whole.
import tasks
import server/access_test { Customer }
import server/request_search
import server/scenarios { Reply, TestClient, anonymous, as_user, fill_in_path, served_routes }
import server/two_worlds
import ./clients { ask, record, run_json, sign_up, upload, with_server }
import ./samples { digest_of }

with scenarios

fn upload_and_record(client: TestClient) -> Reply {
  _ = upload(client, "raw")
  client.with_header("idempotency-key", "once").post("/runs", run_json("fit: data=raw ->"))
}

test "whatever fails, an acknowledged run is kept with its file, and a retry doesn't repeat it" {
  with_server(() => {
    ann = sign_up("ann")
    reply = simulate(() => upload_and_record(ann))
    if reply.end is :status(201) {
      expect ann.get("/runs/{reply.text_at("id")}").status() == 200
    }

    if ann.get("/runs").int_at("runs.size") > 0 {
      expect ann.get("/files/{digest_of("raw")}").body == "raw"
    }

    expect upload_and_record(ann).status() == 201
    expect ann.get("/runs").int_at("runs.size") == 1 and ann.get("/files").int_at("files.size") == 1
  })
}

test "whatever fails while a run and its file are deleted, the run never outlasts the file" {
  with_server(() => {
    ann = sign_up("ann")
    paths = ["/runs/{record(ann, "fit: data=raw ->")}", "/files/{digest_of("raw")}"]
    _ = simulate(() => tasks.map_index(2, i => ann.delete(paths[i])))
    if ann.get(paths[0]).status() == 200 { expect ann.get(paths[1]).body == "raw" }
  })
}

// Takes one member through every route.
fn set_up_member(name: Str) -> Customer {
  member = sign_up(name)
  original = record(member, "fit: data={name} -> model={name},1")
  rerun = record(member, "fit: data={name} -> model={name},2")
  _ = member.get("/runs/{original}/lineage?name=model")
  _ = member.get("/runs/{original}/steps/0/kit")
  _ = ask(member, original, rerun, tolerance: `{"absolute":1}`)
  _ = upload(member, "{name} keeps this private")
  _ = member.delete("/runs/{record(member, "draft: -> notes={name},draft")}")
  _ = member.delete("/files/{digest_of("{name},draft")}")
  Customer { people: [member] }
}

test "no sequence of requests breaks a rule or gets a 500" (seed: request_search.Seed) {
  request_search.run(with_server, seed, set_up_member)
}

test "nobody else can tell that Ann has an upload which no run refers to" {
  set_time_limit(5m)
  two_worlds.run(with_server, worlds => {
    (ann, bo) = (sign_up("ann"), set_up_member("bo").people[0])
    _ = worlds.secretly(owner: ann, outsiders: [bo, anonymous()], () => upload(ann, "unpublished"))
  })
}

// The generated requests of two_worlds can't guess a file's bytes, or build a record around it.
test "nor can someone who has guessed its contents, even if a run referred to it once" {
  set_time_limit(5m)
  two_worlds.run(with_server, worlds => {
    (ann, bo) = (sign_up("ann"), sign_up("bo"))
    path = "/files/{digest_of("withdrawn")}"
    _ = ann.delete("/runs/{record(ann, "a: x=withdrawn ->")}")
    _ = worlds.secretly(owner: ann, outsiders: [bo], () => ann.delete(path))

    expect bo.get(path).status() == 404 and bo.delete(path).status() == 404
    expect bo.post("/runs", run_json("a: x=withdrawn -> y=unknown")).status() == 409
    expect upload(bo, "withdrawn").status() == 201 and bo.delete(path).status() == 204
  })
}

test "every route but three turns away a stranger, and a member who has logged out" {
  with_server(() => {
    ann = sign_up("ann")
    values = [record(ann, "a: x=raw ->"), digest_of("raw"), copy "0"]
    expect ann.post("/logout", "").status() == 204
    private = served_routes().filter(route => not ["/join", "/login", "/healthz"].has(route.1))
    expect private.size >= 12
    for (method, pattern) in private {
      for path in fill_in_path(pattern, values) {
        for client in [anonymous(), ann] { expect client.call(method, path, "").status() == 401 }
      }
    }

    again =
      as_user("ann").with_login(anonymous().post("/login", "name=ann&password=ann+password", :form))
    expect again.get("/files").int_at("files.size") == 1
    expect anonymous().post("/login", "name=ann&password=bo+password", :form).status() == 401
  })
}
