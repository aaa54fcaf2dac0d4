// What the tests of the whole server share.
import json
import server/scenarios { Reply, TestClient, anonymous, as_user, main_host }
import ./main
import ./samples
import ./steps { Step }

pub fn with_server(scene: fn()) { scenarios.run(main.main, scene) }

pub fn sign_up(name: Str) -> TestClient {
  as_user(name).with_login(anonymous().post("/join", "name={name}&password={name}+password", :form))
}

pub fn upload(client: TestClient, contents: Str) -> Reply {
  client.call_with_bytes("POST", "/files", contents)
}

// Returns the JSON for steps that are written as `samples.run` reads them.
pub fn run_json(steps: Str) -> Text { steps_json(samples.run(steps)) }

pub fn steps_json(steps: [Step]) -> Text {
  records = steps.map(step => {
    settings = step.settings.map((name, value) => "{json.quote(name)}:{value}").join(",")
    "\{\"name\":{json.quote(step.name)},\"settings\":\{{settings}\},"
      + "\"inputs\":{json.encode(step.inputs)},\"outputs\":{json.encode(step.outputs)}\}"
  })

  "\{\"title\":\"a run\",\"steps\":[{records.join(",")}]\}"
}

// Uploads the steps' files, records the run, and returns its id.
pub fn record(client: TestClient, steps: Str) -> Text {
  for line in steps.split(';') {
    for word in line.cut('|').0.words() {
      if word.cut('=').1 is some(contents) { _ = upload(client, contents) }
    }
  }

  reply = client.post("/runs", run_json(steps))
  expect reply.status() == 201
  reply.text_at("id")
}

// Records a run whose files are all written as `name=*`, and have these contents.
pub fn record_with(client: TestClient, steps: Str, contents: Str) -> Text {
  digest = upload(client, contents).text_at("sha256")
  reply = client.post("/runs", run_json(steps).replace(samples.digest_of("*"), digest))
  expect reply.status() == 201
  reply.text_at("id")
}

// Returns the paths of the files on the server's disk that have these contents.
pub fn paths_on_disk(contents: Str) -> List<Text> {
  main_host()
    .edit_disk(disk => disk.files.keys().filter(name => disk.files[name] == contents.bytes))
}

pub fn path_on_disk(contents: Str) -> Text {
  paths = paths_on_disk(contents)
  expect paths.size == 1
  paths[0]
}

// Asks for a comparison. Each option is the JSON for the request's field of that name.
pub fn ask(
  client: TestClient,
  original: Str,
  reproduction: Str,
  tolerance: Str? = none,
  file_tolerances: Str? = none,
  tables: Str? = none,
  ignore_settings: Str? = none,
) -> Reply {
  var question = json.object().put("original", original).put("reproduction", reproduction)
  for (field, option) in [
    ("tolerance", tolerance),
    ("file_tolerances", file_tolerances),
    ("tables", tables),
    ("ignore_settings", ignore_settings),
  ] {
    if option is some(value) { question = question.raw(field, value) }
  }

  client.post("/compare", question.finish())
}

// The ids of two recorded runs, and the member who compares them.
pub data RunPair { member: TestClient, original: Text, reproduction: Text }

// Records two runs of one step, which differ only in what it wrote to the file `t`.
pub fn runs_writing(member: TestClient, original: Str, reproduction: Str) -> RunPair {
  RunPair {
    member,
    original: record_with(member, "a: -> t=*", original),
    reproduction: record_with(member, "a: -> t=*", reproduction),
  }
}

pub fn RunPair.ask(
  self,
  tolerance: Str? = none,
  tables: Str? = none,
  ignore_settings: Str? = none,
) -> Reply {
  ask(@member, @original, @reproduction, tolerance, none, tables, ignore_settings)
}

// Compares them with `t` described as a table.
pub fn RunPair.described(self, description: Str, tolerance: Str = "null") -> Reply {
  @ask(tolerance, tables: json.object().raw("t", description).finish())
}
