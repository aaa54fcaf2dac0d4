import server/scenarios { anonymous }
import ./clients { ask, record, sign_up, with_server }
import ./fates { Fate, befall_only_copy }
import ./samples { digest_of }

with scenarios

// Returns the name and contents of each file in an archive whose names are short.
fn unpack(archive: [u8]) -> List<(Text, Text)> {
  var found = List<(Text, Text)>(), at = 0
  while archive[at] != 0 {
    size = Int(archive[at + 124..at + 135].parse_digits(8) else panic("a size is in octal"))
    found.push((archive[at..].cut(0).0.utf8_lossy(), archive[at + 512..][..size].utf8_lossy()))
    at += 512 + size.round_up(512)
  }

  expect archive[at..] == List.filled(1024, u8(0))
  found
}

test "each suspect step is offered with its own inputs, and nothing from further upstream" {
  with_server(() => {
    (ann, bo) = (sign_up("ann"), sign_up("bo"))
    start = "clean: raw=huge -> tidy=small"
    original = record(
      ann,
      "{start}; fit: tidy=small src/fit.py=v1 empty= -> model=1 | seed=7; score: model=1 -> end=1",
    )
    rerun = record(
      bo,
      "extra: -> ; {start}; fit: tidy=small src/fit.py=v2 empty= -> model=2 | seed=7; score: model=2 -> end=2",
    )
    report = ask(bo, original, rerun)
    expect report.body.count(`"kit"`) == 3  // both sides of fit, and extra
    expect report.text_at("steps.3.reproduction.kit.url") == "/runs/{rerun}/steps/0/kit"

    for (side, code, model) in [("original", "v1", "1"), ("reproduction", "v2", "2")] {
      offered = json.object()
        .put("tidy", digest_of("small"))
        .put("src/fit.py", digest_of(code))
        .put("empty", digest_of(""))
      expect report.json_at("steps.1.{side}.kit.files") == offered.finish()

      kit = unpack(bo.get(report.text_at("steps.1.{side}.kit.url")).bytes())
      expect kit.map(entry => entry.0)
        == ["step.json", "inputs/tidy", "inputs/src/fit.py", "inputs/empty"]
      expect kit[1..].map(entry => entry.1) == ["small", code, ""]
      expect kit[0].1.contains(`"settings":{"seed":7}`) and kit[0].1.contains(digest_of(model))
    }
  })
}

test "a kit needs a member and a step that exists" {
  with_server(() => {
    ann = sign_up("ann")
    id = record(ann, "a: ->")
    expect unpack(ann.get("/runs/{id}/steps/0/kit").bytes()).size == 1
    expect anonymous().get("/runs/{id}/steps/0/kit").status() == 401
    for position in ["1", "-1", "a"] {
      expect ann.get("/runs/{id}/steps/{position}/kit").status() == 404
    }
  })
}

test "each step's kit has its record and the files that it read, and no others" (seed: u64) {
  run = samples.similar_runs(seed).0
  with_server(() => {
    (ann, bo) = (sign_up("ann"), sign_up("bo"))
    for contents in ["1", "2", "4"] { _ = clients.upload(ann, contents) }
    sent = clients.steps_json(run)
    id = ann.post("/runs", sent).text_at("id")
    for position, step in run {
      kit = unpack(bo.get("/runs/{id}/steps/{position}/kit").bytes())
      expect kit[0] == ("step.json", json.parse(sent).at("steps").item(position).json() + "\n")
      expect kit[1..].map(((name, contents)) => (name, digest_of(contents)))
        == step.inputs.map((name, digest) => ("inputs/{name}", "{digest}"))
    }
  })
}

// Larger than the server holds back, so that it has answered 200 before it opens the second file.
const large = "w".repeat(200_000)

fn check_is_whole(kit: [u8]) {
  expect unpack(kit)[1..] == [("inputs/first", large), ("inputs/second", "small")]
}

test "whatever fails, a kit that arrives has all of its files" {
  with_server(() => {
    ann = sign_up("ann")
    id = record(ann, "a: first={large} second=small ->")
    check_is_whole(ann.get("/runs/{id}/steps/0/kit").bytes())
    reply = simulate(() => ann.get("/runs/{id}/steps/0/kit"))
    if reply.end is :status(200) { check_is_whole(reply.bytes()) }
  })
}

test "a kit or a comparison is refused if a later file has been lost or cut short on the disk" {
  with_server(() => {
    ann = sign_up("ann")
    original = record(ann, "a: first={large} second=1.5,999 ->")
    rerun = record(ann, "a: first={large} second=1 ->")
    befall_only_copy("1.5,999", each(Fate.lost, Fate.cut_short(5)))

    expect ann.get("/runs/{original}/steps/0/kit").status() == 409
    expect ask(ann, original, rerun, file_tolerances: `{"second":{"absolute":1}}`).status() == 409
  })
}
