// The disk loses or changes a stored copy, and members go on using the file.
import tasks
import server/scenarios { Reply, TestClient, kill, power_loss, set_disk_fault, start }
import ./clients {
  ask, path_on_disk, record, record_with, runs_writing, sign_up, upload, with_server,
}
import ./fates { Fate, befall, befall_only_copy }
import ./samples { digest_of }

with scenarios

const hundredth = `{"absolute":0.01}`

fn check_is_refused(reply: Reply, contents: Str) {
  expect reply.status() == 409
  expect reply.text_at("error") == "damaged_file" and reply.text_at("field") == digest_of(contents)
}

const slope = "slope=0.90\n"

// Ann's run fits `slope` and plots it, and Bob's rerun fits another. Cyd has no files.
data Lab { ann: TestClient, bob: TestClient, cyd: TestClient, original: Text, rerun: Text }

// Ann downloads her file, and then the disk changes it, cuts it short or loses it.
fn damaged_lab() -> Lab {
  (ann, bob, cyd) = (sign_up("ann"), sign_up("bob"), sign_up("cyd"))
  original = record_with(ann, "fit: -> m=*; plot: m=* ->", slope)
  rerun = record_with(bob, "fit: -> m=*; plot: m=* ->", "slope=0.50\n")
  expect ann.get("/files/{digest_of(slope)}").body == slope
  befall_only_copy(slope, each(Fate.overwritten("slope=0.50\n"), Fate.cut_short(8), Fate.lost))
  Lab { ann, bob, cyd, original, rerun }
}

fn Lab.check_is_sound(self) {
  for member in [@ann, @bob, @cyd] {
    expect member.get("/files/{digest_of(slope)}").body == slope
    expect member.get("/runs/{@original}/steps/1/kit").body.contains(slope)
    report = ask(member, @original, @rerun, tolerance: hundredth)
    expect report.text_at("steps.0.verdict") == "unrepeatable"
    expect report.text_at("steps.1.verdict") == "absorbed"
  }
}

test "a damaged file is refused by every route that would read it" {
  with_server(() => {
    lab = damaged_lab()
    path = "/files/{digest_of(slope)}"
    for member in [lab.ann, lab.bob, lab.cyd] {
      check_is_refused(member.get(path), slope)
      check_is_refused(member.with_header("range", "bytes=0-4").get(path), slope)
      check_is_refused(member.get("/runs/{lab.original}/steps/1/kit"), slope)
      check_is_refused(ask(member, lab.original, lab.rerun, tolerance: hundredth), slope)
      expect ask(member, lab.original, lab.rerun).text_at("outcome") == "diverged"
    }
  })
}

test "uploading a damaged file again mends it, though a run refers to it" {
  with_server(() => {
    lab = damaged_lab()
    listed = lab.ann.get("/files")
    again = upload(lab.ann, slope)
    expect again.status() == 200 and again.body == listed.json_at("files.0")
    expect lab.ann.get("/files").body == listed.body
    lab.check_is_sound()

    kill()
    start([])
    lab.check_is_sound()
    refusal = lab.ann.delete("/files/{digest_of(slope)}")
    expect refusal.status() == 409 and refusal.text_at("error") == "file_in_use"
  })
}

test "another member's copy stands in for a damaged file of a run" {
  with_server(() => {
    lab = damaged_lab()
    expect upload(lab.bob, slope).status() == 201
    lab.check_is_sound()
  })
}

test "another member's private copy doesn't stand in for a damaged one" {
  with_server(() => {
    (ann, bob, cyd) = (sign_up("ann"), sign_up("bob"), sign_up("cyd"))
    path = "/files/{upload(ann, "secret\n").text_at("sha256")}"
    anns_copy = path_on_disk("secret\n")
    _ = upload(bob, "secret\n")
    _ = befall(anns_copy, "secret\n", :overwritten("secreX\n"))

    check_is_refused(ann.get(path), "secret\n")
    expect bob.get(path).body == "secret\n" and cyd.get(path).status() == 404
    expect ann.delete(path).status() == 204
  })
}

test "a damaged file doesn't make a sound step unrepeatable" {
  with_server(() => {
    runs = runs_writing(sign_up("ann"), "1.000\n2\n", "1.001\n2\n")
    befall_only_copy("1.001\n2\n", :overwritten("9.001\n2\n"))
    check_is_refused(runs.ask(tolerance: hundredth), "1.001\n2\n")
  })
}

test "a run can be recorded on a lost copy, whose kit is refused until it's mended" {
  with_server(() => {
    ann = sign_up("ann")
    _ = upload(ann, "raw")
    befall_only_copy("raw", :lost)
    recorded = ann.post("/runs", clients.run_json("a: x=raw ->"))
    expect recorded.status() == 201
    id = recorded.text_at("id")
    expect ask(ann, id, id).text_at("outcome") == "identical"

    kit = "/runs/{id}/steps/0/kit"
    check_is_refused(ann.get(kit), "raw")
    expect upload(ann, "raw").status() == 200 and ann.get(kit).status() == 200
  })
}

// Returns numbered rows, so that no part of a file looks like another.
fn table_of(first_line: Str, size: Int) -> Text {
  var text = "{first_line}\n"
  while text.size < size { text.add("{text.size},{"w".repeat(390)}\n") }
  text.first_bytes(size)
}

const sizes = [0, 10, 1 << 18, 600_000]

// Returns the path of the new copy.
fn upload_copy(member: TestClient, contents: Str) -> Text {
  before = clients.paths_on_disk(contents)
  expect upload(member, contents).status() == 201
  clients.paths_on_disk(contents).filter(path => not before.has(path))[0]
}

// Each way to read a file. The last three need runs.
type Use = download | range | kit | as_original | as_reproduction

data Experiment { digest: Text, run: Text = "none", other_run: Text = "none" }

fn Experiment.read(self, member: TestClient, use: Use) -> Reply {
  match use {
    :download => member.get("/files/{@digest}")
    :range => member.with_header("range", "bytes=0-4").get("/files/{@digest}")
    :kit => member.get("/runs/{@run}/steps/1/kit")
    :as_original => ask(member, @run, @other_run, tolerance: hundredth)
    :as_reproduction => ask(member, @other_run, @run, tolerance: hundredth)
  }
}

fn publish(author: TestClient, contents: Str, other_contents: Str) -> Experiment {
  steps = "fit: -> m=*; plot: m=* ->"
  Experiment {
    digest: digest_of(contents),
    run: record_with(author, steps, contents),
    other_run: record_with(author, steps, other_contents),
  }
}

type Which = Int where 0 <= it <= 3

test "whatever befalls the copies, a reply is as before if a usable one is sound, or else 409" (
  size: Which,
  fates: [Fate; 3],
  is_published: Bool,
  differs_at_once: Bool,
) {
  set_time_limit(2m)
  contents = table_of("1.000", sizes[size])
  other_contents = table_of(if differs_at_once { "9.000" } else { "1.001" }, max(sizes[size], 10))
  with_server(() => {
    members = ["ann", "bob", "cyd", "dee"].map(name => sign_up(name))
    paths = members[..3].map(member => upload_copy(member, contents))
    experiment = if is_published {
      publish(members[0], contents, other_contents)
    } else {
      Experiment { digest: digest_of(contents) }
    }

    before = members.map(member => Use.all.map(use => experiment.read(member, use)))
    are_sound = List.filled_by(3, i => befall(paths[i], contents, fates[i]))
    for i, member in members {
      has_sound_copy = if is_published { are_sound.has(true) } else { are_sound.get(i) == true }
      for use in Use.all {
        (first, reply) = (before[i][Int(use)], experiment.read(member, use))
        if has_sound_copy or first.status() == 404 {
          expect reply.status() == first.status() and reply.bytes() == first.bytes()
        } else {
          check_is_refused(reply, contents)
        }
      }
    }
  })
}

// A download has no second file to be held up at, so test/damage_in_flight.py covers those.
test "a copy that's damaged after it's been checked never gives a wrong byte" {
  set_time_limit(2m)
  (contents, near) = ("1.000,{"w".repeat(600_000)}", "1.001,{"w".repeat(600_000)}")
  with_server(() => {
    (ann, bob) = (sign_up("ann"), sign_up("bob"))
    path = upload_copy(ann, contents)
    original = record(ann, "a: -> x={contents} gate=7 y={contents}; b: x={contents} gate=7 ->")
    rerun = record(ann, "a: -> x={near} gate=8 y={near.replace("1.001", "1.002")}")
    experiment = Experiment { digest: digest_of(contents), run: original, other_run: rerun }
    (has_spare, use, place) = (each(false, true), each(Use.kit, Use.as_original), each(0, 10))
    if has_spare { _ = upload_copy(bob, contents) }
    right = experiment.read(ann, use)

    // The request checks the file, hangs on `gate`, and then comes back to read it.
    set_disk_fault(:stalled(path_on_disk("7")))
    reply = tasks.map_index(2, i => {
      if i == 0 { return experiment.read(ann, use) }
      _ = tasks.sleep(1s)
      _ = befall(path, contents, :changed(place))
      set_disk_fault(:ok)
      right
    })[0]

    if has_spare {
      expect reply.status() == 200 and reply.bytes() == right.bytes()
    } else if use is :kit and place == 10 {
      expect reply.end is :truncated and right.bytes().starts_with(reply.bytes())
    } else {
      check_is_refused(reply, contents)
    }
  })
}

// Returns the contents of every file in the shelf's folder, in order.
fn shelved() -> List<Text> {
  scenarios.main_host()
    .edit_disk(disk => disk.files.filter_map((path, bytes) => {
      if path.contains("data/files/") { bytes.utf8_lossy() } else { none }
    }))
    .sorted()
}

test "whatever befell my copy, uploading it again leaves one sound copy and changes nothing else" (
  size: Which,
  fate: Fate,
  is_published: Bool,
  has_spare: Bool,
) {
  set_time_limit(2m)
  contents = table_of("1.000", sizes[size])
  with_server(() => {
    (ann, bob) = (sign_up("ann"), sign_up("bob"))
    path = upload_copy(ann, contents)
    if is_published { _ = record_with(ann, "fit: -> m=*", contents) }
    if has_spare { _ = upload_copy(bob, contents) }
    (listed, on_disk) = (ann.get("/files"), shelved())
    is_sound = befall(path, contents, fate)

    again = upload(ann, contents)
    expect again.status() == 200 and again.body == listed.json_at("files.0")
    expect ann.get("/files").body == listed.body and shelved() == on_disk
    expect ann.get("/files/{digest_of(contents)}").body == contents
    if is_sound { expect clients.paths_on_disk(contents).has(path) }
  })
}

test "whatever fails while a copy is mended, it's as it was or sound, and nothing strays" {
  with_server(() => {
    ann = sign_up("ann")
    _ = record_with(ann, "fit: -> m=*", slope)
    listed = ann.get("/files")
    befall_only_copy(slope, each(Fate.lost, Fate.changed(5)))
    damaged = shelved()
    reply = simulate(() => upload(ann, slope))
    power_loss()
    start([])

    expect ann.get("/files").body == listed.body
    download = ann.get("/files/{digest_of(slope)}")
    if reply.end is :status(200) or download.status() == 200 {
      expect download.body == slope and shelved() == [slope]
    } else {
      check_is_refused(download, slope)
      expect shelved() == damaged
    }
  })
}

test "several requests may mend and read a copy at once" {
  with_server(() => {
    (ann, bob) = (sign_up("ann"), sign_up("bob"))
    experiment = publish(ann, slope, "slope=0.50\n")
    use = each(Use.all)
    right = experiment.read(bob, use)
    befall_only_copy(slope, :changed(5))
    simulate(only: [], () => _ = tasks.map_index(4, i => {
      is_mending = i < 2
      if is_mending { expect upload(ann, slope).status() == 200 }
      reply = experiment.read(bob, use)
      if is_mending or reply.end == right.end {
        expect reply.bytes() == right.bytes()
      } else {
        check_is_refused(reply, slope)
      }
    }))

    expect shelved() == ["slope=0.50\n", slope]
  })
}

test "a copy that's deleted as it's mended is on the disk just if it's listed" {
  with_server(() => {
    ann = sign_up("ann")
    _ = befall(upload_copy(ann, slope), slope, :changed(5))
    set_disk_fault(:slow(40ms))
    delay = 50ms * each(0..12)
    statuses = simulate(only: [], () => tasks.map_index(2, i => {
      if i == 0 { return upload(ann, slope).status() }
      _ = tasks.sleep(delay)
      ann.delete("/files/{digest_of(slope)}").status()
    }))

    if ann.get("/files").int_at("files.size") == 1 {
      expect statuses == [201, 204] and shelved() == [slope]
    } else {
      expect statuses == [200, 204] and shelved().is_empty()
    }
  })
}
