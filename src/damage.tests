// The disk loses or changes a stored copy, and members go on using the file.
import server/scenarios { Reply, TestClient, remove_file, write_file }
import ./clients { ask, path_on_disk, record_with, sign_up, upload, with_server }
import ./samples { digest_of }

with scenarios

const within_a_hundredth = `,"tolerance":{"absolute":0.01}`

fn check_is_refused(reply: Reply, contents: Str) {
  expect reply.status() == 409
  expect reply.text_at("error") == "damaged_file" and reply.text_at("field") == digest_of(contents)
}

const slope = "slope=0.90\n"

// Ann's run fits `slope` and plots it, and Bob's rerun fits another. Cyd has no files.
data Lab { ann: TestClient, bob: TestClient, cyd: TestClient, original: Text, rerun: Text }

// Ann downloads her file, and then the disk changes it, cuts it short or loses it.
fn damaged_lab() -> Lab {
  (ann, bob, cyd) = (sign_up("ann"), sign_up("bob"), sign_up("cyd"))
  original = record_with(ann, "fit: -> m=*; plot: m=* ->", slope)
  rerun = record_with(bob, "fit: -> m=*; plot: m=* ->", "slope=0.50\n")
  expect ann.get("/files/{digest_of(slope)}").body == slope
  match each(0..3) {
    0 => write_file(path_on_disk(slope), "slope=0.50\n")
    1 => write_file(path_on_disk(slope), "slope=0.")
    else => remove_file(path_on_disk(slope))
  }

  Lab { ann, bob, cyd, original, rerun }
}

fn Lab.check_is_sound(self) {
  for member in [@ann, @bob, @cyd] {
    expect member.get("/files/{digest_of(slope)}").body == slope
    expect member.get("/runs/{@original}/steps/1/kit").body.contains(slope)
    report = ask(member, @original, @rerun, within_a_hundredth)
    expect report.text_at("steps.0.verdict") == "unrepeatable"
    expect report.text_at("steps.1.verdict") == "absorbed"
  }
}

test "a damaged file is refused by every route that would read it" {
  with_server(() => {
    lab = damaged_lab()
    path = "/files/{digest_of(slope)}"
    for member in [lab.ann, lab.bob, lab.cyd] {
      check_is_refused(member.get(path), slope)
      check_is_refused(member.with_header("range", "bytes=0-4").get(path), slope)
      check_is_refused(member.get("/runs/{lab.original}/steps/1/kit"), slope)
      check_is_refused(ask(member, lab.original, lab.rerun, within_a_hundredth), slope)
      expect ask(member, lab.original, lab.rerun).text_at("outcome") == "diverged"
    }
  })
}

test "another member's copy stands in for a damaged file of a run" {
  with_server(() => {
    lab = damaged_lab()
    expect upload(lab.bob, slope).status() == 201
    lab.check_is_sound()
  })
}

test "another member's private copy doesn't stand in for a damaged one" {
  with_server(() => {
    (ann, bob, cyd) = (sign_up("ann"), sign_up("bob"), sign_up("cyd"))
    path = "/files/{upload(ann, "secret\n").text_at("sha256")}"
    anns_copy = path_on_disk("secret\n")
    _ = upload(bob, "secret\n")
    write_file(anns_copy, "secreX\n")

    check_is_refused(ann.get(path), "secret\n")
    expect bob.get(path).body == "secret\n" and cyd.get(path).status() == 404
    expect ann.delete(path).status() == 204
  })
}

test "a damaged file doesn't make a sound step unrepeatable" {
  with_server(() => {
    ann = sign_up("ann")
    original = record_with(ann, "a: -> x=*", "1.000\n2\n")
    rerun = record_with(ann, "a: -> x=*", "1.001\n2\n")
    write_file(path_on_disk("1.001\n2\n"), "9.001\n2\n")
    check_is_refused(ask(ann, original, rerun, within_a_hundredth), "1.001\n2\n")
  })
}
