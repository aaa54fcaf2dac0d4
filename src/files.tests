import random
import server/scenarios { Reply, TestClient, anonymous, kill, start }
import ./clients { sign_up, with_server }
import ./samples { digest_of }

with scenarios

test "an upload is named by its digest, and is stored once for each member" {
  with_server(() => {
    (ann, bo) = (sign_up("ann"), sign_up("bo"))
    first = clients.upload(ann, "1,2,3")
    expect first.status() == 201
    expect first.text_at("sha256") == digest_of("1,2,3") and first.int_at("size") == 5

    kill()
    start([])
    again = clients.upload(ann, "1,2,3")
    expect again.status() == 200 and again.body == first.body
    expect clients.upload(bo, "1,2,3").status() == 201
    expect clients.upload(anonymous(), "1,2,3").status() == 401
  })
}

test "a file comes back byte for byte, even an empty one" (contents: List<u8>) {
  with_server(() => {
    ann = sign_up("ann")
    digest = ann.call_with_bytes("POST", "/files", contents).text_at("sha256")
    reply = ann.get("/files/{digest}")
    expect reply.status() == 200 and reply.bytes() == contents
  })
}

const form = "--x\r\nContent-Disposition: form-data; name=file\r\n\r\nslope=0.5\n\r\n--x--\r\n"

fn upload_as(client: TestClient, content_type: Str) -> Reply {
  clients.upload(client.with_header("content-type", content_type), form)
}

test "a form is refused, since it isn't the file that it holds" {
  with_server(() => {
    ann = sign_up("ann")
    for content_type in ["multipart/form-data; boundary=x", "Multipart/Form-Data"] {
      refusal = upload_as(ann, content_type)
      expect refusal.status() == 415 and refusal.text_at("error") == "form_upload"
      expect refusal.text_at("message").contains("the file itself as the body")
      expect upload_as(anonymous(), content_type).status() == 401
    }

    expect ann.get("/files").int_at("files.size") == 0 and clients.paths_on_disk(form).is_empty()
    stored = upload_as(ann, "application/x-www-form-urlencoded")
    expect stored.status() == 201 and stored.text_at("sha256") == digest_of(form)
  })
}

// Sends the form under any Content-Type lines, even ones that a TestClient can't, and returns the
// status.
fn status_under(client: TestClient, content_types: [List<u8>]) -> Int? {
  var request = copy "POST /files HTTP/1.1\r\nhost: localhost\r\nconnection: close\r\n".bytes
  for (name, value) in client.headers { request.extend("{name}: {value}\r\n") }
  for value in content_types { request.append(concat(["Content-Type:", value, "\r\n"])) }
  request.extend("content-length: {form.size}\r\n\r\n{form}")
  scenarios.connect_to("raw", scenarios.port)
  scenarios.write_bytes("raw", request, 5s).bytes().words().get(1)?.to_int()
}

test "an upload is refused just if it's a form, however that's spelled, and then leaves nothing" {
  with_server(() => {
    ann = sign_up("ann")
    parameters: List<List<u8>> = [
      [],
      concat([";"]),
      concat([" \t; charset=utf-8; boundary=\"a,b;c\""]),
      concat(["; type=multipart/form-data"]),
      concat(["; name=", [0xe9]]),
    ]

    for media_type in ["multipart/form-data", " MULTIPART/FORM-DATA", "\tmultiPart/form-Data"] {
      for rest in parameters {
        expect status_under(ann, [concat([media_type, rest])]) == 415
      }

      lines = [concat([media_type]), concat(["text/plain"])]
      expect status_under(ann, lines) == 415 and status_under(ann, lines.reversed()) == 415
    }

    expect ann.get("/files").int_at("files.size") == 0 and clients.paths_on_disk(form).is_empty()
    expect scenarios.stored_rows("loose_files").is_empty()

    expect status_under(ann, []) == 201
    for media_type in ["", "text/csv", "multipart/mixed", "multipart/form-data2", "no type"] {
      for rest in parameters {
        line = concat([media_type, rest])
        expect status_under(ann, [line]) == 200 and status_under(ann, [line, line]) == 200
      }
    }

    expect ann.get("/files/{digest_of(form)}").body == form
  })
}

test "a range is just those bytes, wherever it falls among the blocks" {
  set_time_limit(2m)
  contents = random.new(1).bytes(600_000)
  with_server(() => {
    ann = sign_up("ann")
    path = "/files/{ann.call_with_bytes("POST", "/files", contents).text_at("sha256")}"
    edges = [0, 1, (1 << 18) - 1, 1 << 18, (1 << 19) + 1, contents.size - 1]
    for i, first in edges {
      for last in edges[i..] {
        reply = ann.with_header("range", "bytes={first}-{last}").get(path)
        expect reply.status() == 206 and reply.bytes() == contents[first..last + 1]
        expect reply.header("content-range") == "bytes {first}-{last}/{contents.size}"
      }
    }

    expect ann.with_header("range", "bytes={contents.size}-").get(path).status() == 416
  })
}

test "a download can be made conditional on its tag" {
  with_server(() => {
    ann = sign_up("ann")
    path = "/files/{clients.upload(ann, "1,2,3").text_at("sha256")}"
    tag = ann.get(path).header("etag")
    expect ann.with_header("if-none-match", tag).get(path).status() == 304
    expect ann.with_header("if-match", `"other"`).get(path).status() == 412
    resuming = ann.with_header("range", "bytes=2-")
    expect resuming.with_header("if-range", tag).get(path).body == "2,3"
    expect resuming.with_header("if-range", `"other"`).get(path).body == "1,2,3"
  })
}

test "nobody else can read, list or delete an upload" {
  with_server(() => {
    (ann, bo) = (sign_up("ann"), sign_up("bo"))
    path = "/files/{clients.upload(ann, "private").text_at("sha256")}"
    expect bo.get(path).status() == 404 and bo.delete(path).status() == 404
    expect bo.get("/files").int_at("files.size") == 0
    expect ann.get(path).body == "private"
  })
}

test "deleting an upload leaves another member's copy" {
  with_server(() => {
    (ann, bo) = (sign_up("ann"), sign_up("bo"))
    for member in [ann, bo] { _ = clients.upload(member, "same") }
    path = "/files/{digest_of("same")}"
    expect ann.delete(path).status() == 204
    expect ann.get(path).status() == 404 and ann.delete(path).status() == 404
    expect bo.get(path).body == "same"
  })
}

test "a repeated delete gets the first answer, and leaves a later upload alone" {
  with_server(() => {
    ann = sign_up("ann")
    path = "/files/{clients.upload(ann, "again").text_at("sha256")}"
    first = ann.with_header("idempotency-key", "once").delete(path)
    expect first.status() == 204 and not first.contains("file-id")
    expect clients.upload(ann, "again").status() == 201
    repeat = ann.with_header("idempotency-key", "once").delete(path)
    expect repeat.status() == 204 and not repeat.contains("file-id")
    expect ann.get(path).body == "again"
  })
}

test "uploads are listed in pages" {
  with_server(() => {
    ann = sign_up("ann")
    for contents in ["a", "b", "c"] { _ = clients.upload(ann, contents) }
    first = ann.get("/files?limit=2")
    second = ann.get("/files?limit=2&from={first.text_at("next")}")
    expect first.int_at("files.size") == 2 and second.int_at("files.size") == 1
    expect second.json_at("next") == "null"
    expect ["a", "b", "c"].all(
      it => first.contains(digest_of(it)) != second.contains(digest_of(it))
    )
  })
}

test "a page has 50 uploads, unless a limit of 1 to 200 is given" {
  with_server(() => {
    ann = sign_up("ann")
    for i in 0..51 { _ = clients.upload(ann, "{i}") }
    usual = ann.get("/files")
    expect usual.int_at("files.size") == 50 and usual.json_at("next") != "null"
    largest = ann.get("/files?limit=200")
    expect largest.int_at("files.size") == 51 and largest.json_at("next") == "null"
    for limit in [0, 201] { expect ann.get("/files?limit={limit}").status() == 400 }
  })
}

test "a member's uploads are limited in size and in number" {
  set_time_limit(2m)
  var state = State {}
  for i in 0..100_000 {
    if i == 1 {
      expect check_quota(state, "ann", (20 << 30) - 1) succeeds
      expect check_quota(state, "ann", 20 << 30) fails error.Error { status: 403, .. }
    }

    if i == 99_999 { expect check_quota(state, "ann", 0) succeeds }
    file = StoredFile { id: "{i}", size: 1 }
    state.uploads.insert((i.zero_pad(64), "ann"), Upload { file, uploaded_at: Moment.epoch() })
  }

  expect check_quota(state, "ann", 0) fails error.Error { status: 403, .. }
  expect check_quota(state, "bo", 1) succeeds
}
