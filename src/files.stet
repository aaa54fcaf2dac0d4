// The routes for uploaded files, and a way to read one.
import error
import json { Json }
import server/attachments
import server/blobs
import server/http { Request, Response, SignedIn }
import server/rules
import server/verbs { Verbs }
import ./access
import ./digests { Digest }
import ./paging { PageSize }
import ./state { database, Upload }

pub const max_file_bytes = 1 << 30
pub const max_bytes_per_member = 20 << 30
const chunk_bytes = 256 << 10

pub fn add_routes(edit router: http.Router<Text>) {
  router.with(
    http.Options { max_body: max_file_bytes, stream_body: true, time_limit: 2h },
    group => { group.write_stream("POST /files", upload) },
  )

  router.read("GET /files", list)
  router.stream("GET /files/:digest", download)
  router.write("DELETE /files/:digest", delete)
}

data UploadView is Json { sha256: Text, size: Int, uploaded_at: Moment }

fn view(stored: Upload) -> UploadView {
  UploadView {
    sha256: stored.file.sha256,
    size: stored.file.blob.size,
    uploaded_at: stored.uploaded_at,
  }
}

// Uploading the same bytes again keeps the first copy, and answers 200 in place of 201.
fn upload(caller: SignedIn<Text>, edit out: http.Stream, request: Request) {
  attachments.receive(
    request,
    rules.caller(caller),
    database.upload_folder(),
    max_file_bytes,
    edit out,
    database,
    (_, tx) => tx.user_id,
    (state, tx, file) => {
      digest = Digest.of(file.sha256) else panic("the library gives digests in lower-case hex")
      if state.uploads.get((digest, tx.user_id)) is some(first) {
        return http.json_of(200, view(first))
      }

      stored = Upload { file, uploaded_at: tx.now }
      state.uploads.insert((digest, tx.user_id), stored)
      http.json_of(201, view(stored))
    },
  )
}

data Wanted is http.Query { from: Text = "", limit: PageSize = paging.usual_size }

data UploadList { files: List<UploadView>, next: Text? }
UploadList is Json { writes_null = true }

fn list(caller: SignedIn<Text>, request: Request, wanted: Wanted) -> UploadList {
  database.read(request, state => {
    rows = state.uploads.all_with_key(it => it.uploader, caller.id)
    page = rows.page(wanted.from, wanted.limit, (_, stored) => view(stored))
    UploadList { files: page.items, next: page.next }
  })
}

fn download(caller: SignedIn<Text>, edit out: http.Stream, request: Request, digest: Digest) {
  file =
    database.read(request, state => error.found(access.readable_file(state, caller.id, digest)))
  attachments.send(
    request,
    database.upload_folder(),
    file,
    "application/octet-stream",
    digest,
    edit out,
  )
}

fn delete(caller: SignedIn<Text>, request: Request, digest: Digest) -> Response {
  database.write(request, caller, (state, tx) => {
    access.check_may_delete_file(state, tx.user_id, digest)
    if state.is_in_use(digest) {
      fail error.conflict("a retained run refers to this file", code: "file_in_use")
    }

    state.uploads.remove((digest, tx.user_id))
    http.empty(204)
  })
}

// Returns the chunk that begins at `at`, and moves `at` past it. Returns none at the end.
pub fn next_chunk(file: attachments.File, edit at: Int) -> List<u8>? {
  if at == file.blob.size { return none }
  end = min(at + chunk_bytes, file.blob.size)
  var chunk = List<u8>()
  blobs.read(database.upload_folder(), file.blob, at, end, bytes => chunk.extend(bytes))
  at = end
  chunk
}
