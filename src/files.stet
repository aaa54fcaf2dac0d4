// The routes for uploaded files.
import error
import json { Json }
import server/http { Request, Response, SignedIn }
import server/rules
import server/saved_state { Tx }
import server/verbs { Verbs }
import ./access
import ./checking { Checker, Wanted }
import ./digests { Digest }
import ./paging { PageSize }
import ./shelf
import ./state { database, State, StoredFile, Upload }

const max_file_bytes = 1 << 30
const max_bytes_per_member = 20 << 30
const max_files_per_member = 100_000

pub fn add_routes(edit router: http.Router<Text>) {
  // The CPU limit leaves time to check an earlier copy, during which nothing is read or sent.
  router.with(
    http.Options { max_body: max_file_bytes, stream_body: true, cpu: 60s, time_limit: 2h },
    group => { group.write_stream("POST /files", upload) },
  )

  router.read("GET /files", list)

  // Nothing is sent until a copy has been found sound. Other requests get their turns meanwhile.
  router.any_cpu(group => group.stream("GET /files/:digest", download))
  router.write("DELETE /files/:digest", delete)
}

data UploadView is Json { sha256: Text, size: Int, uploaded_at: Moment }

fn view(digest: Digest, stored: Upload) -> UploadView {
  UploadView { sha256: digest, size: stored.file.size, uploaded_at: stored.uploaded_at }
}

// Uploading the same bytes again answers 200 in place of 201, so a retry needs no idempotency key.
fn upload(caller: SignedIn<Text>, edit out: http.Stream, request: Request) {
  check_is_not_form(request)
  outcome =
    shelf.receive(() => out.next_chunk(request), (digest, file) => keep(caller, digest, file))
  if outcome.replaced is some(file) { shelf.erase_if_loose(file.id) }
  out.send(outcome.response)
}

data Outcome { response: Response, replaced: StoredFile? = none }

// Decides what becomes of a file that has just arrived. A member who's told that it's stored may
// discard their own, so an earlier copy is replaced unless it's been found sound.
fn keep(caller: SignedIn<Text>, digest: Digest, file: StoredFile) -> Outcome {
  sound = sound_copy(caller.id, digest)
  database.change(rules.caller(caller), (state, tx) => {
    claim if succeeds and result.response.status == 201 {
      check_quota(_, tx.user_id, file.size) returned _
    }

    earlier = state.uploads.get((digest, tx.user_id)) else {
      stored = store(edit state, tx, digest, file)
      return Outcome { response: http.json_of(201, view(digest, stored)) }
    }

    response = http.json_of(200, view(digest, earlier))
    if earlier.file == sound { return Outcome { response } }
    mend(edit state, tx, digest, earlier, file)
    Outcome { response, replaced: earlier.file }
  })
}

fn store(edit state: State, tx: Tx, digest: Digest, file: StoredFile) -> Upload {
  check_quota(state, tx.user_id, file.size)
  stored = Upload { file, uploaded_at: tx.now }
  state.loose_files.remove(file.id)
  state.uploads.insert((digest, tx.user_id), stored)
  stored
}

// Moves an upload to the new file, and leaves its old one to be erased.
fn mend(edit state: State, tx: Tx, digest: Digest, earlier: Upload, file: StoredFile) {
  mended = Upload { ..earlier, file: StoredFile { ..earlier.file, id: file.id } }
  state.loose_files.remove(file.id)
  state.uploads.put((digest, tx.user_id), mended)
  state.loose_files.insert(earlier.file.id, tx.now)
}

fn sound_copy(member: Str, digest: Digest) -> StoredFile? {
  file = (try database.state().uploads.get((digest, member))).file
  if checking.is_sound(file, digest) { file } else { none }
}

fn check_is_not_form(request: Request) {
  if is_form(request) {
    fail error.new(
      415,
      "send the file itself as the body, as curl --data-binary @FILE does, and not a form",
      code: "form_upload",
    )
  }
}

// `request.media_type()` would refuse any upload whose header is repeated or isn't UTF-8.
fn is_form(request: Request) -> Bool {
  only_line = request.header_bytes("content-type") catch error.Error { status: 400, .. } {
    return request.headers_to_forward(["content-type"]).any(((_, line)) => names_a_form(line))
  }

  only_line is some(line) and names_a_form(line)
}

fn names_a_form(content_type: [u8]) -> Bool {
  content_type.cut(';').0.trim().equals_no_case_ascii("multipart/form-data")
}

fn check_quota(state: State, member: Str, size: Size) {
  if state.uploads.count_by(it => it.uploader, member) >= max_files_per_member
      or state.uploads.sum_by(it => it.uploader, member) + size > max_bytes_per_member {
    fail error.forbidden("you have too many files, so delete some first", code: "over_quota")
  }
}

data UploadQuery is http.Query { from: Text = "", limit: PageSize = paging.usual_size }

data UploadList { files: List<UploadView>, next: Text? }
UploadList is Json { writes_null = true }

fn list(caller: SignedIn<Text>, request: Request, query: UploadQuery) -> UploadList {
  database.read(request, state => {
    rows = state.uploads.all_with_key(it => it.uploader, caller.id)
    page = rows.page(query.from, query.limit, ((digest, _), stored) => view(digest, stored))
    UploadList { files: page.items, next: page.next }
  })
}

fn download(caller: SignedIn<Text>, edit out: http.Stream, request: Request, digest: Digest) {
  file =
    database.read(request, state => error.found(access.readable_file(state, caller.id, digest)))
  var checker = Checker(caller.id)
  var reader = checker.open(Wanted { digest, file })

  // This does the work of `send_file`, which would read the copy without checking it.
  version = http.Version { tag: digest, size: file.size }
  condition = request.check_preconditions(version)
  (first, upto) = match condition {
    :full => (0, file.size)
    :partial(from, to) => (from, to)
    :not_modified => {
      return out.send(
        condition.empty_response(version).header("cache-control", "private, no-store")
      )
    }
    :precondition_failed => fail error.new(412, "the version doesn't match")
    :unsatisfiable => fail http.range_error(file.size)
  }

  head = http.download(digest, []).header("etag", version.etag()).header("accept-ranges", "bytes")
  out.send_with(head, to => {
    if condition is :full { to.set_length(file.size) } else { to.set_range(first, upto, file.size) }
    reader.send(first, upto, bytes => to.add(bytes))
  })
}

fn delete(caller: SignedIn<Text>, request: Request, digest: Digest) -> Response {
  // Only the change knows which copy it removed, since an upload may be saved just ahead of it. It
  // can only return a response, so that carries the copy's id.
  saved = database.write(request, caller, (state, tx) => {
    stored = access.upload_to_delete(state, tx.user_id, digest)
    if state.is_in_use(digest) {
      fail error.conflict("a retained run refers to this file", code: "file_in_use")
    }

    tx.allow_when_full()
    state.uploads.remove((digest, tx.user_id))
    state.loose_files.insert(stored.file.id, tx.now)
    http.empty(204).header("file-id", stored.file.id)
  })

  shelf.erase_if_loose(saved.get_header("file-id") else return saved)
  if saved.is_repeat { http.empty(204).as_repeat() } else { http.empty(204) }
}
