// These tests break each rule in `State.rules` on purpose. The routes never do, so nothing else
// would notice if a rule were weakened or removed.
import ./samples { digest_of }

// Returns whether the rules let `user_id` make this edit, starting from a State in which Ann has
// uploaded "raw" and "used", and Bo's run refers to "used".
fn is_allowed(user_id: Str, make_edit: fn(edit State)) -> Bool {
  var before = State {}
  for contents in ["raw", "used"] { add_upload(edit before, "ann", contents) }
  before.runs.put("first", run_by("bo", "fit: data=used ->"))
  var after = copy before, tx = saved_state.fake_tx(user_id, Moment.epoch())
  make_edit(edit after)
  saved_state.run_rules(before, after, edit tx)
  tx.broken_rule is none
}

fn upload_of(contents: Str) -> Upload {
  Upload { file: StoredFile { id: contents, size: contents.size }, uploaded_at: Moment.epoch() }
}

fn add_upload(edit state: State, uploader: Str, contents: Str) {
  state.uploads.put((digest_of(contents), uploader), upload_of(contents))
}

fn run_by(author: Str, text: Str) -> Run {
  Run {
    author,
    author_name: author,
    title: "",
    recorded_at: Moment.epoch(),
    steps: Frozen.of(samples.run(text)),
    record_bytes: 0,
  }
}

// Deletes or replaces one of Ann's uploads, and marks its file for erasing.
fn let_go(edit state: State, contents: Str, replacement: Upload? = none) {
  key = (digest_of(contents), copy "ann")
  state.uploads.remove(key)
  if replacement is some(upload) { state.uploads.put(key, upload) }
  state.loose_files.put(contents, Moment.epoch())
}

const mended = Upload { file: StoredFile { id: "new", size: 4 }, uploaded_at: Moment.epoch() }

test "a member changes only their own uploads" {
  expect is_allowed("ann", state => let_go(edit state, "raw"))
  expect not is_allowed("bo", state => let_go(edit state, "raw"))
  expect not is_allowed("bo", state => let_go(edit state, "used", mended))
  expect is_allowed("bo", state => add_upload(edit state, "bo", "new"))
  expect not is_allowed("bo", state => add_upload(edit state, "ann", "new"))
}

test "a file that an upload holds is never loose" {
  expect is_allowed("", state => state.loose_files.put("new", Moment.epoch()))
  expect not is_allowed("", state => state.loose_files.put("raw", Moment.epoch()))
  expect not is_allowed("ann", state => {
    state.loose_files.put("new", Moment.epoch())
    add_upload(edit state, "ann", "new")
  })
}

test "no file is deleted while a run refers to it" {
  expect not is_allowed("ann", state => let_go(edit state, "used"))
}

test "an upload changes only by being mended" {
  expect is_allowed("ann", state => let_go(edit state, "used", mended))
  expect not is_allowed("ann", state => let_go(edit state, "used", upload_of("forged")))
  later = Upload { ..mended, uploaded_at: Moment.epoch() + 1s }
  expect not is_allowed("ann", state => let_go(edit state, "used", later))
}

test "a file that an upload lets go is loose" {
  expect not is_allowed("ann", state => state.uploads.remove((digest_of("raw"), "ann")))
  expect not is_allowed("ann", state => state.uploads.put((digest_of("used"), "ann"), mended))
}

test "a run refers only to stored files" {
  expect is_allowed("ann", state => state.runs.put("new", run_by("ann", "a: x=raw -> y=used")))
  expect not is_allowed("ann", state => state.runs.put("new", run_by("ann", "a: x=lost -> y=used")))
  expect not is_allowed("ann", state => state.runs.put("new", run_by("ann", "a: x=raw -> y=lost")))
}

test "a run publishes only its author's uploads" {
  expect is_allowed("bo", state => state.runs.put("new", run_by("bo", "a: x=used ->")))
  expect not is_allowed("bo", state => state.runs.put("new", run_by("bo", "a: x=raw ->")))
  expect not is_allowed("bo", state => state.runs.put("new", run_by("bo", "a: x=used -> y=raw")))
}

test "a run is added or deleted by its author, and never edited" {
  expect is_allowed("bo", state => state.runs.remove("first"))
  expect not is_allowed("ann", state => state.runs.remove("first"))
  expect not is_allowed("ann", state => state.runs.put("new", run_by("bo", "a: ->")))
  expect not is_allowed("bo", state => state.runs.put("first", run_by("bo", "a: ->")))
}
