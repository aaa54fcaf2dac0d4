// These tests break each rule in `State.rules` on purpose. The routes never do, so nothing else
// would notice if a rule were weakened or removed.
import ./samples { digest_of }

// Returns whether the rules let `user_id` make this edit, starting from a State in which Ann has
// uploaded "raw".
fn is_allowed(user_id: Str, make_edit: fn(edit State)) -> Bool {
  var before = State {}
  add_upload(edit before, "ann", "raw")
  var after = copy before, tx = saved_state.fake_tx(user_id, Moment.epoch())
  make_edit(edit after)
  saved_state.run_rules(before, after, edit tx)
  tx.broken_rule is none
}

fn upload_of(contents: Str) -> Upload {
  Upload { file: attachments.fake_file(contents), uploaded_at: Moment.epoch() }
}

fn add_upload(edit state: State, uploader: Str, contents: Str) {
  state.uploads.put((digest_of(contents), uploader), upload_of(contents))
}

test "a member changes only their own uploads" {
  expect is_allowed("ann", state => state.uploads.remove((digest_of("raw"), "ann")))
  expect not is_allowed("bo", state => state.uploads.remove((digest_of("raw"), "ann")))
  expect is_allowed("bo", state => add_upload(edit state, "bo", "new"))
  expect not is_allowed("bo", state => add_upload(edit state, "ann", "new"))
}

test "a file is stored under its own digest" {
  expect not is_allowed(
    "ann",
    state => state.uploads.put((digest_of("raw"), "ann"), upload_of("forged")),
  )
}
