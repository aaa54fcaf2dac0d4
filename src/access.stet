// Who may see and do what. Handlers don't test the caller themselves.
//
// Every member may read every run, and the files that it refers to. Other uploads are private.
import error
import ./digests { Digest }
import ./state { State, StoredFile, Upload }

pub spec fn may_read(state: State, member: Text, digest: Digest) -> Bool {
  state.uploads.row((digest, member)) is not none or state.is_published(digest)
}

// Whether someone uploaded this file with this digest.
pub spec fn has_contents(state: State, file: StoredFile, digest: Digest) -> Bool {
  any row in state.uploads.entries() { row.0.0 == digest and row.1.file == file }
}

// Returns none if the file isn't stored, or if this member may not read it.
pub fn readable_file(state: State, member: Str, digest: Digest) -> StoredFile? {
  claim (result is not none)
    == (state.uploads.count_in(:under(digest)) > 0 and may_read(state, member, digest))
  claim if result is some(file) { has_contents(state, file, digest) }

  if state.uploads.get((digest, member)) is some(own) { return own.file }
  if not state.is_in_use(digest) { return none }
  state.uploads.all().under(digest).limit(1).values().first()?.file
}

// The copies that may stand in for a damaged one.
pub fn usable_copies(state: State, member: Str, digest: Digest) -> List<StoredFile> {
  // Nobody learns of another's private copy by having it stand in for their own.
  claim if not state.is_published(digest) {
    every file in result { state.uploads.row((digest, member))?.file == file }
  }

  claim every file in result { has_contents(state, file, digest) }

  // Nor is a file refused while a copy that could be used goes untried.
  claim every row in state.uploads.entries() {
    if row.0.0 == digest and (row.0.1 == member or state.is_published(digest)) {
      result.has(row.1.file)
    }
  }

  if state.is_in_use(digest) {
    return state.uploads.all().under(digest).values().map(upload => upload.file)
  }

  if state.uploads.get((digest, member)) is some(own) { [own.file] } else { [] }
}

// `digest` has to come from a run in `state`.
pub fn file_of_run(state: State, member: Str, digest: Digest) -> StoredFile {
  claim has_contents(state, result, digest) and may_read(state, member, digest)

  readable_file(state, member, digest) else panic("a retained run's files are stored")
}

pub fn upload_to_delete(state: State, member: Str, digest: Digest) -> Upload {
  // Someone else's private upload gets the same answer as a file that nobody has uploaded.
  claim if not may_read(state, member, digest) {
    fails refusal and identical(refusal, error.not_found())
  }

  _ = error.found(readable_file(state, member, digest))
  state.uploads.get((digest, member))
    else fail error.forbidden("only its uploader can delete a file", code: "not_yours")
}

pub fn check_may_delete_run(state: State, member: Str, id: Str) {
  if error.found(state.runs.get(id)).author != member {
    fail error.forbidden("only its author can delete a run", code: "not_yours")
  }
}
