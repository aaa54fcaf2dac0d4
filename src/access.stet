// Who may see and do what. Handlers don't test the caller themselves.
import error
import server/attachments
import ./digests { Digest }
import ./state { State }

// Returns none if the file isn't stored, or if this member may not read it.
pub fn readable_file(state: State, member: Str, digest: Digest) -> attachments.File? {
  state.uploads.get((digest, member))?.file
}

pub fn check_may_delete_file(state: State, member: Str, digest: Digest) {
  if not state.uploads.has((digest, member)) { fail error.not_found() }
}
