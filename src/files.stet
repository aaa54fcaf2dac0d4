// The routes for uploaded files.
import json { Json }
import server/attachments
import server/http { Request, SignedIn }
import server/rules
import server/verbs { Verbs }
import ./digests { Digest }
import ./state { database, Upload }

pub const max_file_bytes = 1 << 30
pub const max_bytes_per_member = 20 << 30

pub fn add_routes(edit router: http.Router<Text>) {
  router.with(
    http.Options { max_body: max_file_bytes, stream_body: true, time_limit: 2h },
    group => { group.write_stream("POST /files", upload) },
  )
}

data UploadView is Json { sha256: Text, size: Int, uploaded_at: Moment }

fn view(stored: Upload) -> UploadView {
  UploadView {
    sha256: stored.file.sha256,
    size: stored.file.blob.size,
    uploaded_at: stored.uploaded_at,
  }
}

// Uploading the same bytes again keeps the first copy, and answers 200 in place of 201.
fn upload(caller: SignedIn<Text>, edit out: http.Stream, request: Request) {
  attachments.receive(
    request,
    rules.caller(caller),
    database.upload_folder(),
    max_file_bytes,
    edit out,
    database,
    (_, tx) => tx.user_id,
    (state, tx, file) => {
      digest = Digest.of(file.sha256) else panic("the library gives digests in lower-case hex")
      if state.uploads.get((digest, tx.user_id)) is some(first) {
        return http.json_of(200, view(first))
      }

      stored = Upload { file, uploaded_at: tx.now }
      state.uploads.insert((digest, tx.user_id), stored)
      http.json_of(201, view(stored))
    },
  )
}
