// The stored data, and the rules that every change to it follows.
import server/attachments
import server/saved_state { Tx }
import server/store
import ./digests { Digest }

pub data Upload { file: attachments.File, uploaded_at: Moment }

pub data UploadIndexes { uploader: store.Index<Text> }

pub UploadIndexes is store.Indexes<(Digest, Text), Upload> {
  fn add_keys(edit self, key: (Digest, Text), _upload: Upload) { @uploader.add(key.1) }
}

pub type State {
  // By content and uploader. Each uploader has a row of their own, so that one member's delete
  // can't take away what another uploaded.
  pub uploads: store.Table<(Digest, Text), Upload, store.InMemory, UploadIndexes> = store.Table(),
}

pub State is store.Tables

pub const database = saved_state.Database<State>.new()

pub State is saved_state.Stored {
  keeps_members = true
  keeps_files = true

  fn rules(before: State, after: State, edit tx: Tx) {
    State { uploads } = after  // A new table won't compile until it's listed here.

    own_uploads =
      uploads.all_changes(before.uploads, ((_, uploader), _, _) => uploader == tx.user_id)
    kept_own_uploads = tx.keeps_rule("a member changes only their own uploads", own_uploads)
    proved require kept_own_uploads

    true_digests = uploads.all_changes(before.uploads, ((digest, _), _, upload) => {
      upload is none or upload?.file.sha256 == digest
    })

    kept_true_digests = tx.keeps_rule("a file is stored under its own digest", true_digests)
    proved require kept_true_digests
  }
}
