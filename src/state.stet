// The stored data, and the rules that every change to it follows.
import server/saved_state { Tx }
import server/store
import ./digests { Digest }
import ./steps { Step }

// shelf.stet keeps the contents under this id.
pub data StoredFile { id: Text, size: Size }

pub data Upload { file: StoredFile, uploaded_at: Moment }

pub data UploadIndexes { uploader: store.Index<Text>, file_id: store.Index<Text> }

pub UploadIndexes is store.Indexes<(Digest, Text), Upload> {
  fn add_keys(edit self, key: (Digest, Text), upload: Upload) {
    @uploader.add_amount(key.1, upload.file.size)
    @file_id.add_unique(upload.file.id)
  }
}

pub data Run {
  author: Text,  // a member's id
  author_name: Text,
  title: Text,
  recorded_at: Moment,
  steps: Frozen<List<Step>>,  // Each lookup copies the row, and a full store has no room for these.
  record_bytes: Size,         // what it takes of its author's quota
}

spec fn Run.refers_to(self, digest: Text) -> Bool {
  any step in @steps { steps.refers_to(step, digest) }
}

pub data RunIndexes { file: store.Index<Digest>, author: store.Index<Text> }

pub RunIndexes is store.Indexes<Text, Run> {
  fn add_keys(edit self, _id: Text, run: Run) {
    claim every digest: Digest {
      @file.has(digest) == ((old @file).has(digest) or run.refers_to(digest))
    }

    @author.add_amount(run.author, run.record_bytes)
    all_digests = steps.all_digests(run.steps)
    for done, digest in all_digests {
      invariant every other: Digest {
        @file.has(other) == ((old @file).has(other) or all_digests[..done].has(other))
      }

      @file.add(digest)
    }
  }
}

pub type State {
  // By content and uploader. Each uploader has a row of their own, so that one member's delete
  // can't take away what another uploaded.
  pub uploads: store.Table<(Digest, Text), Upload, store.InMemory, UploadIndexes> = store.Table(),
  pub runs: store.Table<Text, Run, store.InMemory, RunIndexes> = store.Table(),

  // The ids of files that are still arriving or are due to be erased, and since when.
  pub loose_files: store.Table<Text, Moment> = store.Table(),
}

pub State is store.Tables

pub fn State.is_stored(self, digest: Digest) -> Bool { @uploads.count_under(digest) > 0 }

pub fn State.is_held(self, file_id: Str) -> Bool {
  @uploads.count_by(it => it.file_id, file_id) > 0
}

pub spec fn State.is_published(self, digest: Text) -> Bool {
  any id: Text { @runs.row(id) is some(run) and run.refers_to(digest) }
}

// Whether a retained run refers to the file.
pub fn State.is_in_use(self, digest: Digest) -> Bool {
  claim result == @is_published(digest)

  @runs.count_by(it => it.file, digest) > 0
}

pub const database = saved_state.Database<State>.new()

pub State is saved_state.Stored {
  keeps_members = true

  fn rules(before: State, after: State, edit tx: Tx) {
    // A new table won't compile until it's listed here.
    State { uploads, runs, loose_files } = after

    own_uploads =
      uploads.all_changes(before.uploads, ((_, uploader), _, _) => uploader == tx.user_id)
    kept_own_uploads = tx.keeps_rule("a member changes only their own uploads", own_uploads)
    proved require kept_own_uploads

    held_files_are_safe = loose_files.all_changes(
      before.loose_files,
      (id, _, since) => since is none or not after.is_held(id),
    )
      and uploads.all_new_values(
        before.uploads,
        upload => upload.file.id,
        id => not loose_files.has(id),
      )
    tx.guard_rule("a file that an upload holds is never loose", held_files_are_safe)

    files_stay = uploads.all_changes(before.uploads, ((digest, _), old_upload, upload) => {
      old_upload is none or upload is not none or not after.is_in_use(digest)
    })

    kept_files_stay = tx.keeps_rule("no file is deleted while a run refers to it", files_stay)
    proved require kept_files_stay

    // Mending moves an upload to a new file, and that's the only way in which one changes.
    only_mended = uploads.all_changes(before.uploads, (_, old_upload, upload) => {
      (some(was), some(now)) = (old_upload, upload) else return true
      now == Upload { ..was, file: StoredFile { ..was.file, id: now.file.id } }
    })

    kept_only_mended = tx.keeps_rule("an upload changes only by being mended", only_mended)
    proved require kept_only_mended

    none_forgotten = uploads.all_changes(before.uploads, (_, old_upload, upload) => {
      id = (old_upload else return true).file.id
      upload?.file.id == id or loose_files.has(id)
    })

    kept_none_forgotten = tx.keeps_rule("a file that an upload lets go is loose", none_forgotten)
    proved require kept_none_forgotten

    files_exist = runs.all_changes(before.runs, (_, _, new_run) => {
      run = new_run else return true
      steps.all_digests(run.steps).all(digest => after.is_stored(digest))
    })

    kept_files_exist = tx.keeps_rule("a run refers only to stored files", files_exist)
    proved require kept_files_exist

    // Recording a run publishes its files, so this keeps an upload private.
    files_are_readable = runs.all_changes(before.runs, (_, _, new_run) => {
      run = new_run else return true
      steps.all_digests(run.steps)
        .all(digest => before.uploads.has((digest, tx.user_id)) or before.is_in_use(digest))
    })

    kept_files_are_readable =
      tx.keeps_rule("a run publishes only its author's uploads", files_are_readable)
    proved require kept_files_are_readable

    own_runs = runs.all_changes(before.runs, (_, old_run, new_run) => match (old_run, new_run) {
      (some(run), none) | (none, some(run)) => run.author == tx.user_id
      else => old_run == new_run
    })

    kept_own_runs =
      tx.keeps_rule("a run is added or deleted by its author, and never edited", own_runs)
    proved require kept_own_runs
  }
}
