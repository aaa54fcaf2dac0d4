// Keeps the contents of uploads on disk, each in a file that's named by its id and never changes.
//
// The store knows of every such file: either an upload holds it, or it's listed as loose. Only a
// loose file is ever erased, so a crash at any point leaves nothing lost and nothing forgotten.
import error
import file_changes
import file_details
import io
import settings
import sha256
import server/rules
import ./digests { Digest }
import ./state { database, StoredFile }

pub data Shelf { folder: Path }

fn is_loose(id: Str) -> Bool { database.state().loose_files.has(id) }

fn folder_path() -> Path { settings.Given<Shelf>.get().folder }

fn path_of(id: Str) -> Path { "{folder_path()}/{id}" }

// Fails if the folder is gone, or is a link whose target is.
fn find_folder() -> io.Stat {
  io.stat(folder_path()) else fail io.error(folder_path(), :missing)
}

fn is_dangling_link(path: Path) -> Bool { io.exists(path) and io.stat(path) is none }

// Makes the folder if it's missing, at the first start or after it's been lost. It makes nothing in
// place of a link's target or the store's folder, since their disk may come back.
fn ensure_folder() -> io.Stat {
  path = folder_path()
  file_details.make_folder(path, 0o700, durable: false) catch io.Error { reason: :exists, .. } {}

  // Even if it was there, another upload may have made it and not yet synced it.
  io.sync_parent(path)
  find_folder()
}

// Erases what an earlier process left behind. Call it before any upload can begin.
pub fn prepare() {
  _ = ensure_folder()
  folder = folder_path()
  if file_changes.remove_temps(folder) > 0 { io.sync(folder) }
  for id in database.state().loose_files.all().keys() { erase_if_loose(id) }
}

// Saves the bytes that `source` gives as a loose file, and has `keep` decide whether an upload will
// hold it. If none does, the file is erased.
pub fn receive<T: Owned>(
  source: fn() -> List<u8>? fails error.Error,
  keep: fn(Digest, StoredFile) -> T fails error.Error,
) -> T {
  // A change that failed may still have been saved, and then its upload needs the file.
  claim before erase_if_loose(_) {
    every hand_over<T>(_, _, _) failed e { e.had_no_effect() }
  }

  // A file is offered only under the digest of the bytes that were saved in it.
  claim before hand_over<T>(_, digest, file) {
    any save(saved_id, _, _) returned saved { saved_id == file.id and saved == (digest, file.size) }
  }

  folder = ensure_folder() catch e { fail e.no_effect_error() }
  id = database.change(rules.no_caller(), (state, tx) => {
    new_id = tx.new_id()
    state.loose_files.insert(new_id, tx.now)
    new_id
  })

  (digest, size) = save(id, folder, source) catch e {
    erase_if_loose(id)
    fail e
  }

  kept = hand_over(keep, digest, StoredFile { id, size }) catch e {
    // If the change may yet turn out to be saved, only the next start can tell.
    if e.had_no_effect() { erase_if_loose(id) }
    fail e
  }

  erase_if_loose(id)
  kept
}

// A claim can ask about this function's calls, though not about a closure's.
fn hand_over<T: Owned>(
  keep: fn(Digest, StoredFile) -> T fails error.Error,
  digest: Digest,
  file: StoredFile,
) -> T fails error.Error {
  keep(digest, file)
}

fn save(id: Str, folder: io.Stat, source: fn() -> List<u8>? fails error.Error) -> (Digest, Size) {
  var hash = sha256.Sha256.new(), size: Size = 0
  io.save_with(path_of(id), add => {
    while source() is some(chunk) {
      hash.add(chunk)
      size += chunk.size
      add(chunk)
    }

    // If the folder was moved meanwhile, the file would be saved where nobody looks for it.
    if not find_folder().is_same_file(folder) { fail io.error(folder_path(), :changed) }
  }) catch io.Error(e) {
    fail e.no_effect_error()
  }

  (digests.of(hash), size)
}

// If this fails, the file stays loose and the next start tries again, so the caller needn't know.
pub fn erase_if_loose(id: Str) {
  if not is_loose(id) { return }
  as_cleanup(() => {
    io.remove(path_of(id))

    // Behind a link whose target is gone, the file only seemed to be missing.
    if is_dangling_link(folder_path()) { fail io.error(folder_path(), :missing) }
    database.change(rules.no_caller(), (state, tx) => {
      tx.allow_when_full()
      state.loose_files.remove(id)
    })
  }) catch e {
    Log.line("a file won't be erased until the next start: {e}")
  }
}

// Returns none if the file is gone or has the wrong size. Its bytes may still be wrong, so read
// them through checking.stet.
pub fn open(file: StoredFile) -> io.File? {
  opened = io.open(path_of(file.id)) catch e {
    if e.reason is :missing { return none }
    fail error.other("a stored file can't be opened: {e}")
  }

  size = opened.size() catch e { fail e.no_effect_error() }
  if size == file.size { opened } else { none }
}
