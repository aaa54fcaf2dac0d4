// The folder that holds the uploads' contents goes away while the server runs.
import file_details
import io
import tasks
import server/scenarios { TestClient, count_files_containing, kill, power_loss, start, stored_rows }
import ./clients { sign_up, upload, with_server }
import ./main
import ./samples { digest_of }

with scenarios

const folder: Path = "data/files"

fn has_file(member: TestClient, contents: Str) -> Bool {
  reply = member.get("/files/{digest_of(contents)}")
  reply.status() == 200 and reply.body == contents
}

test "uploads and mending go on once the folder has been removed" {
  with_server(() => {
    ann = sign_up("ann")
    for contents in ["a", "b"] { _ = upload(ann, contents) }
    io.remove_tree(folder)
    expect upload(ann, "a").status() == 200 and upload(ann, "c").status() == 201
    for _ in 0..2 {
      expect has_file(ann, "a") and has_file(ann, "c")
      refusal = ann.get("/files/{digest_of("b")}")
      expect refusal.status() == 409 and refusal.text_at("error") == "damaged_file"
      kill()
      start([])
    }
  })
}

const target: Path = "/disk/files"
const elsewhere: Path = "/disk/away"

// Runs a server whose folder is a link to `target`.
fn with_linked_folder(scene: fn()) {
  scenarios.run(main.main, autostart: false, settings: ["MORE_DATA=/disk"], () => {
    io.make_folders("data")
    io.make_folders(target)
    file_details.make_symlink(target, folder)
    start([])
    scene()
  })
}

test "uploads fail while a link's target is gone, and work again once it's back" {
  with_linked_folder(() => {
    ann = sign_up("ann")
    _ = upload(ann, "a")
    io.rename(target, elsewhere)
    expect upload(ann, "a").status() == 500 and upload(ann, "c").status() == 500
    expect file_details.link_target(folder) == "/disk/files" and not io.exists(target)

    io.rename(elsewhere, target)
    expect upload(ann, "c").status() == 201 and has_file(ann, "a") and has_file(ann, "c")
  })
}

const sample = "the only copy of some data"

type Loss = removed | moved | replaced

fn lose(path: Path, loss: Loss) {
  if loss is :removed { io.remove_tree(path) } else { io.rename(path, "{path}.old") }
  if loss is :replaced { io.make_folders(path) }
}

// Loses the folder at `path` before an upload, or while it's arriving. Returns whether it
// succeeded.
fn check_upload_despite(ann: TestClient, path: Path, loss: Loss, is_midway: Bool) -> Bool {
  if not is_midway { lose(path, loss) }
  is_stored = tasks.map_index(2, i => {
    if i == 0 {
      return upload(ann.with_slow_body(4s), sample).status() == 201
    }

    _ = tasks.sleep(2s)
    if is_midway { lose(path, loss) }
    false
  })[0]

  expect has_file(ann, sample) == is_stored
  expect ann.get("/files").int_at("files.size") == Int(is_stored)
  expect count_files_containing(sample) == Int(is_stored)
  is_stored
}

test "however and whenever the folder is lost, an upload can be downloaded or leaves nothing" {
  with_server(() => {
    (ann, is_midway) = (sign_up("ann"), each(false, true))
    expect check_upload_despite(ann, folder, each(Loss.all), is_midway) or is_midway
    expect stored_rows("loose_files").is_empty()
    expect upload(ann, sample).status() is 200 | 201 and has_file(ann, sample)
  })
}

test "so it is if a link's target is lost, and then nothing is made in its place" {
  with_linked_folder(() => {
    (loss, is_midway) = (each(Loss.all), each(false, true))
    _ = check_upload_despite(sign_up("ann"), target, loss, is_midway)
    expect is_midway or stored_rows("loose_files").is_empty()
    expect file_details.link_target(folder) == "/disk/files"
    expect io.exists(target) == (loss is :replaced)
  })
}

test "nor is a folder made in place of the store's, where the next start wouldn't find its files" {
  with_server(() => {
    ann = sign_up("ann")
    expect not check_upload_despite(ann, "data", :moved, false) and not io.exists("data")
  })
}

test "whatever fails as several members make the folder again, each acknowledged upload lasts" {
  with_server(() => {
    members = [sign_up("ann"), sign_up("bob")]
    _ = upload(members[0], sample)
    io.remove_tree(folder)
    replies = simulate(() => tasks.map_index(2, i => upload(members[i], sample)))
    power_loss()
    start([])

    for i, reply in replies {
      if reply.end is :status(200 | 201) { expect has_file(members[i], sample) }
    }

    expect count_files_containing(sample) == members.count(member => has_file(member, sample))
    for member in members { expect upload(member, sample).status() is 200 | 201 }
  })
}

test "and if nothing fails, they all succeed" {
  with_server(() => {
    ann = sign_up("ann")
    io.remove_tree(folder)
    statuses = simulate(only: [], () => tasks.map_index(3, i => upload(ann, "{i}").status()))
    expect statuses == [201, 201, 201]
  })
}

test "a file that's deleted while its disk is away is erased at the next start" {
  with_linked_folder(() => {
    ann = sign_up("ann")
    _ = upload(ann, sample)
    io.rename(target, elsewhere)
    expect ann.delete("/files/{digest_of(sample)}").status() == 204
    io.rename(elsewhere, target)
    kill()
    start([])
    expect count_files_containing(sample) == 0 and stored_rows("loose_files").is_empty()
  })
}
