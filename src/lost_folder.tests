// The folder that holds the uploads' contents goes away while the server runs.
import file_details
import io
import server/scenarios { TestClient, kill, start }
import ./clients { sign_up, upload, with_server }
import ./main
import ./samples { digest_of }

with scenarios

const folder: Path = "data/files"

fn has_file(member: TestClient, contents: Str) -> Bool {
  reply = member.get("/files/{digest_of(contents)}")
  reply.status() == 200 and reply.body == contents
}

test "uploads and mending go on once the folder has been removed" {
  with_server(() => {
    ann = sign_up("ann")
    for contents in ["a", "b"] { _ = upload(ann, contents) }
    io.remove_tree(folder)
    expect upload(ann, "a").status() == 200 and upload(ann, "c").status() == 201
    for _ in 0..2 {
      expect has_file(ann, "a") and has_file(ann, "c")
      refusal = ann.get("/files/{digest_of("b")}")
      expect refusal.status() == 409 and refusal.text_at("error") == "damaged_file"
      kill()
      start([])
    }
  })
}

const target: Path = "/disk/files"
const elsewhere: Path = "/disk/away"

// Runs a server whose folder is a link to `target`.
fn with_linked_folder(scene: fn()) {
  scenarios.run(main.main, autostart: false, settings: ["MORE_DATA=/disk"], () => {
    io.make_folders("data")
    io.make_folders(target)
    file_details.make_symlink(target, folder)
    start([])
    scene()
  })
}

test "uploads fail while a link's target is gone, and work again once it's back" {
  with_linked_folder(() => {
    ann = sign_up("ann")
    _ = upload(ann, "a")
    io.rename(target, elsewhere)
    expect upload(ann, "a").status() == 500 and upload(ann, "c").status() == 500
    expect file_details.link_target(folder) == "/disk/files" and not io.exists(target)

    io.rename(elsewhere, target)
    expect upload(ann, "c").status() == 201 and has_file(ann, "a") and has_file(ann, "c")
  })
}
