import tasks
import server/scenarios { count_files_containing, power_loss, set_disk_fault, start }
import ./clients { sign_up, upload, with_server }
import ./samples { digest_of }

with scenarios

const contents = "the only copy of some data"

test "the same bytes sent several times at once are kept once, and erased when they're deleted" {
  with_server(() => {
    ann = sign_up("ann")
    statuses = simulate(only: [], () => tasks.map_index(3, _ => upload(ann, contents).status()))
    expect statuses.sorted() == [200, 200, 201]
    expect count_files_containing(contents) == 1
    expect ann.delete("/files/{digest_of(contents)}").status() == 204
    expect count_files_containing(contents) == 0
  })
}

test "whatever fails, after a restart a file is on disk exactly if it's listed" {
  with_server(() => {
    ann = sign_up("ann")
    path = "/files/{digest_of(contents)}"
    is_deleting = each(false, true)
    if is_deleting { _ = upload(ann, contents) }
    reply = simulate(() => if is_deleting { ann.delete(path) } else { upload(ann, contents) })
    power_loss()
    start([])

    listed = ann.get("/files").int_at("files.size")
    if reply.end is :status(201) { expect listed == 1 }
    if reply.end is :status(204) { expect listed == 0 }
    expect count_files_containing(contents) == listed
    if listed == 1 { expect ann.get(path).body == contents }
  })
}

test "a full disk refuses an upload" {
  with_server(() => {
    ann = sign_up("ann")
    set_disk_fault(:full)
    expect upload(ann, contents).status() == 507
    set_disk_fault(:ok)
    expect ann.get("/files").int_at("files.size") == 0 and count_files_containing(contents) == 0
  })
}
