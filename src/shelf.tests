import tasks
import server/scenarios {
  count_files_containing, kill, power_loss, set_disk_fault, start, stored_rows, wait,
}
import ./clients { sign_up, upload, with_server }
import ./fates { Fate, befall_only_copy }
import ./samples { digest_of }

with scenarios

const contents = "the only copy of some data"

test "the same bytes sent several times at once are kept once, and erased when they're deleted" {
  with_server(() => {
    ann = sign_up("ann")
    statuses = simulate(only: [], () => tasks.map_index(3, _ => upload(ann, contents).status()))
    expect statuses.sorted() == [200, 200, 201]
    expect count_files_containing(contents) == 1
    expect ann.delete("/files/{digest_of(contents)}").status() == 204
    expect count_files_containing(contents) == 0
  })
}

test "whatever fails, after a restart a file is on disk exactly if it's listed" {
  with_server(() => {
    ann = sign_up("ann")
    path = "/files/{digest_of(contents)}"
    is_deleting = each(false, true)
    if is_deleting { _ = upload(ann, contents) }
    reply = simulate(() => if is_deleting { ann.delete(path) } else { upload(ann, contents) })
    power_loss()
    start([])

    listed = ann.get("/files").int_at("files.size")
    if reply.end is :status(201) { expect listed == 1 }
    if reply.end is :status(204) { expect listed == 0 }
    expect count_files_containing(contents) == listed
    if listed == 1 { expect ann.get(path).body == contents }
  })
}

test "an upload that's refused after it has arrived leaves nothing on the disk" {
  with_server(() => {
    ann = sign_up("ann")
    statuses = tasks.map_index(2, i => {
      if i == 0 { return upload(ann.with_slow_body(4s), contents).status() }
      _ = tasks.sleep(2s)
      ann.post("/logout", "").status()
    })

    expect statuses == [401, 204]
    expect count_files_containing(contents) == 0 and stored_rows("loose_files").is_empty()
  })
}

test "nor does one that's abandoned" {
  with_server(() => {
    ann = sign_up("ann")
    replies = tasks.map_index(2, i => {
      if i == 0 {
        return upload(ann.with_slow_body(20s).with_timeout(4s), contents).end is :gave_up
      }

      _ = tasks.sleep(2s)
      stored_rows("loose_files").size == 1
    })

    wait(2m)
    expect replies == [true, true] and stored_rows("loose_files").is_empty()
  })
}

test "an upload whose change failed to sync keeps its file, if that change was saved after all" {
  with_server(() => {
    ann = sign_up("ann")
    set_disk_fault(:error_after(each(0..8)), optional: true)
    _ = upload(ann, contents)
    kill()
    set_disk_fault(:ok)
    start([])
    listed = ann.get("/files").int_at("files.size")
    expect count_files_containing(contents) == listed
    if listed == 1 {
      expect ann.get("/files/{digest_of(contents)}").body == contents
    }
  })
}

test "a full disk refuses an upload" {
  with_server(() => {
    ann = sign_up("ann")
    set_disk_fault(:full)
    expect upload(ann, contents).status() == 507
    set_disk_fault(:ok)
    expect ann.get("/files").int_at("files.size") == 0 and count_files_containing(contents) == 0
  })
}

test "whatever befell the first copy, each member who uploads the file gets one sound copy" {
  with_server(() => {
    (ann, bo) = (sign_up("ann"), sign_up("bo"))
    digest = upload(ann, contents).text_at("sha256")
    if each(false, true) {
      run = `{"title":"t","steps":[{"name":"a","inputs":{"x":"DIGEST"}}]}`
      expect ann.post("/runs", run.replace("DIGEST", digest)).status() == 201
    }

    befall_only_copy(
      contents,
      each(Fate.intact, Fate.lost, Fate.cut_short(0), Fate.cut_short(2), Fate.added_to),
    )
    for (member, status, copies) in [(ann, 200, 1), (bo, 201, 2)] {
      expect upload(member, contents).status() == status
      expect count_files_containing(contents) == copies
      expect member.get("/files/{digest}").body == contents
    }
  })
}
