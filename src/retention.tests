// Members upload, record, read and delete, one at a time and all at once, and a plain model of who
// holds what says how each request has to be answered.
import concurrency_check { Call, Timing }
import tasks
import server/scenarios { TestClient, count_files_containing, kill, set_disk_fault, start }
import ./clients { run_json, sign_up, upload, with_server }
import ./samples { digest_of }

with scenarios

type Member = ann | bo
type File = raw | model

// To record is to add a run that reads the file, and to retract is to delete such a run.
type Verb = upload | download | delete | record | retract
data Action { member: Member, verb: Verb, file: File }

fn contents_of(file: File) -> Text { "the_contents_of_{file}" }

data Model { uploads: Set<(Member, File)> = Set(), runs: List<(Member, File)> = [] }

// Makes the change, and returns the status that the server has to give.
fn Model.apply(edit self, action: Action) -> Int {
  own = (action.member, action.file)
  is_published = @runs.any(run => run.1 == action.file)
  is_readable = is_published or @uploads.has(own)
  match action.verb {
    :upload => if @uploads.add(own) { 201 } else { 200 }
    :download => if is_readable { 200 } else { 404 }
    :delete => {
      if not is_readable { return 404 }
      if not @uploads.has(own) { return 403 }
      if is_published { return 409 }
      @uploads.swap_remove(own)
      204
    }
    :record => {
      if not is_readable { return 409 }
      @runs.push(own)
      201
    }
    :retract => {
      @runs.remove(@runs.find(own) else return 404)
      204
    }
  }
}

data Answer { status: Int, new_run: Text? }

fn send(client: TestClient, action: Action, run_id: Str) -> Answer {
  contents = contents_of(action.file)
  reply = match action.verb {
    :upload => upload(client, contents)
    :download => client.get("/files/{digest_of(contents)}")
    :delete => client.delete("/files/{digest_of(contents)}")
    :record => client.post("/runs", run_json("a: x={contents} ->"))
    :retract => client.delete("/runs/{run_id}")
  }

  if action.verb is :download and reply.status() == 200 { expect reply.body == contents }
  has_recorded = action.verb is :record and reply.status() == 201
  Answer { status: reply.status(), new_run: if has_recorded { reply.text_at("id") } else { none } }
}

// One series of requests, and the runs that it has recorded and not yet retracted.
data Caller { runs: List<(Action, Text)> = [] }

// Returns none if there's no run to retract.
fn Caller.act(edit self, members: [TestClient], action: Action) -> Call<Action, Answer>? {
  run_id = if action.verb is :retract {
    @runs.remove(try @runs.find_where(run => run.0 == Action { ..action, verb: :record })).1
  } else {
    copy ""
  }

  call = concurrency_check.call(
    action,
    Timing {},
    _ => send(members[Int(action.member)], action, run_id),
  )
  if call.result?.new_run is some(id) { @runs.push((action, id)) }
  call
}

// Each upload has one copy on the disk, and a deleted one has none.
fn check_disk(members: [TestClient]) {
  for file in File.all {
    holders = members.count(member => member.get("/files").contains(digest_of(contents_of(file))))
    expect count_files_containing(contents_of(file)) == holders
  }
}

const first_upload = Action { member: :ann, verb: :upload, file: :raw }

type Actions = List<Action?> where it.size <= 24  // A none is a crash.

test "one request after another agrees with the model" (actions: Actions) {
  with_server(() => {
    members = [sign_up("ann"), sign_up("bo")]
    var model = Model {}, caller = Caller {}
    expect send(members[0], first_upload, "").status == model.apply(first_upload)
    for next in actions {
      if next is some(action) {
        if caller.act(members, action) is some(call) {
          expect call.result?.status == model.apply(action)
        }
      } else {
        kill()
        start([])
      }
    }

    check_disk(members)
  })
}

test "requests at the same time agree with the model in some order" (
  plans: [[(Member, Verb); 4]; 3],
) {
  with_server(() => {
    members = [sign_up("ann"), sign_up("bo")]
    var model = Model {}
    expect send(members[0], first_upload, "").status == model.apply(first_upload)
    calls = concurrency_check.merge(simulate(only: [], () => tasks.map_index(3, i => {
      var caller = Caller {}
      plans[i].filter_map(((member, verb)) => caller.act(members, Action {
        member,
        verb,
        file: :raw,
      }))
    })))

    expect concurrency_check.find_violation(
      model,
      calls,
      (state, call) => call.result?.status == state.apply(call.request),
    ) is none
    check_disk(members)
  })
}

test "an upload that's deleted as it arrives is erased at once" {
  with_server(() => {
    ann = sign_up("ann")
    set_disk_fault(:slow(40ms))
    delay = 50ms * each(0..12)
    simulate(only: [], () => _ = tasks.map_index(2, i => {
      if i == 0 { return upload(ann, contents_of(:raw)) }
      _ = tasks.sleep(delay)
      ann.delete("/files/{digest_of(contents_of(:raw))}")
    }))

    check_disk([ann])
  })
}
