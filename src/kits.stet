// A kit is what it takes to repeat one step by itself: the step's record, and the files that it
// read. The record has the digests of its outputs, so those needn't be downloaded.
import error
import json { Json }
import server/http { Request, SignedIn }
import server/verbs { Verbs }
import ./access
import ./checking { Checker, Wanted }
import ./runs
import ./state { database }
import ./steps { FileName, Files, Step }
import ./tar

pub fn add_routes(edit router: http.Router<Text>) {
  // Every input is checked before anything is sent, and nothing limits their total size. Other
  // requests get their turns meanwhile.
  router.any_cpu(group => group.stream("GET /runs/:id/steps/:position/kit", download))
}

// What a report says of a kit.
pub data Offer is Json { url: Text, files: Files }

pub fn offer(run_id: Str, position: Int, step: Step) -> Offer {
  Offer { url: "/runs/{run_id}/steps/{position}/kit", files: step.inputs }
}

data Kit { record: Text, inputs: List<(FileName, Wanted)>, recorded_at: Moment }

fn download(
  caller: SignedIn<Text>,
  edit out: http.Stream,
  request: Request,
  id: Str,
  position: Int,
) {
  kit = database.read(request, state => {
    run = error.found(state.runs.get(id))
    step = error.found(run.steps.get(position))
    Kit {
      record: json.encode(runs.record_of(step)) + "\n",
      inputs: step.inputs.map(
        (name, digest) => (
          name,
          Wanted { digest, file: access.file_of_run(state, caller.id, digest) },
        )
      ),
      recorded_at: run.recorded_at,
    }
  })

  var checker = Checker(caller.id)
  for (_, input) in kit.inputs { _ = checker.open(input) }
  out.send_with(
    http.download("step-{position}.tar", []),
    to => write_archive(kit, edit checker, bytes => to.add(bytes)),
  )
}

fn write_archive(kit: Kit, edit checker: Checker, add: fn([u8]) fails error.Error) {
  add(tar.header("step.json", kit.record.size, kit.recorded_at))
  add(kit.record)
  add(tar.padding(kit.record.size))
  for (name, input) in kit.inputs {
    add(tar.header("inputs/{name}", input.file.size, kit.recorded_at))
    var reader = checker.open(input)
    reader.send(0, input.file.size, add)
    add(tar.padding(input.file.size))
  }

  add(tar.ending)
}
