// The routes that record, find, show and delete runs.
import error
import format
import json { Json, RawJson }
import server/http { Request, Response, SignedIn }
import server/verbs { Verbs }
import ./access
import ./digests { Digest }
import ./paging { PageSize }
import ./state { database, Run, State }
import ./steps { BadRecord, FileName, Files, Step, StepName }

const max_record_bytes = 4 << 20
const max_record_bytes_per_member = 64 << 20
const max_runs_per_member = 10_000

pub fn add_routes(edit router: http.Router<Text>) {
  router.with(http.Options { max_body: max_record_bytes, cpu: 2s }, group => {
    group.write("POST /runs", record)
    group.read("GET /runs", list)
    group.read("GET /runs/:id", show)
    group.read("GET /runs/:id/lineage", show_lineage)
    group.write("DELETE /runs/:id", delete)
  })
}

// A step as clients write and read it.
pub data StepRecord is Json {
  name: StepName,
  settings: Map<Text, RawJson> = Map(),
  inputs: Files = Files(),
  outputs: Files = Files(),
}

pub fn record_of(step: Step) -> StepRecord {
  var settings = Map<Text, RawJson>()
  for name, value in step.settings { settings[name] = setting_json(value) }
  StepRecord { name: step.name, settings, inputs: step.inputs, outputs: step.outputs }
}

pub fn setting_json(value: Str) -> RawJson {
  RawJson.read_json(value) else panic("a stored setting is JSON")
}

// Whether the step is what the client sent, apart from whitespace and the order of keys.
spec fn is_as_given(step: Step, given: StepRecord) -> Bool {
  step.name == given.name
    and step.inputs == given.inputs
    and step.outputs == given.outputs
    and every name: Text { step.settings.has(name) == given.settings.has(name) }
    and every name, value in given.settings {
      step.settings.get(name) == json.sort_keys(value.text())
    }
}

fn step_of(given: StepRecord, position: Int) -> Step {
  claim if succeeds { is_as_given(result, given) }

  var settings = Map<Text, Text>()
  for name, value in given.settings {
    settings[name] = json.sort_keys(value.text()) else fail error.with_field(
      error.bad_request(
        "repeats a key, has half a surrogate pair or is over 100 levels deep",
        code: "bad_setting",
      ),
      "steps[{position}].settings.{name}",
    )
  }

  Step { name: given.name, settings, inputs: given.inputs, outputs: given.outputs }
}

type Title = Text where 1 <= it.size <= 1_000
type StepRecords = List<StepRecord> where 1 <= it.size <= 10_000
data NewRun is Json { title: Title, steps: StepRecords }

fn checked_steps(new: NewRun) -> List<Step> {
  claim if succeeds {
    steps.is_well_linked(result) and result.size == new.steps.size
  }

  claim if succeeds {
    every i, step in result { is_as_given(step, new.steps[i]) }
  }

  var found = List<Step>()
  for position, given in new.steps { found.push(step_of(given, position)) }
  steps.check_links(found) catch BadRecord(bad) {
    fail error.with_field(error.bad_request("{bad.flaw.message}", code: "{bad.flaw}"), bad.field)
  }

  found
}

fn record(caller: SignedIn<Text>, request: Request, new: NewRun) -> Response {
  (run_steps, record_bytes) = request.compute(() => (checked_steps(new), json.encode(new).size))
  database.write(request, caller, (state, tx) => {
    check_quota(state, tx.user_id, record_bytes)
    check_files(state, tx.user_id, run_steps)
    author_name = error.found(tx.members.get(tx.user_id)).name
    run = Run {
      author: tx.user_id,
      author_name,
      title: new.title,
      recorded_at: tx.now,
      steps: Frozen.of(run_steps),
      record_bytes,
    }

    id = tx.new_id()
    state.runs.insert(id, run)
    http.json_of(201, summary(id, run))
  })
}

fn check_quota(state: State, member: Str, record_bytes: Size) {
  if state.runs.count_by(it => it.author, member) >= max_runs_per_member
      or state.runs.sum_by(it => it.author, member) + record_bytes > max_record_bytes_per_member {
    fail error.forbidden("you have too many runs, so delete some first", code: "over_quota")
  }
}

spec fn may_refer_to(state: State, member: Text, digest: Digest) -> Bool {
  state.uploads.count_in(:under(digest)) > 0 and access.may_read(state, member, digest)
}

fn check_files(state: State, member: Str, run_steps: [Step]) {
  spec digests = steps.all_digests(run_steps)
  claim succeeds == every digest in digests { may_refer_to(state, member, digest) }

  // Someone else's private upload gets the same answer as a file that nobody has uploaded.
  claim if fails refusal {
    digests.first_where(digest => not may_refer_to(state, member, digest)) is some(first)
      and identical(refusal, missing_file(first))
  }

  for digest in steps.all_digests(run_steps) {
    if access.readable_file(state, member, digest) is none { fail missing_file(digest) }
  }
}

fn missing_file(digest: Digest) -> error.Error {
  error.with_field(error.conflict("hasn't been uploaded", code: "missing_file"), digest)
}

data RunSummary is Json {
  id: Text,
  title: Text,
  author: Text,
  recorded_at: Moment,
  step_count: Int,
}

fn summary(id: Str, run: Run) -> RunSummary {
  RunSummary {
    id,
    title: run.title,
    author: run.author_name,
    recorded_at: run.recorded_at,
    step_count: run.steps.size,
  }
}

data RunQuery {
  file: Digest? = none,
  mine: Bool = false,
  from: Text = "",
  limit: PageSize = paging.usual_size,
}

RunQuery is http.Query { null_is_none = false }

data RunList { runs: List<RunSummary>, next: Text? }
RunList is Json { writes_null = true }

fn list(caller: SignedIn<Text>, request: Request, query: RunQuery) -> RunList {
  database.read(request, state => {
    (from, limit) = (query.from, query.limit)
    page = if query.file is some(digest) {
      state.runs.all_with_key(it => it.file, digest).page(from, limit, (id, run) => {
        if query.mine and run.author != caller.id { none } else { summary(id, run) }
      })
    } else if query.mine {
      state.runs
        .all_with_key(it => it.author, caller.id)
        .page(from, limit, (id, run) => summary(id, run))
    } else {
      state.runs.all().page(from, limit, (id, run) => summary(id, run))
    }

    RunList { runs: page.items, next: page.next }
  })
}

data RunView is Json { summary: format.Flat<RunSummary>, steps: List<StepRecord> }

fn show(_: SignedIn<Text>, request: Request, id: Str) -> RunView {
  database.read(request, state => {
    run = error.found(state.runs.get(id))
    RunView { summary: format.Flat(summary(id, run)), steps: run.steps.map(record_of) }
  })
}

data OfFile is http.Query { name: FileName }
data LineageView is Json { steps: List<StepRecord>, sources: Files }

fn show_lineage(_: SignedIn<Text>, request: Request, id: Str, file: OfFile) -> LineageView {
  database.read(request, state => {
    run = error.found(state.runs.get(id))
    found = error.found(steps.lineage(run.steps, file.name))
    LineageView {
      steps: found.positions.map(position => record_of(run.steps[position])),
      sources: found.sources,
    }
  })
}

fn delete(caller: SignedIn<Text>, request: Request, id: Str) -> Response {
  database.write(request, caller, (state, tx) => {
    access.check_may_delete_run(state, tx.user_id, id)
    state.runs.remove(id)
    http.empty(204)
  })
}
