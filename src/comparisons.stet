// The route that compares two runs. It saves nothing, since runs never change and so the same
// question always gets the same report.
import error
import json { Json }
import server/http { Request, SignedIn }
import server/verbs { Verbs }
import ./access
import ./checking { Checker, Wanted }
import ./descriptions { Description }
import ./numeric_text
import ./reports { Check, Compared, NumericCheck, Report }
import ./sources { Source }
import ./state { database, State }
import ./steps { FileName, Files, Step }
import ./table_limits { TooLarge }
import ./tables { Listed, UnknownColumn }
import ./tolerance { Declared }

pub fn add_routes(edit router: http.Router<Text>) {
  // The largest report lists over a million changes, and needs up to half of this memory.
  router.with(
    http.Options { max_body: 1 << 20, cpu: 2s, time_limit: 30m, memory: 1 << 30 },
    group => { group.read("POST /compare", compare) },
  )
}

data Question is Json {
  original: Text,
  reproduction: Text,
  tolerance: Declared? = none,
  file_tolerances: Map<FileName, Declared?> = Map(),  // A null asks for an exact match.
  tables: Map<FileName, Description> = Map(),
  ignore_settings: List<Text> = [],
}

// The general tolerance leaves out supplied files, or it would excuse an edit to a script or to raw
// data, and a changed input would pass for rounding.
fn Question.tolerance_for(self, name: FileName, is_output: Bool) -> Declared? {
  if @file_tolerances.get(name) is some(declared) { return declared }
  if is_output { @tolerance } else { none }
}

// How to compare a file's contents, and under what tolerance.
type Method = as_text(Declared) | as_table(Description, Declared?)

// Returns none if the file has to match exactly.
fn Question.method_for(self, name: FileName, is_output: Bool) -> Method? {
  declared = @tolerance_for(name, is_output)
  if @tables.get(name) is some(description) { return :as_table(description, declared) }
  :as_text(try declared)
}

// Two contents, and how to compare them. Several files may have the same job.
data Job { method: Method, original: Wanted, reproduction: Wanted }

// A file that differs between the runs, and has a tolerance or a description.
data Candidate { name: FileName, job: Job }

// All that a comparison needs of the store, as it was at one moment.
data Plan {
  original: Compared,
  reproduction: Compared,
  candidates: List<Candidate>,
  ignored: Set<Text>,
}

// The tolerance that README.md says the asker has declared for a file.
spec fn declared_for(
  name: FileName,
  question: Question,
  original: [Step],
  reproduction: [Step],
) -> Declared? {
  if question.file_tolerances.get(name) is some(own) { return own }
  if steps.is_written(original, name) or steps.is_written(reproduction, name) {
    question.tolerance
  } else {
    none
  }
}

// Whether the candidate is one file's two different contents, with its own tolerance and any
// description.
spec fn Candidate.is_right_for(
  self,
  state: State,
  question: Question,
  original: [Step],
  reproduction: [Step],
) -> Bool {
  steps.contents(original).get(@name) is some(first)
    and steps.contents(reproduction).get(@name) is some(second)
    and first != second
    and @job.original.digest == first
    and @job.reproduction.digest == second
    and access.has_contents(state, @job.original.file, first)
    and access.has_contents(state, @job.reproduction.file, second)
    and match @job.method {
      :as_text(declared) => not question.tables.has(@name)
        and identical(some(declared), declared_for(@name, question, original, reproduction))
      :as_table(description, declared) => identical(some(description), question.tables.get(@name))
        and identical(declared, declared_for(@name, question, original, reproduction))
    }
}

// No file is excused by a tolerance or a description that wasn't meant for it, and none is denied
// its own.
spec fn are_candidates(
  candidates: [Candidate],
  state: State,
  question: Question,
  original: [Step],
  reproduction: [Step],
) -> Bool {
  opaque
  (every candidate in candidates {
    candidate.is_right_for(state, question, original, reproduction)
  })
    and every name, first in steps.contents(original) {
      if steps.contents(reproduction).get(name) is some(second)
          and first != second
          and (question.tables.has(name)
            or declared_for(name, question, original, reproduction) is not none) {
        any candidate in candidates { candidate.name == name }
      }
    }
}

spec fn is_stored_run(run: Compared, state: State, id: Text) -> Bool {
  run.id == id and state.runs.row(id) is some(stored) and identical(stored.steps, run.steps)
}

fn make_plan(state: State, member: Str, question: Question) -> Plan {
  claim if succeeds {
    is_stored_run(result.original, state, question.original)
      and is_stored_run(result.reproduction, state, question.reproduction)
  }

  claim if succeeds {
    are_candidates(
      result.candidates, state, question, result.original.steps, result.reproduction.steps,
    )
  }

  claim if succeeds {
    every name: Text {
      result.ignored.has(name) == question.ignore_settings.has(name)
    }
  }

  original = error.found(state.runs.get(question.original)).steps
  reproduction = error.found(state.runs.get(question.reproduction)).steps
  candidates = find_candidates(state, member, question, original, reproduction)
  Plan {
    original: Compared { id: question.original, steps: original },
    reproduction: Compared { id: question.reproduction, steps: reproduction },
    candidates,
    ignored: checked_settings(question.ignore_settings, original, reproduction),
  }
}

fn find_candidates(
  state: State,
  member: Str,
  question: Question,
  original: [Step],
  reproduction: [Step],
) -> List<Candidate> {
  claim if succeeds {
    are_candidates(result, state, question, original, reproduction)
  }

  (first_files, second_files) = (steps.contents(original), steps.contents(reproduction))
  check_names("file_tolerances", question.file_tolerances.keys(), first_files, second_files)
  check_names("tables", question.tables.keys(), first_files, second_files)

  (first_writers, second_writers) = (steps.writers(original), steps.writers(reproduction))
  candidates = first_files.filter_map((name, first) => {
    second = try second_files.get(name)
    if first == second { return none }
    is_output = first_writers.has(name) or second_writers.has(name)
    job = Job {
      method: try question.method_for(name, is_output),
      original: Wanted { digest: first, file: access.file_of_run(state, member, first) },
      reproduction: Wanted { digest: second, file: access.file_of_run(state, member, second) },
    }

    Candidate { name, job }
  })

  prove every candidate in candidates {
    candidate.is_right_for(state, question, original, reproduction)
  }

  candidates
}

fn check_names(field: Str, names: [FileName], original: Files, reproduction: Files) {
  for name in names {
    if not original.has(name) and not reproduction.has(name) {
      fail error.with_field(
        error.bad_request("isn't a file of either run", code: "unknown_file"),
        "{field}.{name}",
      )
    }
  }
}

spec fn has_setting(run: [Step], name: Text) -> Bool {
  any step in run { step.settings.has(name) }
}

fn checked_settings(names: [Text], original: [Step], reproduction: [Step]) -> Set<Text> {
  claim succeeds == every name in names {
    has_setting(original, name) or has_setting(reproduction, name)
  }

  wanted = Set.of(names)
  (first, second) = (settings_among(wanted, original), settings_among(wanted, reproduction))
  for name in names {
    if not first.has(name) and not second.has(name) {
      fail error.with_field(
        error.bad_request("isn't a setting of either run", code: "unknown_setting"),
        "ignore_settings.{name}",
      )
    }
  }

  wanted
}

fn settings_among(wanted: Set<Text>, run: [Step]) -> Set<Text> {
  claim every name: Text {
    result.has(name) == (wanted.has(name) and has_setting(run, name))
  }

  var found = Set<Text>()
  for step in run {
    for name, _ in step.settings {
      if wanted.has(name) { found.add(name) }
    }
  }

  found
}

fn run_job(job: Job, edit checker: Checker) -> Check {
  var (first, second) = checker.open_both(job.original, job.reproduction)
  var first_at: Size = 0, second_at: Size = 0
  apply(job.method, () => first.next_at(edit first_at), () => second.next_at(edit second_at))
}

fn apply(method: Method, original: Source, reproduction: Source) -> Check {
  match method {
    :as_text(declared) => :as_text(NumericCheck {
      tolerance: declared,
      first_mismatch: numeric_text.first_mismatch(declared.parsed(), original, reproduction),
    })
    :as_table(description, declared) =>
      :as_table(tables.compare(description, declared, original, reproduction))
  }
}

spec fn is_answer_to(job: Job, answer: Check) -> Bool {
  any run_job(done, _) returned found { done == job and identical(found, answer) }
}

fn check_all(member: Str, candidates: [Candidate]) -> Map<FileName, Check> {
  // Many steps may write the same contents, and reading those again for each could take hours.
  claim before run_job(next, _) {
    every run_job(done, _) returned _ { done != next }
  }

  // Yet each file gets an answer, and it's the one for its own contents and method.
  claim if succeeds {
    every candidate in candidates { result.has(candidate.name) }
  }

  claim if succeeds {
    every name, answer in result {
      any candidate in candidates {
        candidate.name == name and is_answer_to(candidate.job, answer)
      }
    }
  }

  var checks = Map<FileName, Check>(), answers = Map<Job, Check>()
  var checker = Checker(member), listed = Listed()
  for candidate in candidates {
    invariant every run_job(done, _) returned _ { answers.has(done) }
    invariant every job, answer in answers { is_answer_to(job, answer) }

    {
      if not answers.has(candidate.job) {
        answers[candidate.job] = run_job(candidate.job, edit checker)
      }

      if answers[candidate.job] is :as_table(checked) { listed.add(checked) }
    } catch e {
      field = "tables.{candidate.name}"
      fail match e {
        UnknownColumn(unknown) => error.with_field(
          error.bad_request("isn't a column of either table", code: "unknown_column"),
          "{field}.{unknown.field}",
        )
        TooLarge(excess) => error.with_field(excess.error(), field)
        error.Error(other) => other
      }
    }

    checks[candidate.name] = answers[candidate.job]
  }

  checks
}

fn compare(caller: SignedIn<Text>, request: Request, question: Question) -> Report {
  plan = database.read(request, state => make_plan(state, caller.id, question))
  checks = check_all(caller.id, plan.candidates)
  request.compute(() => reports.report(plan.original, plan.reproduction, checks, plan.ignored))
}
