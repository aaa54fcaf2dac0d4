// The route that compares two runs. It saves nothing, since runs never change and so the same
// question always gets the same report.
import error
import json { Json }
import server/http { Request, SignedIn }
import server/verbs { Verbs }
import ./access
import ./numeric_text
import ./reports { Compared, NumericCheck, Report }
import ./shelf
import ./state { database, State, StoredFile }
import ./steps { FileName }
import ./tolerance { Declared }

pub fn add_routes(edit router: http.Router<Text>) {
  router.with(http.Options { max_body: 1 << 20, cpu: 2s, time_limit: 30m }, group => {
    group.read("POST /compare", compare)
  })
}

data Question is Json {
  original: Text,
  reproduction: Text,
  tolerance: Declared? = none,
  file_tolerances: Map<FileName, Declared?> = Map(),  // A null asks for an exact match.
}

// The general tolerance leaves out supplied files, or it would excuse an edit to a script or to raw
// data, and a changed input would pass for rounding.
fn Question.tolerance_for(self, name: FileName, is_output: Bool) -> Declared? {
  if @file_tolerances.get(name) is some(declared) { return declared }
  if is_output { @tolerance } else { none }
}

// A file that differs between the runs, and has a tolerance.
data Candidate {
  name: FileName,
  declared: Declared,
  original: StoredFile,
  reproduction: StoredFile,
}

// All that a comparison needs of the store, as it was at one moment.
data Plan { original: Compared, reproduction: Compared, candidates: List<Candidate> }

fn make_plan(state: State, member: Str, question: Question) -> Plan {
  original = error.found(state.runs.get(question.original)).steps
  reproduction = error.found(state.runs.get(question.reproduction)).steps
  (first_files, second_files) = (steps.contents(original), steps.contents(reproduction))
  for name, _ in question.file_tolerances {
    if not first_files.has(name) and not second_files.has(name) {
      fail error.with_field(
        error.bad_request("isn't a file of either run", code: "unknown_file"),
        "file_tolerances.{name}",
      )
    }
  }

  (first_writers, second_writers) = (steps.writers(original), steps.writers(reproduction))
  candidates = first_files.filter_map((name, first) => {
    second = try second_files.get(name)
    if first == second { return none }
    is_output = first_writers.has(name) or second_writers.has(name)
    Candidate {
      name,
      declared: try question.tolerance_for(name, is_output),
      original: access.file_of_run(state, member, first),
      reproduction: access.file_of_run(state, member, second),
    }
  })

  Plan {
    original: Compared { id: question.original, steps: original },
    reproduction: Compared { id: question.reproduction, steps: reproduction },
    candidates,
  }
}

fn check_numbers(candidate: Candidate) -> NumericCheck {
  (first, second) = (shelf.open(candidate.original), shelf.open(candidate.reproduction))
  var first_at: Size = 0, second_at: Size = 0
  first_mismatch = numeric_text.first_mismatch(
    candidate.declared.parsed(),
    () => shelf.next_chunk(first, edit first_at),
    () => shelf.next_chunk(second, edit second_at),
  )

  NumericCheck { tolerance: candidate.declared, first_mismatch }
}

fn compare(caller: SignedIn<Text>, request: Request, question: Question) -> Report {
  plan = database.read(request, state => make_plan(state, caller.id, question))
  checks = Map.of(plan.candidates, candidate => (candidate.name, check_numbers(candidate)))
  request.compute(() => reports.report(plan.original, plan.reproduction, checks))
}
