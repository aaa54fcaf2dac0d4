// Looks up a question's two runs, and chooses the files whose contents have to be compared.
import error
import ./access
import ./checking { Wanted }
import ./questions { Method, Question, check_file_names, checked_settings }
import ./reports { Compared }
import ./state { State }
import ./steps { FileName, Step }
import ./tolerance { Declared }

// Two contents, and how to compare them. Several files may have the same job.
pub data Job { method: Method, original: Wanted, reproduction: Wanted }

// A file that differs between the runs, and has a tolerance or a description.
pub data Candidate { name: FileName, job: Job }

// All that a comparison needs of the store, as it was at one moment.
pub data Plan {
  original: Compared,
  reproduction: Compared,
  candidates: List<Candidate>,
  ignored: Set<Text>,
}

// The tolerance that README.md says the asker has declared for a file.
spec fn declared_for(
  name: FileName,
  question: Question,
  original: [Step],
  reproduction: [Step],
) -> Declared? {
  if question.file_tolerances.get(name) is some(own) { return own }
  if steps.is_written(original, name) or steps.is_written(reproduction, name) {
    question.tolerance
  } else {
    none
  }
}

// Whether the candidate is one file's two different contents, with its own tolerance and any
// description.
spec fn Candidate.is_right_for(
  self,
  state: State,
  question: Question,
  original: [Step],
  reproduction: [Step],
) -> Bool {
  steps.contents(original).get(@name) is some(first)
    and steps.contents(reproduction).get(@name) is some(second)
    and first != second
    and @job.original.digest == first
    and @job.reproduction.digest == second
    and access.has_contents(state, @job.original.file, first)
    and access.has_contents(state, @job.reproduction.file, second)
    and match @job.method {
      :as_text(declared) => not question.tables.has(@name)
        and identical(some(declared), declared_for(@name, question, original, reproduction))
      :as_table(description, declared) => identical(some(description), question.tables.get(@name))
        and identical(declared, declared_for(@name, question, original, reproduction))
    }
}

// No file is excused by a tolerance or a description that wasn't meant for it, and none is denied
// its own.
spec fn are_candidates(
  candidates: [Candidate],
  state: State,
  question: Question,
  original: [Step],
  reproduction: [Step],
) -> Bool {
  opaque
  (every candidate in candidates {
    candidate.is_right_for(state, question, original, reproduction)
  })
    and every name, first in steps.contents(original) {
      if steps.contents(reproduction).get(name) is some(second)
          and first != second
          and (question.tables.has(name)
            or declared_for(name, question, original, reproduction) is not none) {
        any candidate in candidates { candidate.name == name }
      }
    }
}

spec fn is_stored_run(run: Compared, state: State, id: Text) -> Bool {
  run.id == id and state.runs.row(id) is some(stored) and identical(stored.steps, run.steps)
}

pub fn make_plan(state: State, member: Str, question: Question) -> Plan {
  claim if succeeds {
    is_stored_run(result.original, state, question.original)
      and is_stored_run(result.reproduction, state, question.reproduction)
  }

  claim if succeeds {
    are_candidates(
      result.candidates, state, question, result.original.steps, result.reproduction.steps,
    )
  }

  claim if succeeds {
    every name: Text {
      result.ignored.has(name) == question.ignore_settings.has(name)
    }
  }

  original = error.found(state.runs.get(question.original)).steps
  reproduction = error.found(state.runs.get(question.reproduction)).steps
  candidates = find_candidates(state, member, question, original, reproduction)
  Plan {
    original: Compared { id: question.original, steps: original },
    reproduction: Compared { id: question.reproduction, steps: reproduction },
    candidates,
    ignored: checked_settings(question.ignore_settings, original, reproduction),
  }
}

fn find_candidates(
  state: State,
  member: Str,
  question: Question,
  original: [Step],
  reproduction: [Step],
) -> List<Candidate> {
  claim if succeeds {
    are_candidates(result, state, question, original, reproduction)
  }

  (first_files, second_files) = (steps.contents(original), steps.contents(reproduction))
  check_file_names("file_tolerances", question.file_tolerances.keys(), first_files, second_files)
  check_file_names("tables", question.tables.keys(), first_files, second_files)

  (first_writers, second_writers) = (steps.writers(original), steps.writers(reproduction))
  candidates = first_files.filter_map((name, first) => {
    second = try second_files.get(name)
    if first == second { return none }
    is_output = first_writers.has(name) or second_writers.has(name)
    job = Job {
      method: try question.method_for(name, is_output),
      original: Wanted { digest: first, file: access.file_of_run(state, member, first) },
      reproduction: Wanted { digest: second, file: access.file_of_run(state, member, second) },
    }

    Candidate { name, job }
  })

  prove every candidate in candidates {
    candidate.is_right_for(state, question, original, reproduction)
  }

  candidates
}
