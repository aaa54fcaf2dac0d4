// Reads the files that a comparison's plan has chosen, and compares their contents.
import error
import ./checking { Checker }
import ./numeric_text
import ./plans { Candidate, Job }
import ./questions { Method }
import ./reports { Check, NumericCheck }
import ./sources { Source }
import ./steps { FileName }
import ./table_limits { TooLarge }
import ./tables { Listed, UnknownColumn }

// `name` is the file to blame if its table is refused.
fn run_job(job: Job, name: FileName, edit checker: Checker) -> Check {
  var (first, second) = checker.open_both(job.original, job.reproduction)
  var first_at: Size = 0, second_at: Size = 0
  apply(
    job.method,
    () => first.next_at(edit first_at),
    () => second.next_at(edit second_at),
  ) catch e {
    fail match e {
      UnknownColumn(unknown) => unknown.refusal(name)
      TooLarge(excess) => excess.refusal(name)
      error.Error(other) => other
    }
  }
}

fn apply(method: Method, original: Source, reproduction: Source) -> Check {
  match method {
    :as_text(declared) => :as_text(NumericCheck {
      tolerance: declared,
      first_mismatch: numeric_text.first_mismatch(declared.parsed(), original, reproduction),
    })
    :as_table(description, declared) =>
      :as_table(tables.compare(description, declared, original, reproduction))
  }
}

spec fn is_answer_to(job: Job, answer: Check) -> Bool {
  any run_job(done, _, _) returned found { done == job and identical(found, answer) }
}

pub fn check_all(member: Str, candidates: [Candidate]) -> Map<FileName, Check> {
  // Many steps may write the same contents, and reading those again for each could take hours.
  claim before run_job(next, _, _) {
    every run_job(done, _, _) returned _ { done != next }
  }

  // Yet each file gets an answer, and it's the one for its own contents and method.
  claim if succeeds {
    every candidate in candidates { result.has(candidate.name) }
  }

  claim if succeeds {
    every name, answer in result {
      any candidate in candidates {
        candidate.name == name and is_answer_to(candidate.job, answer)
      }
    }
  }

  var checks = Map<FileName, Check>(), answers = Map<Job, Check>()
  var checker = Checker(member), listed = Listed()
  for candidate in candidates {
    invariant every run_job(done, _, _) returned _ { answers.has(done) }
    invariant every job, answer in answers { is_answer_to(job, answer) }

    if not answers.has(candidate.job) {
      answers[candidate.job] = run_job(candidate.job, candidate.name, edit checker)
    }

    check_fits_report(answers[candidate.job], candidate.name, edit listed)
    checks[candidate.name] = answers[candidate.job]
  }

  checks
}

// Files that share a job each have an entry in the report, so each of them counts.
fn check_fits_report(answer: Check, name: FileName, edit listed: Listed) {
  :as_table(checked) = answer else return
  listed.add(checked) catch TooLarge(excess) { fail excess.refusal(name) }
}
