// The route that compares two runs. It saves nothing, since runs never change and so the same
// question always gets the same report.
import server/http { Request, SignedIn }
import server/verbs { Verbs }
import ./jobs
import ./plans
import ./questions { Question }
import ./reports { Report }
import ./state { database }

pub fn add_routes(edit router: http.Router<Text>) {
  // The largest report lists over a million changes, and needs up to half of this memory.
  router.with(
    http.Options { max_body: 1 << 20, cpu: 2s, time_limit: 30m, memory: 1 << 30 },
    group => { group.read("POST /compare", compare) },
  )
}

fn compare(caller: SignedIn<Text>, request: Request, question: Question) -> Report {
  plan = database.read(request, state => plans.make_plan(state, caller.id, question))
  checks = jobs.check_all(caller.id, plan.candidates)
  request.compute(() => reports.report(plan.original, plan.reproduction, checks, plan.ignored))
}
