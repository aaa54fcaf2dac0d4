// The route that compares two runs. It saves nothing, since runs never change and so the same
// question always gets the same report.
import error
import json { Json }
import server/http { Request, SignedIn }
import server/verbs { Verbs }
import ./divergence
import ./reports { Report }
import ./state { database }

pub fn add_routes(edit router: http.Router<Text>) {
  router.with(http.Options { cpu: 2s, time_limit: 30m }, group => {
    group.read("POST /compare", compare)
  })
}

data Question is Json { original: Text, reproduction: Text }

fn compare(_: SignedIn<Text>, request: Request, question: Question) -> Report {
  (original, reproduction) = database.read(request, state => {
    (
      error.found(state.runs.get(question.original)).steps,
      error.found(state.runs.get(question.reproduction)).steps,
    )
  })

  close = Set<Text>()
  request.compute(() => reports.report(divergence.find(original, reproduction, close), close))
}
