// The researchers' routes for a closed study.
import error
import server/http { Request, Staff }
import server/verbs { Verbs }
import ./paging { Listing, Wanted }
import ./report { Answers, Comparisons, ListenerThresholds, Results }
import ./state { database }

// The largest study can need more than a request usually gets. largest.tests tries the worst cases.
pub const max_memory = 512 << 20

pub fn add_routes(edit router: http.Router<Text>) {
  claim before http.Router.adds(_, route, _) { route.entry is :staff }

  router.read("GET /studies/:id/listeners/:name/answers", show_answers)
  router.with(http.Options { cpu: 60s, memory: max_memory, time_limit: 120s }, group => {
    group.read("GET /studies/:id/results", show_results)
    group.read("GET /studies/:id/thresholds", list_thresholds)
    group.read("GET /studies/:id/comparison", show_comparison)
  })
}

fn show_answers(_: Staff<Text>, request: Request, id: Str, name: Str) -> Answers {
  listener = error.found(database.members().any_by_name(name))
  database.read(request, state => report.answers(state, id, listener.id))
}

fn show_results(_: Staff<Text>, request: Request, id: Str) -> Results {
  database.read(request, state => report.results(state, id))
}

fn list_thresholds(
  _: Staff<Text>,
  request: Request,
  id: Str,
  wanted: Wanted,
) -> Listing<ListenerThresholds> {
  database.read(request, state => report.thresholds(state, id, wanted))
}

// No setting's name is empty, so a missing baseline is refused as an unknown one is, once the study
// is known to have closed.
data Compared is http.Query { baseline: Text = "", without: List<Text> = [] }

fn show_comparison(_: Staff<Text>, request: Request, id: Str, asked: Compared) -> Comparisons {
  members = database.members()
  without = asked.without.map(name => members.any_by_name(name)?.id)
  database.read(request, state => report.comparisons(state, id, asked.baseline, without))
}
