// The route that says what uploading the pending build right now would come to.
import json { Json }
import server/http { Request, SignedIn }
import server/verbs { Verbs }
import ./access
import ./breakdown
import ./draft { Draft, Problem, Transfer }
import ./intake
import ./ledger { Divided }
import ./plan
import ./report { Member, Reserve }
import ./state { database, Show, State }

pub fn add_routes(edit router: http.Router<Text>) {
  router.with(http.Options { cpu: 2s }, group => group.read("GET /shows/:show/pending", get))
}

pub data Forecast is Json {
  pending: Int,
  limit: Int,
  reachable: Int,
  problems: List<Problem>,
  reserve: Reserve,
  members: List<Member>,
  plan: List<Transfer>?,
}

data Dropped is http.Query { drop: List<Text> }

fn get(caller: SignedIn<Text>, request: Request, show: Str, dropped: Dropped) -> Forecast {
  database.read(request, state => for_caller(state, caller, show, dropped.drop))
}

// `dropped` are the names of the scenes to leave out.
pub fn for_caller(state: State, caller: SignedIn<Text>, id: Str, dropped: [Text]) -> Forecast {
  viewer = access.viewer_for(state, caller, id)
  pending = viewer.pending_build(state) else fail breakdown.no_pending_build()
  kept = pending.without(dropped) else fail breakdown.no_such_scene()
  of(viewer.show, intake.draft_for(viewer.show, viewer.last_build(state), Divided.of_saved(kept)))
}

fn of(show: Show, draft: Draft) -> Forecast {
  Forecast {
    pending: show.refusals,
    limit: draft.limit,
    reachable: draft.totals.reachable,
    problems: draft.problems(),
    reserve: report.reserve_in(draft),
    members: report.members_in(draft, show),
    plan: plan.for_draft(draft),
  }
}
