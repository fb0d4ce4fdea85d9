// The route that says what uploading the pending build right now would come to.
import json { Json }
import server/http { Request, SignedIn }
import server/verbs { Verbs }
import ./access
import ./consistency { saved_build, saved_pending, saved_show }
import ./draft { Draft, Problem, Transfer }
import ./intake
import ./ledger { Divided }
import ./plan
import ./refusals
import ./report { Member, Reserve }
import ./state { database, Show, State }

pub fn add_routes(edit router: http.Router<Text>) {
  router.with(http.Options { cpu: 2s }, group => group.read("GET /shows/:show/pending", get))
}

pub data Forecast is Json {
  pending: Int,
  limit: Int,
  reachable: Int,
  problems: List<Problem>,
  reserve: Reserve,
  members: List<Member>,
  plan: List<Transfer>?,
}

data Dropped is http.Query { drop: List<Text> }

fn get(caller: SignedIn<Text>, request: Request, show: Str, dropped: Dropped) -> Forecast {
  database.read(request, state => for_caller(state, caller, show, dropped.drop))
}

// `dropped` are the names of the scenes to leave out.
pub fn for_caller(state: State, caller: SignedIn<Text>, id: Str, dropped: [Text]) -> Forecast {
  // It's of the saved pending build, less those scenes, and the show as it's saved now.
  claim if succeeds {
    saved_show(state, id) is some(show)
      and saved_pending(state, id) is some(pending)
      and if pending.without(dropped) returns some(kept) and Divided.of_saved(kept) returns new {
        if intake.preview(show, saved_build(state, id), new) returns preview {
          result.shows(preview.draft, show)
        }
      }
  }

  viewer = access.viewer_for(state, caller, id)
  pending = viewer.pending_build(state) else fail refusals.no_pending_build()
  kept = pending.without(dropped) else fail refusals.no_such_scene()
  preview = intake.preview(viewer.show, viewer.last_build(state), Divided.of_saved(kept))
  of(viewer.show, preview.draft)
}

// Whether this has the draft's problems and plan, and the figures that a report would give it.
spec fn Forecast.shows(self, draft: Draft, show: Show) -> Bool {
  @pending == show.pending.number()
    and @limit == draft.limit
    and @reachable == draft.totals.reachable
    and (if draft.problems() returns problems { @problems == problems })
    and (if plan.for_draft(draft) returns planned { @plan == planned })
    and (if report.reserve_in(draft) returns reserve { @reserve == reserve })
    and (if report.members_in(draft, show) returns members { @members == members })
}

fn of(show: Show, draft: Draft) -> Forecast {
  claim result.shows(draft, show)

  Forecast {
    pending: show.pending.number() else panic("a pending build has a number"),
    limit: draft.limit,
    reachable: draft.totals.reachable,
    problems: draft.problems(),
    reserve: report.reserve_in(draft),
    members: report.members_in(draft, show),
    plan: plan.for_draft(draft),
  }
}
