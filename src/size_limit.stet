// The organizer's route that changes a show's limit. It returns the new report.
import json { Json }
import server/http { Request, Response, SignedIn }
import server/private_rows { Private }
import server/verbs { Verbs }
import ./access { Viewer }
import ./budget { SizeLimit, WouldNotFit }
import ./consistency { saved_show, stays_consistent }
import ./receipts
import ./refusals
import ./report { Report }
import ./state { Show, State }

pub fn add_routes(edit router: http.Router<Text>) {
  router.write("POST /shows/:show/limit", change)
}

data NewLimit is Json { limit: SizeLimit, scale: Bool = false }

fn change(
  caller: SignedIn<Text>,
  request: Request,
  show: Str,
  body: http.Later<NewLimit>,
) -> Response {
  receipts.write(request, caller, (state, _) => {
    viewer = access.organizer_for(state, caller, show)
    changed = save_new_limit(edit state, show, viewer, body.read()) catch WouldNotFit { problems } {
      return refusals.cannot_scale(problems)
    }

    http.json_of(200, changed)
  })
}

fn save_new_limit(edit state: State, id: Str, viewer: Viewer, wanted: NewLimit) -> Report {
  proved require viewer.is_for(state, id)
  claim stays_consistent(old state, state)
  claim identical(state, State { ..old state, shows: state.shows })
    and state.shows.differs_only_at(old state.shows, id)
  claim if fails { identical(state.shows, old state.shows) }
  claim saved_show(state, id) is some(show)
    and identical(show, Show { ..viewer.show, budget: show.budget })
    and identical(show.budget.totals, viewer.show.budget.totals)
    and show.budget.keeps_bytes_used_in(viewer.show.budget)

  var edited = copy viewer.show
  if wanted.scale {
    edited.budget.scale_to(wanted.limit)
  } else {
    edited.budget.change_limit(wanted.limit) catch e { fail refusals.from_budget(e) }
  }

  state.shows.put(id, Private(id, edited))
  report.of(id, edited)
}
