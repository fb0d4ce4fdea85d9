// The organizer's route that moves spare bytes. It returns the new report.
import server/http { Request, Response, SignedIn }
import server/private_rows { Private }
import server/verbs { Verbs }
import ./access { Viewer }
import ./consistency { saved_show, stays_consistent }
import ./draft { Transfer }
import ./receipts
import ./refusals
import ./report { Report }
import ./state { State }

pub fn add_routes(edit router: http.Router<Text>) {
  router.write("POST /shows/:show/transfers", transfer)
}

fn transfer(caller: SignedIn<Text>, request: Request, show: Str, wanted: Transfer) -> Response {
  receipts.write(request, caller, (state, _) => {
    viewer = access.organizer_for(state, caller, show)
    http.json_of(200, save_transfer(edit state, show, viewer, wanted))
  })
}

fn save_transfer(edit state: State, id: Str, viewer: Viewer, wanted: Transfer) -> Report {
  proved require viewer.is_for(state, id)
  claim stays_consistent(old state, state)
  claim state.shows.differs_only_at(old state.shows, id)
  claim saved_show(state, id) is some(show)
    and show.has_name_organizer_and_limit_of(viewer.show)
    and show.budget.keeps_bytes_used_in(viewer.show.budget)

  var edited = copy viewer.show
  (from, to) = wanted.sides() catch e { fail refusals.from_budget(e) }
  edited.budget.reassign(from, to, wanted.bytes) catch e { fail refusals.from_budget(e) }
  state.shows.put(id, Private(id, edited))
  report.of(id, edited)
}
