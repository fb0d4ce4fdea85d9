// The organizer's route that makes transfers and accepts the pending build, as one step.
import error
import json { Json }
import server/http { Request, Response, SignedIn }
import server/private_rows { Private }
import server/verbs { Verbs }
import ./access { Viewer }
import ./build { Build }
import ./consistency {
  all_are_consistent, is_consistent, saved_build, saved_pending, saved_show, stays_consistent,
}
import ./draft { Transfer }
import ./intake
import ./ledger { Divided }
import ./receipts
import ./refusals
import ./report
import ./state { database, State }

pub fn add_routes(edit router: http.Router<Text>) {
  router.with(http.Options { cpu: 2s }, group => {
    group.write("POST /shows/:show/pending/accept", accept)
  })
}

type Transfers = List<Transfer> where it.size <= 100, "may have at most 100 transfers"
data Settlement is Json { pending: Int, transfers: Transfers = [] }

fn accept(
  caller: SignedIn<Text>,
  request: Request,
  show: Str,
  body: http.Later<Settlement>,
) -> Response {
  _ = access.organizer_for(database.state(), caller, show)
  wanted = body.read()

  // The search is slow, so it runs before the change. It mustn't refuse for want of a pending
  // build, since a repeat of a settlement that worked has to reach the write.
  early = database.read(request, state => {
    pending = access.organizer_for(state, caller, show).pending_build(state)
    Frozen.of(Divided.of_saved(pending else Build.empty()))
  })

  receipts.write(request, caller, (state, tx) => {
    viewer = access.organizer_for(state, caller, show)
    number = viewer.show.pending.number() else fail refusals.no_pending_build()
    if wanted.pending != number {
      fail error.conflict("the pending build is number {number}", code: "stale_pending")
    }

    pending = viewer.pending_build(state) else panic("a pending number has a build")

    // It may have been uploaded since the search.
    new = if early.build == pending { early } else { Frozen.of(Divided.of_saved(pending)) }
    save_if_it_fits(edit state, show, viewer, new, wanted, tx.now)
  })
}

fn save_if_it_fits(
  edit state: State,
  id: Str,
  viewer: Viewer,
  new: Divided,
  wanted: Settlement,
  now: Moment,
) -> Response {
  proved require viewer.is_for(state, id), saved_pending(state, id) == new.build
  claim stays_consistent(old state, state)

  // It's all or nothing.
  claim state.shows.differs_only_at(old state.shows, id)
  claim (identical(state.shows, old state.shows)
      and identical(state.builds, old state.builds)
      and identical(state.pending, old state.pending)
      and identical(state.receipts, old state.receipts))
    or (saved_show(state, id) is some(show)
      and show.has_terms_of(viewer.show)
      and show.build_number == viewer.show.build_number + 1
      and state.builds.row(id)?.owner == id
      and saved_build(state, id).build == new.build
      and state.pending.row(id) is none)

  // The upload that it settles counts as accepted for a day.
  claim if succeeds and result.status == 201 and viewer.show.pending.upload() is some(upload) {
    state.receipts.row(upload)?.until == now + 24h
  }

  var show = copy viewer.show
  verdict = intake.submit(edit show, viewer.last_build(state), new, wanted.transfers) catch e {
    fail refusals.from_budget(e)
  }

  match take verdict {
    :refused(problems) => refusals.over_budget(wanted.pending, problems)
    :accepted(accepted) => {
      state.builds.put(id, Private(id, accepted))
      state.pending.remove(id)
      state.shows.put(id, Private(id, show))
      prove if all_are_consistent(old state) { is_consistent(state, id) }
      reply = json.encode(report.of(id, show))
      receipts.issue(edit state, viewer.show.pending.upload(), id, reply, now)
      http.json(201, reply)
    }
  }
}
