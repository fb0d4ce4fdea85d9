// The organizer's route that makes transfers and accepts the pending build, as one step.
import error
import json { Json }
import server/http { Request, Response, SignedIn }
import server/verbs { Verbs }
import ./acceptance { Offer }
import ./access
import ./build { Build }
import ./draft { Transfer }
import ./ledger { Divided }
import ./receipts
import ./refusals
import ./state { database }

pub fn add_routes(edit router: http.Router<Text>) {
  router.with(http.Options { cpu: 2s }, group => {
    group.write("POST /shows/:show/pending/accept", accept)
  })
}

type Transfers = List<Transfer> where it.size <= 100, "may have at most 100 transfers"
data Settlement is Json { pending: Int, transfers: Transfers = [] }

fn accept(
  caller: SignedIn<Text>,
  request: Request,
  show: Str,
  body: http.Later<Settlement>,
) -> Response {
  _ = access.organizer_for(database.state(), caller, show)
  wanted = body.read()

  // The search is slow, so it runs before the change. It mustn't refuse for want of a pending
  // build, since a repeat of a settlement that worked has to reach the write.
  early = database.read(request, state => {
    pending = access.organizer_for(state, caller, show).pending_build(state)
    Frozen.of(Divided.of_saved(pending else Build.empty()))
  })

  receipts.write(request, caller, (state, tx) => {
    viewer = access.organizer_for(state, caller, show)
    number = viewer.show.pending.number() else fail refusals.no_pending_build()
    if wanted.pending != number {
      fail error.conflict("the pending build is number {number}", code: "stale_pending")
    }

    pending = viewer.pending_build(state) else panic("a pending number has a build")

    // It may have been uploaded since the search.
    new = if early.build == pending { early } else { Frozen.of(Divided.of_saved(pending)) }
    offer: Offer = :settlement(wanted.transfers)
    match acceptance.accept_if_it_fits(edit state, show, viewer, new, offer, tx.now) {
      :accepted(report) => http.json(201, report)
      :over_budget(problems) => refusals.over_budget(number, problems)
    }
  })
}
