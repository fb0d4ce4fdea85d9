// Saves a build as a show's accepted one. Uploads and settlements both come here.
import json
import server/private_rows { Private }
import ./access { Viewer }
import ./consistency {
  all_are_consistent, has_every_owner, is_consistent, saved_build, saved_pending, saved_show,
  stays_consistent,
}
import ./draft { Problem, Transfer }
import ./intake
import ./ledger { Divided }
import ./receipts { KeyedUpload }
import ./refusals
import ./report
import ./state { State }

// How the build comes to be offered: by an upload, which may have a key, or by settling the pending
// build with these transfers.
pub type Offer = upload(KeyedUpload?) | settlement(List<Transfer>)

// An accepted build has the show's new report, in JSON.
pub type Outcome = accepted(Text) | over_budget(List<Problem>)

pub fn accept_if_it_fits(
  edit state: State,
  id: Str,
  viewer: Viewer,
  new: Divided,
  offer: Offer,
  now: Moment,
) -> Outcome {
  proved require viewer.is_for(state, id)
  proved require match offer {
    :upload(_) => has_every_owner(viewer.show, new.build)
    :settlement(_) => saved_pending(state, id) == new.build
  }

  claim stays_consistent(old state, state)

  // It's all or nothing.
  claim state.shows.differs_only_at(old state.shows, id)
  claim if fails or result is :over_budget(_) { identical(state, old state) }
  claim if succeeds and result is :accepted(_) {
    saved_show(state, id) is some(show)
      and show.has_name_organizer_and_limit_of(viewer.show)
      and show.build_number == viewer.show.build_number + 1
      and state.builds.row(id)?.owner == id
      and saved_build(state, id).build == new.build
      and state.pending.row(id) is none
      and (offer is :settlement(_) or show.budget.keeps_bytes_used_in(viewer.show.budget))
  }

  // The upload counts as accepted for a day, even if it's a settlement that accepts it.
  claim if succeeds and result is :accepted(_) {
    match offer {
      :upload(keyed) => if keyed is some(upload) { state.receipts.row(upload)?.until == now + 24h }
      :settlement(_) => if viewer.show.pending.upload() is some(upload) {
        state.receipts.row(upload)?.until == now + 24h
      }
    }
  }

  (upload, transfers): (KeyedUpload?, [Transfer]) = match offer {
    :upload(keyed) => (keyed, [])
    :settlement(wanted) => (viewer.show.pending.upload(), wanted)
  }

  var show = copy viewer.show
  verdict = intake.submit(edit show, viewer.last_build(state), new, transfers) catch e {
    fail refusals.from_budget(e)
  }

  match take verdict {
    :refused(problems) => :over_budget(problems)
    :accepted(accepted) => {
      state.builds.put(id, Private(id, accepted))
      state.pending.remove(id)
      state.shows.put(id, Private(id, show))
      prove if all_are_consistent(old state) { is_consistent(state, id) }
      reply = json.encode(report.of(id, show))
      receipts.issue(edit state, upload, id, reply, now)
      :accepted(reply)
    }
  }
}
