// The organizer's routes that add and remove a show's members. Each returns the new report.
import error
import json { Json }
import server/http { Request, Response, SignedIn }
import server/private_rows { Private }
import server/verbs { Verbs }
import ./access { Viewer }
import ./consistency { all_are_consistent, is_consistent, saved_show, stays_consistent }
import ./intake { agrees }
import ./ledger
import ./receipts
import ./refusals
import ./report { Report }
import ./state { State }

const max_members = 32

pub fn add_routes(edit router: http.Router<Text>) {
  router.write("POST /shows/:show/members", add)

  // This may save a whole build again, so it gets as long as an upload does.
  router.with(http.Options { cpu: 2s }, group => {
    group.write("DELETE /shows/:show/members/:name", remove)
  })
}

data NewMember is Json { name: Text }

fn add(caller: SignedIn<Text>, request: Request, show: Str, new: NewMember) -> Response {
  receipts.write(request, caller, (state, tx) => {
    viewer = access.organizer_for(state, caller, show)

    // `by_name` would take a name with an @ for an unconfirmed address. Here it's only a handle.
    account = tx.members.any_by_name(new.name)
      else fail error.conflict("nobody has joined by that name", code: "no_such_account")
    http.json_of(201, save_new_member(edit state, show, viewer, account.name, account.id))
  })
}

fn save_new_member(edit state: State, id: Str, viewer: Viewer, name: Str, account: Str) -> Report {
  proved require viewer.is_for(state, id)
  claim stays_consistent(old state, state)
  claim state.shows.differs_only_at(old state.shows, id)
  claim saved_show(state, id) is some(show)
    and show.has_name_organizer_and_limit_of(viewer.show)
    and show.budget.keeps_bytes_used_in(viewer.show.budget)

  var edited = copy viewer.show
  edited.add_member(name, account) catch e { fail refusals.from_budget(e) }
  if edited.accounts.size > max_members {
    fail error.conflict("a show may have at most {max_members} members", code: "too_many_members")
  }

  state.shows.put(id, Private(id, edited))
  report.of(id, edited)
}

fn remove(caller: SignedIn<Text>, request: Request, show: Str, name: Str) -> Response {
  receipts.write(request, caller, (state, _) => {
    viewer = access.organizer_for(state, caller, show)
    if error.found(viewer.show.accounts.get(name)) == viewer.show.organizer {
      fail error.conflict("the organizer can't be removed", code: "is_organizer")
    }

    http.json_of(200, save_removal(edit state, show, viewer, name))
  })
}

fn save_removal(edit state: State, id: Str, viewer: Viewer, name: Str) -> Report {
  proved require viewer.is_for(state, id)
  claim stays_consistent(old state, state)
  claim state.shows.differs_only_at(old state.shows, id)
  claim saved_show(state, id) is some(show)
    and show.has_name_organizer_and_limit_of(viewer.show)
    and show.budget.keeps_bytes_used_in(viewer.show.budget)

  var edited = copy viewer.show, last = viewer.last_build(state)

  // A scene that reaches no piece has no charge, but still needs its owner.
  if last.build.scenes.any(scene => scene.owner == name) { fail refusals.owns_scenes() }
  edited.remove_member(name) catch e { fail refusals.from_budget(e) }

  spec before = last
  has_changed = ledger.pass_holds_to_reserve(edit last.lines, name)
  prove if agrees(viewer.show, before) { agrees(edited, last) } by {
    consistency.passing_holds_on_agrees(viewer.show, before, edited, last, name)
  }

  if viewer.pending_build(state) is some(pending)
      and pending.scenes.any(scene => scene.owner == name) {
    edited.pending = edited.pending.ended()
    state.pending.remove(id)
  }

  // A build is large, so it's only saved again if it has changed.
  if has_changed { state.builds.put(id, Private(id, last)) }
  state.shows.put(id, Private(id, edited))
  prove if all_are_consistent(old state) { is_consistent(state, id) }
  report.of(id, edited)
}
