// The organizer's routes for a show's members, allowances and limit. Each returns the new report.
import error
import json { Json }
import server/http { Request, Response, SignedIn }
import server/private_rows { Private }
import server/verbs { Verbs }
import ./access { Viewer }
import ./budget { SizeLimit }
import ./consistency { all_are_consistent, is_consistent, saved_show, stays_consistent }
import ./draft { Transfer }
import ./intake { agrees }
import ./ledger
import ./receipts
import ./refusals
import ./report
import ./state { Show, State }

const max_members = 32

pub fn add_routes(edit router: http.Router<Text>) {
  router.write("POST /shows/:show/members", add_member)
  router.write("POST /shows/:show/transfers", transfer)
  router.write("POST /shows/:show/limit", change_limit)

  // This may save a whole build again, so it gets as long as an upload does.
  router.with(http.Options { cpu: 2s }, group => {
    group.write("DELETE /shows/:show/members/:name", remove_member)
  })
}

data NewMember is Json { name: Text }

fn add_member(caller: SignedIn<Text>, request: Request, show: Str, new: NewMember) -> Response {
  receipts.write(request, caller, (state, tx) => {
    viewer = access.organizer_for(state, caller, show)

    // `by_name` would take a name with an @ for an unconfirmed address. Here it's only a handle.
    account = tx.members.any_by_name(new.name)
      else fail error.conflict("nobody has joined by that name", code: "no_such_account")
    save_with(edit state, show, viewer, account.name, account.id)
  })
}

fn save_with(edit state: State, id: Str, viewer: Viewer, name: Str, account: Str) -> Response {
  proved require viewer.is_for(state, id)
  claim stays_consistent(old state, state)
  claim state.shows.differs_only_at(old state.shows, id)
  claim saved_show(state, id) is some(show)
    and show.has_terms_of(viewer.show)
    and show.budget.keeps_bytes_used_in(viewer.show.budget)

  var edited = copy viewer.show
  edited.add_member(name, account) catch e { fail refusals.from_budget(e) }
  if edited.accounts.size > max_members {
    fail error.conflict("a show may have at most {max_members} members", code: "too_many_members")
  }

  save(edit state, id, edited, 201)
}

fn remove_member(caller: SignedIn<Text>, request: Request, show: Str, name: Str) -> Response {
  receipts.write(request, caller, (state, _) => {
    viewer = access.organizer_for(state, caller, show)
    if error.found(viewer.show.accounts.get(name)) == viewer.show.organizer {
      fail error.conflict("the organizer can't be removed", code: "is_organizer")
    }

    save_without(edit state, show, viewer, name)
  })
}

fn save_without(edit state: State, id: Str, viewer: Viewer, name: Str) -> Response {
  proved require viewer.is_for(state, id)
  claim stays_consistent(old state, state)
  claim state.shows.differs_only_at(old state.shows, id)
  claim saved_show(state, id) is some(show)
    and show.has_terms_of(viewer.show)
    and show.budget.keeps_bytes_used_in(viewer.show.budget)

  var edited = copy viewer.show, last = viewer.last_build(state)

  // A scene that reaches no piece has no charge, but still needs its owner.
  if last.build.scenes.any(scene => scene.owner == name) { fail refusals.owns_scenes() }
  edited.remove_member(name) catch e { fail refusals.from_budget(e) }

  spec before = last
  has_changed = ledger.pass_holds_to_reserve(edit last.lines, name)
  prove if agrees(viewer.show, before) { agrees(edited, last) } by {
    consistency.passing_holds_on_agrees(viewer.show, before, edited, last, name)
  }

  if viewer.pending_build(state) is some(pending)
      and pending.scenes.any(scene => scene.owner == name) {
    edited.pending = edited.pending.ended()
    state.pending.remove(id)
  }

  // A build is large, so it's only saved again if it has changed.
  if has_changed { state.builds.put(id, Private(id, last)) }
  state.shows.put(id, Private(id, edited))
  prove if all_are_consistent(old state) { is_consistent(state, id) }
  http.json_of(200, report.of(id, edited))
}

fn transfer(caller: SignedIn<Text>, request: Request, show: Str, wanted: Transfer) -> Response {
  receipts.write(request, caller, (state, _) => {
    var edited = access.organizer_for(state, caller, show).show
    (from, to) = wanted.sides() catch e { fail refusals.from_budget(e) }
    edited.budget.reassign(from, to, wanted.bytes) catch e { fail refusals.from_budget(e) }
    save(edit state, show, edited, 200)
  })
}

data NewLimit is Json { limit: SizeLimit, scale: Bool = false }

fn change_limit(
  caller: SignedIn<Text>,
  request: Request,
  show: Str,
  body: http.Later<NewLimit>,
) -> Response {
  receipts.write(request, caller, (state, _) => {
    viewer = access.organizer_for(state, caller, show)
    save_with_limit(edit state, show, viewer, body.read())
  })
}

fn save_with_limit(edit state: State, id: Str, viewer: Viewer, wanted: NewLimit) -> Response {
  proved require viewer.is_for(state, id)
  claim identical(state, State { ..old state, shows: state.shows })
    and state.shows.differs_only_at(old state.shows, id)
  claim if fails or result.status != 200 { identical(state.shows, old state.shows) }
  claim saved_show(state, id) is some(show)
    and identical(show, Show { ..viewer.show, budget: show.budget })
    and identical(show.budget.totals, viewer.show.budget.totals)
    and show.budget.keeps_bytes_used_in(viewer.show.budget)
  claim stays_consistent(old state, state)

  var edited = copy viewer.show
  if wanted.scale {
    edited.budget.scale_to(wanted.limit) catch e { return refusals.cannot_scale(e.problems) }
  } else {
    edited.budget.change_limit(wanted.limit) catch e { fail refusals.from_budget(e) }
  }

  save(edit state, id, edited, 200)
}

fn save(edit state: State, id: Str, show: Show, status: http.Success) -> Response {
  state.shows.put(id, Private(id, show))
  http.json_of(status, report.of(id, show))
}
