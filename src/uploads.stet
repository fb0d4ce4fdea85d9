// The route that takes a new build. `decide` says what becomes of it.
import error
import server/http { Request, Response, SignedIn }
import server/members { Members }
import server/private_rows { Private }
import server/verbs { Verbs }
import ./acceptance
import ./access { Viewer }
import ./build { Build, Manifest, Name }
import ./consistency {
  all_are_consistent, has_every_owner, is_consistent, saved_pending, saved_show, stays_consistent,
}
import ./draft { Problem }
import ./ledger { Divided }
import ./receipts { KeyedUpload }
import ./refusals
import ./state { database, Show, State }

pub fn add_routes(edit router: http.Router<Text>) {
  router.with(
    http.Options { max_body: 8 << 20, cpu: 2s, caller_kinds: ["_", "team_key"] },
    group => { group.write("POST /shows/:show/builds", upload) },
  )
}

data Upload { show: Text, keyed: KeyedUpload?, search: Search }

// A build isn't searched if one of its scenes is a non-member's. That case has the scene's
// position.
type Search = done(Frozen<Divided>) | skipped(Size)

// A repeat and an accepted build each have a report, in JSON.
type Outcome = repeat(Text) | accepted(Text) | pending(number: Int, problems: List<Problem>)

fn upload(
  caller: SignedIn<Text>,
  request: Request,
  show: Str,
  sent: http.Body,
  body: http.Later<Manifest>,
) -> Response {
  keyed = receipts.upload_of(request, caller, sent.bytes)

  // The search is slow, so it runs before the change. Checking the caller and the owners first
  // limits who can start one, and how many shares it makes.
  viewer = access.uploader_for(database.state(), database.members(), caller, show)
  manifest = body.read()
  search: Search = match find_non_member(manifest.scenes.map(scene => scene.owner), viewer.show) {
    none => :done(request.compute(() => {
      linked = build.link(manifest) catch e { fail refusals.from_link(e) }
      Frozen.of(Divided(linked))
    }))

    // The key is checked first, since this owner may have been removed after it was used.
    some(at) if keyed is not none => :skipped(at)
    some(at) => fail not_a_member(at)
  }

  save(request, caller, Upload { show, keyed, search })
}

// Makes each check in turn, and then the upload's edits. It fails if the upload is refused for any
// reason but its size. A pending build is large, so it's only copied in if it can be saved.
fn decide(
  edit state: State,
  accounts: Members,
  caller: SignedIn<Text>,
  sent: Upload,
  now: Moment,
  can_save_pending: Bool,
) -> Outcome {
  claim stays_consistent(old state, state)
  claim state.shows.differs_only_at(old state.shows, sent.show)
  claim if fails or result is :repeat(_) { identical(state, old state) }
  claim if succeeds {
    saved_show(old state, sent.show) is some(earlier)
      and saved_show(state, sent.show) is some(show)
      and show.has_name_organizer_and_limit_of(earlier)
      and show.budget.keeps_bytes_used_in(earlier.budget)
  }

  claim if succeeds and can_save_pending and result is :pending(number, _) {
    saved_show(state, sent.show) is some(show)
      and show.pending.number() == number
      and show.pending.upload() == sent.keyed
  }

  // Nothing is accepted or left pending under a key that has a receipt.
  claim if succeeds and result is not :repeat(_) {
    receipts.is_unused(old state, sent.keyed?.0, now)
  }

  viewer = access.uploader_for(state, accounts, caller, sent.show)
  if first_report(state, viewer, sent, now) is some(report) { return :repeat(report) }
  receipts.check_unused(state, sent.keyed?.0, now)

  new = match sent.search {
    :done(divided) => divided
    :skipped(at) => fail not_a_member(at)
  }

  // An owner may have been removed during the search.
  if find_non_member(new.build.scenes.map(scene => scene.owner), viewer.show) is some(at) {
    fail not_a_member(at)
  }

  match acceptance.accept_if_it_fits(edit state, sent.show, viewer, new, :upload(sent.keyed), now) {
    :accepted(report) => :accepted(report)
    :over_budget(problems) => {
      if can_save_pending {
        keep_as_pending(edit state, sent.show, viewer, new.build, sent.keyed)
      }

      :pending(viewer.show.pending.next_number(), problems)
    }
  }
}

// Saves what `decide` does. The store has two kinds of change, and each can save only one outcome:
// - A `write` checks the key against the sender's other writes, and then uses it up. So it goes
//   first, and saves an accepted build. It saves nothing if it refuses its request.
// - A plain `change` knows no keys, and saves a pending build.
fn save(request: Request, caller: SignedIn<Text>, sent: Upload) -> Response {
  loop {
    response = database.write(request, caller, (state, tx) => {
      outcome = decide(edit state, tx.members, caller, sent, tx.now, can_save_pending: false)
      if outcome is not :accepted(_) { tx.rollback() }
      outcome.response()
    }) catch e {
      return repeat_despite(e, caller, sent)
    }

    if response.status != 409 { return response }
    outcome = database.change(caller, (state, tx) => {
      again = decide(edit state, tx.members, caller, sent, tx.now, can_save_pending: true)
      if again is :accepted(_) { tx.rollback() }
      again
    })

    // It only goes round again if another request made the build fit between the two.
    if outcome is not :accepted(_) { return outcome.response() }
  }
}

// The store may refuse a key before `decide` runs, though the upload has a receipt. It may not have
// kept the reply, or the organizer may have settled her own upload under the same key.
fn repeat_despite(refusal: error.Error, caller: SignedIn<Text>, sent: Upload) -> Response {
  if refusal.code is not "key_reused" | "already_done" { fail refusal }

  // This looks in a change, since the receipt may be too new for `database.state()`.
  report = database.change(caller, (state, tx) => {
    viewer = access.uploader_for(state, tx.members, caller, sent.show)
    first_report(state, viewer, sent, tx.now) else fail refusal
  })

  Outcome.repeat(report).response()
}

fn Outcome.response(self) -> Response {
  match self {
    :repeat(report) => http.json(201, report).as_repeat()
    :accepted(report) => http.json(201, report)
    :pending(number, problems) => refusals.over_budget(number, problems)
  }
}

// What this very upload was told, if it has been accepted or settled in the last day.
fn first_report(state: State, viewer: Viewer, sent: Upload, now: Moment) -> Text? {
  viewer.report_in(try receipts.find(state, try sent.keyed, now))
}

fn keep_as_pending(
  edit state: State,
  id: Str,
  viewer: Viewer,
  refused: Build,
  keyed: KeyedUpload?,
) {
  proved require viewer.is_for(state, id), has_every_owner(viewer.show, refused)
  claim stays_consistent(old state, state)

  // It changes the pending build, and nothing else.
  claim identical(state.builds, old state.builds)
    and identical(state.receipts, old state.receipts)
    and state.shows.differs_only_at(old state.shows, id)
  claim identical(saved_pending(state, id), some(refused))
  claim saved_show(state, id) is some(show)
    and identical(show, Show { ..viewer.show, pending: show.pending })
    and show.pending.number() == viewer.show.pending.next_number()
    and show.pending.upload() == keyed

  show = Show { ..viewer.show, pending: viewer.show.pending.replaced(keyed) }
  state.pending.put(id, Private(id, refused))
  state.shows.put(id, Private(id, show))
  prove if all_are_consistent(old state) { is_consistent(state, id) }
}

// Returns the position of the first owner who isn't one of the show's members.
fn find_non_member(owners: [Name], show: Show) -> Size? {
  claim (result is none) == every owner in owners { show.budget.allowances.has(owner) }

  owners.find_where(owner => not show.budget.allowances.has(owner))
}

fn not_a_member(scene: Size) -> error.Error {
  error.with_field(
    error.conflict("isn't a member of the show", code: "not_a_member"),
    "scenes[{scene}].owner",
  )
}
