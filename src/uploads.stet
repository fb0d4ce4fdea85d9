// The route that checks a new build, and saves it as accepted if it fits, or else as pending.
import error
import server/http { Request, Response, SignedIn }
import server/private_rows { Private }
import server/verbs { Verbs }
import ./acceptance
import ./access { Viewer }
import ./build { Manifest, Name }
import ./consistency {
  all_are_consistent, is_consistent, saved_pending, saved_show, stays_consistent,
}
import ./draft { Problem }
import ./intake
import ./ledger { Divided }
import ./receipts { KeyedUpload }
import ./refusals
import ./state { database, Show, State }

pub fn add_routes(edit router: http.Router<Text>) {
  router.with(
    http.Options { max_body: 8 << 20, cpu: 2s, caller_kinds: ["_", "team_key"] },
    group => { group.write("POST /shows/:show/builds", upload) },
  )
}

fn upload(
  caller: SignedIn<Text>,
  request: Request,
  show: Str,
  sent: http.Body,
  body: http.Later<Manifest>,
) -> Response {
  keyed = receipts.upload_of(request, caller, sent.bytes)

  // A key that has a receipt is refused whatever was sent, so a repeat is told apart here. This
  // looks in a change, since the receipt may be too new for `database.state()`.
  judge(caller, request, show, body, keyed) catch e {
    if e.status != 409 { fail e }
    repeated = keyed else fail e
    first = database.change(caller, (state, tx) => {
      viewer = access.uploader_for(state, tx.members, caller, show)
      viewer.report_in(receipts.find(state, repeated, tx.now) else fail e)
    })

    http.json(201, first).as_repeat()
  }
}

fn judge(
  caller: SignedIn<Text>,
  request: Request,
  show: Str,
  body: http.Later<Manifest>,
  keyed: KeyedUpload?,
) -> Response {
  // The search is slow, so it runs before the change. Checking the caller and the owners first
  // limits who can start one, and how many shares it makes.
  checked = access.uploader_for(database.state(), database.members(), caller, show).show
  manifest = body.read()
  check_owners(manifest.scenes.map(scene => scene.owner), checked) catch e {
    if keyed is none { fail e }

    // An owner may have been removed since this key was used, and only a write looks at the key.
    return receipts.write(request, caller, (_, _) => fail e)
  }

  divided = request.compute(() => {
    linked = build.link(manifest) catch e { fail refusals.from_link(e) }
    Frozen.of(Divided(linked))
  })

  // A write that refuses its request saves nothing, so a pending build takes a second change. The
  // write goes first, since it answers a repeat of an accepted upload. Each decides afresh, and
  // this only goes round again if another request made the build fit between the two.
  loop {
    response = receipts.write(request, caller, (state, tx) => {
      viewer = access.uploader_for(state, tx.members, caller, show)

      // One may have been removed since they were first checked.
      check_owners(divided.build.scenes.map(scene => scene.owner), viewer.show)
      outcome =
        acceptance.accept_if_it_fits(edit state, show, viewer, divided, :upload(keyed), tx.now)
      if outcome is :accepted(report) { return http.json(201, report) }

      tx.rollback()  // This lets the request write again.
      http.empty(409)
    })

    if response.status != 409 { return response }
    refused = database.change(caller, (state, tx) => {
      viewer = access.uploader_for(state, tx.members, caller, show)
      receipts.check_unused(state, keyed?.0, tx.now)
      keep_if_over_budget(edit state, show, viewer, divided, keyed)
    })

    if refused is some((number, problems)) { return refusals.over_budget(number, problems) }
  }
}

// Makes the build the show's pending one, unless it fits. This returns its number and its problems.
fn keep_if_over_budget(
  edit state: State,
  id: Str,
  viewer: Viewer,
  new: Divided,
  keyed: KeyedUpload?,
) -> (Int, List<Problem>)? {
  proved require viewer.is_for(state, id)
  claim stays_consistent(old state, state)

  // It changes the pending build, and nothing else.
  claim identical(state.builds, old state.builds)
    and identical(state.receipts, old state.receipts)
    and state.shows.differs_only_at(old state.shows, id)
  claim saved_show(state, id) is some(show)
    and identical(show, Show { ..viewer.show, pending: show.pending })

  claim if succeeds and result is some((number, _)) {
    number == viewer.show.pending.next_number()
      and identical(saved_pending(state, id), some(new.build))
      and saved_show(state, id) is some(show)
      and show.pending.number() == number
      and show.pending.upload() == keyed
  }

  check_owners(new.build.scenes.map(scene => scene.owner), viewer.show)
  problems = intake.preview(viewer.show, viewer.last_build(state), new).draft.problems()
  if problems.is_empty() { return none }

  var show = copy viewer.show
  number = show.pending.replace(keyed)
  state.pending.put(id, Private(id, new.build))
  state.shows.put(id, Private(id, show))
  prove if all_are_consistent(old state) { is_consistent(state, id) }
  (number, problems)
}

fn check_owners(owners: [Name], show: Show) {
  claim succeeds == every owner in owners { show.budget.allowances.has(owner) }

  if owners.find_where(owner => not show.budget.allowances.has(owner)) is some(at) {
    fail error.with_field(
      error.conflict("isn't a member of the show", code: "not_a_member"),
      "scenes[{at}].owner",
    )
  }
}
