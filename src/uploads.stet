// The route that checks a new build, and saves it if it fits.
import error
import json { Json }
import server/http { Request, Response, SignedIn }
import server/private_rows { Private }
import server/verbs { Verbs }
import ./access { Viewer }
import ./build { LinkError, Manifest, Name }
import ./consistency { all_are_consistent, excuses_carry_over, is_consistent, saved_show }
import ./draft { Problem }
import ./intake
import ./ledger { Divided }
import ./report
import ./state { database, Show, State }

pub fn add_routes(edit router: http.Router<Text>) {
  router.with(
    http.Options { max_body: 8 << 20, cpu: 2s, caller_kinds: ["_", "team_key"] },
    group => { group.write("POST /shows/:show/builds", upload) },
  )
}

data Refusal is Json { error: Text, message: Text, problems: List<Problem> }

fn upload(
  caller: SignedIn<Text>,
  request: Request,
  show: Str,
  body: http.Later<Manifest>,
) -> Response {
  // The search is slow, so it runs before the change. Checking the caller and the owners first
  // limits who can start one, and how many shares it makes.
  checked = access.uploader_for(database.state(), database.members(), caller, show).show
  manifest = body.read()
  check_owners(manifest.scenes.map(scene => scene.owner), checked)
  divided = request.compute(() => {
    linked = build.link(manifest) catch e { fail refusal(e) }
    Frozen.of(Divided(linked))
  })

  database.write(request, caller, (state, tx) => {
    viewer = access.uploader_for(state, tx.members, caller, show)
    save_if_it_fits(edit state, show, viewer, divided)
  })
}

fn save_if_it_fits(edit state: State, id: Str, viewer: Viewer, new: Divided) -> Response {
  proved require viewer.is_for(state, id)
  claim if all_are_consistent(old state) {
    all_are_consistent(state) and excuses_carry_over(old state, state)
  }

  claim state.shows.differs_only_at(old state.shows, id)
  claim saved_show(state, id) is some(show)
    and show.has_terms_of(viewer.show)
    and show.budget.keeps_bytes_used_in(viewer.show.budget)

  var show = copy viewer.show

  // One may have been removed since they were first checked.
  check_owners(new.build.scenes.map(scene => scene.owner), show)
  match take intake.submit(edit show, viewer.last_build(state), new) {
    :refused(problems) => http.json(409, json.encode(Refusal {
      error: "over_budget",
      message: "the build doesn't fit",
      problems,
    }))
    :accepted(accepted) => {
      state.builds.put(id, Private(id, accepted))
      state.shows.put(id, Private(id, show))
      prove if all_are_consistent(old state) { is_consistent(state, id) }
      http.json_of(201, report.of(id, show))
    }
  }
}

fn check_owners(owners: [Name], show: Show) {
  claim succeeds == every owner in owners { show.budget.allowances.has(owner) }

  if owners.find_where(owner => not show.budget.allowances.has(owner)) is some(at) {
    fail error.with_field(
      error.conflict("isn't a member of the show", code: "not_a_member"),
      "scenes[{at}].owner",
    )
  }
}

fn refusal(reason: LinkError) -> error.Error {
  match reason {
    :repeated_name(field) =>
      error.with_field(error.bad_request("is used twice", code: "repeated_name"), field)
    :unknown_piece(field) => error.with_field(
      error.bad_request("isn't a piece of this build", code: "unknown_piece"),
      field,
    )
    :too_many_references => error.bad_request(
      "a build may have at most {build.max_references} references",
      code: "too_many_references",
    )
  }
}
