// Who may do what. Handlers get at a show's rows only through these functions.
import error
import server/api_keys
import server/http { SignedIn }
import server/members { Members }
import server/private_rows { Reader }
import ./build { Build }
import ./consistency { saved_build, saved_pending, saved_show }
import ./receipts { Receipt }
import ./state { Accepted, Show, State }

// A caller who has been let in to one show, and that show as it was then.
pub check Viewer { reader: Reader, pub readonly show: Show }

// Whether this is a viewer of that show, as it's saved in `state`.
pub spec fn Viewer.is_for(self, state: State, show_id: Str) -> Bool {
  @reader.owner == show_id and identical(saved_show(state, show_id), some(@show))
}

// Someone else's show gets 404, as if it didn't exist.
pub fn viewer_for(state: State, caller: SignedIn<Text>, show_id: Str) -> Viewer {
  claim if succeeds {
    result.is_for(state, show_id) and result.show.accounts.values().has(caller.id)
  }

  claim if saved_show(state, show_id) is some(show) and show.accounts.values().has(caller.id) {
    succeeds
  }

  viewer = open(state, private_rows.read_as(show_id))
  if not viewer.show.accounts.values().has(caller.id) { fail error.not_found() }
  viewer
}

pub fn organizer_for(state: State, caller: SignedIn<Text>, show_id: Str) -> Viewer {
  claim if succeeds {
    result.is_for(state, show_id) and result.show.organizer == caller.id
  }

  viewer = viewer_for(state, caller, show_id)
  if viewer.show.organizer != caller.id {
    fail error.forbidden("only the organizer may do that", code: "not_organizer")
  }

  viewer
}

// Lets in the show's organizer, or its build machine.
pub fn uploader_for(
  state: State,
  accounts: Members,
  caller: SignedIn<Text>,
  show_id: Str,
) -> Viewer {
  claim if succeeds {
    result.is_for(state, show_id)
      and (result.show.organizer == caller.id or api_keys.team_of(accounts, caller) == show_id)
  }

  if api_keys.team_of(accounts, caller) != show_id { return organizer_for(state, caller, show_id) }
  open(state, private_rows.read_as(show_id))
}

fn open(state: State, take reader: Reader) -> Viewer {
  stored = error.found(state.shows.get(reader.owner))
  show = error.found(stored.read(reader))
  Viewer { reader, show }
}

// Before a show's first build, this is an empty one.
pub fn Viewer.last_build(self, state: State) -> Accepted {
  claim identical(result, saved_build(state, @reader.owner))

  stored = state.builds.get(@reader.owner) else return Accepted { build: Build.empty(), lines: [] }
  stored.read(@reader) else panic("a show owns its build")
}

pub fn Viewer.pending_build(self, state: State) -> Build? {
  claim identical(result, saved_pending(state, @reader.owner))

  stored = try state.pending.get(@reader.owner)
  some(stored.read(@reader) else panic("a show owns its pending build"))
}

pub fn Viewer.report_in(self, receipt: Receipt) -> Text {
  receipt.report.read(@reader) else panic("an upload's target names its show")
}
