// The routes for shows.
import json { Json }
import server/api_keys
import server/http { Created, Reply, Request, Response, SignedIn }
import server/private_rows { Private }
import server/verbs { Verbs }
import ./access
import ./budget { Budget, SizeLimit }
import ./build { Build }
import ./consistency { all_are_consistent, is_consistent, stays_consistent }
import ./intake { agrees }
import ./receipts
import ./report { Report }
import ./state { database, Accepted, Show, ShowName, State }

pub fn add_routes(edit router: http.Router<Text>) {
  router.write("POST /shows", create)
  router.read("GET /shows", list)
  router.read("GET /shows/:show", get)
  router.write("DELETE /shows/:show", delete)
}

data NewShow is Json { name: ShowName, limit: SizeLimit }

// Whoever creates a show is its organizer, and its first member.
fn create(caller: SignedIn<Text>, request: Request, new: NewShow) -> Response {
  receipts.write(request, caller, (state, tx) => {
    organizer = tx.members.get(tx.user_id) else panic("accounts are never deleted")
    Created(save_new_show(edit state, tx.new_id(), new, organizer.name, organizer.id)).respond()
  })
}

fn save_new_show(edit state: State, id: Str, new: NewShow, organizer: Str, account: Str) -> Report {
  claim stays_consistent(old state, state)
  claim (old state).shows.row(id) is none and state.shows.differs_only_at(old state.shows, id)

  var show = Show { name: new.name, organizer: account, accounts: Map(), budget: Budget(new.limit) }
  show.add_member(organizer, account) catch _ { panic("a new show has no members") }
  prove agrees(show, Accepted { build: Build.empty(), lines: [] })

  state.shows.insert(id, Private(id, show))
  prove if all_are_consistent(old state) { is_consistent(state, id) }
  report.of(id, show)
}

type PageSize = Int where 1 <= it <= 200
data Page is http.Query { from: Text = "", limit: PageSize = 50 }
data ListedShow { id: Text, name: Text }
data ShowList is Json { shows: List<ListedShow>, next: Text? }

fn list(caller: SignedIn<Text>, request: Request, wanted: Page) -> ShowList {
  database.read(request, state => {
    rows = state.shows.all_with_key(it => it.account, caller.id)
    page = rows.page(wanted.from, wanted.limit, (id, _) => {
      ListedShow { id, name: access.viewer_for(state, caller, id).show.name }
    })

    ShowList { shows: page.items, next: page.next }
  })
}

fn get(caller: SignedIn<Text>, show: Str) -> Report {
  report.for_caller(database.state(), caller, show)
}

fn delete(caller: SignedIn<Text>, request: Request, show: Str) -> Response {
  receipts.write(request, caller, (state, tx) => {
    _ = access.organizer_for(state, caller, show)
    save_deletion(edit state, show)
    api_keys.revoke_team_keys(edit tx, show)
    http.empty(204)
  })
}

fn save_deletion(edit state: State, id: Str) {
  claim stays_consistent(old state, state)
  claim state.shows.row(id) is none and state.shows.differs_only_at(old state.shows, id)

  state.shows.remove(id)
  state.builds.remove(id)
  state.pending.remove(id)
}
