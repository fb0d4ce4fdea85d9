// The routes for shows.
import json { Json }
import server/http { Created, Reply, Request, Response, SignedIn }
import server/private_rows { Private }
import server/verbs { Verbs }
import ./state { database, Show, ShowName, SizeLimit }

pub fn add_routes(edit router: http.Router<Text>) { router.write("POST /shows", create) }

data NewShow is Json { name: ShowName, limit: SizeLimit }
data ShowReply is Json { id: Text, name: Text, limit: Int }

fn create(caller: SignedIn<Text>, request: Request, new: NewShow) -> Response {
  database.write(request, caller, (state, tx) => {
    id = tx.new_id()
    show = Show { name: new.name, organizer: tx.user_id, limit: new.limit }
    state.shows.insert(id, Private(id, show))
    Created(ShowReply { id, name: new.name, limit: new.limit }).respond()
  })
}
