// The organizer's routes for the keys of a show's build machine. A key can only upload builds.
import json { Json }
import server/account
import server/api_keys
import server/http { Request, Response, SignedIn }
import server/members
import server/verbs { Verbs }
import ./access
import ./receipts
import ./state { database }

pub fn add_routes(edit router: http.Router<Text>) {
  router.with(members.slow, group => group.write("POST /shows/:show/keys", create))
  router.read("GET /shows/:show/keys", list)
  router.write("DELETE /shows/:show/keys/:key", revoke)
}

data NewKey is Json { label: Text, password: account.Password? }
data KeyReply is Json { id: Text, label: Text, created_at: Moment }
data KeyList is Json { keys: List<KeyReply> }

fn reply(key: api_keys.Key) -> KeyReply {
  KeyReply { id: key.id, label: key.label, created_at: key.created_at }
}

// Whether the caller has been found to be the show's organizer. The library doesn't ask that, and
// even its refusals tell something about a show's keys.
spec fn is_let_in(caller: SignedIn<Text>, show: Str) -> Bool {
  any access.organizer_for(_, asker, id) returned _ { asker.id == caller.id and id == show }
}

// A key outlasts the session that made it, so one that's over ten minutes old needs the password.
fn create(caller: SignedIn<Text>, request: Request, show: Str, new: NewKey) -> Response {
  claim before api_keys.create(rights: rights) { rights == :team(show) and is_let_in(caller, show) }

  // The library may refuse before it runs the change's own check.
  _ = access.organizer_for(database.state(), caller, show)
  sent_key = receipts.key_of(request, caller)
  api_keys.create(
    request,
    caller,
    new.password,
    new.label,
    database,
    password_grace: 10m,
    (state, tx, key) => {
      receipts.check_unused(state, sent_key, tx.now)
      _ = access.organizer_for(state, caller, show)
      http.json_of(201, reply(key))
    },
    rights: :team(show),
  )
}

fn list(caller: SignedIn<Text>, show: Str) -> KeyList {
  claim before api_keys.list(_, owner) { owner == :team(show) and is_let_in(caller, show) }

  _ = access.organizer_for(database.state(), caller, show)
  KeyList { keys: api_keys.list(database.members(), :team(show)).map(key => reply(key)) }
}

fn revoke(caller: SignedIn<Text>, request: Request, show: Str, key: Str) -> Response {
  claim before api_keys.revoke(_, owner, _) { owner == :team(show) and is_let_in(caller, show) }

  receipts.write(request, caller, (state, tx) => {
    _ = access.organizer_for(state, caller, show)
    api_keys.revoke(edit tx, :team(show), key)
    http.empty(204)
  })
}
