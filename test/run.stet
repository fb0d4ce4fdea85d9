// Runs the built server on real sockets and files, with the largest build that the limits allow.
import exec
import json { Json }
import settings
import unix
import web
import ./helpers { Joined, refusal, refused_upload, start, verify }

data Login is Json { name: Text, password: Text }
data Member { allowance: Int, charged: Int, excused: Int, held: Int }
data Reserve { held: Int }

data Report is Json {
  id: Text,
  build: Int,
  reachable: Int,
  reserve: Reserve,
  members: List<Member>,
}

data Transfer { from: Text?, to: Text?, bytes: Int }
data Forecast is Json { reachable: Int, plan: List<Transfer>? }
data Settlement is Json { pending: Int, transfers: List<Transfer> }
data Problem { needed: Int }
data Problems is Json { problems: List<Problem> }
data Saving is Json { frees: Int }
data SceneList is Json { scenes: List<Saving> }
data Piece { name: Text, size: Int, refs: List<Text> = [] }
data PieceList is Json { pieces: List<Piece> }
data Scene { name: Text, owner: Text, roots: List<Text> }
data Manifest is Json { pieces: List<Piece>, scenes: List<Scene> }

const member_count = 32
const piece_count = 10_000
const scene_count = 200
const piece_size = 64
const limit = piece_count * piece_size

// The names are as long as an account's may be, and as a body of 8 MiB has room for.
fn member_name(at: Int) -> Text { "member{at.zero_pad(58)}" }

fn piece_name(at: Int) -> Text { "piece{(at % piece_count).zero_pad(30)}" }

// Every piece is on one cycle, so each scene needs them all. There are 200,000 references.
fn largest_build(owners: Int, size: Int = piece_size) -> Text {
  pieces = List.filled_by(piece_count, at => {
    refs = List.filled_by(if at < scene_count { 19 } else { 20 }, n => piece_name(at + 1 + n * 487))
    Piece { name: piece_name(at), size, refs }
  })

  scenes = List.filled_by(scene_count, at => {
    Scene { name: "s{at}", owner: member_name(at % owners), roots: [piece_name(at)] }
  })

  json.encode(Manifest { pieces, scenes })
}

fn join(api: web.Client, name: Str) -> Text {
  api.post_json<Joined>("/join", json.encode(Login { name, password: "a long password" })).token
}

fn scale_to(api: web.Client, id: Str, new_limit: Int) {
  body = json.object().put("limit", new_limit).put("scale", true).finish()
  scaled = api.post_json<Report>("/shows/{id}/limit", body)
  verify(
    scaled.members.all(member => member.allowance == new_limit / member_count),
    "the scaled allowances",
  )
}

fn look_at_pending(api: web.Client, id: Str, reachable: Int) {
  verify(api.get_json<Forecast>("/shows/{id}/pending").reachable == reachable, "the forecast")
  verify(
    api.get_json<PieceList>("/shows/{id}/pending/pieces?limit=1000").pieces.size == 1000,
    "a pending page",
  )
  verify(
    api.get_json<SceneList>("/shows/{id}/pending/scenes").scenes.size == scene_count,
    "the pending scenes",
  )
  var drops: Url = "/shows/{id}/pending?drop=s0"
  var saving: Url = "/shows/{id}/pending/saving?scene=s0"
  for at in 1..scene_count {
    drops = "{drops}&drop=s{at}"
    saving = "{saving}&scene=s{at}"
  }

  verify(api.get_json<Forecast>(drops).reachable == 0, "the forecast with no scenes")
  verify(api.get_json<Saving>(saving).frees == reachable, "the pending saving")
}

fn main() {
  url = settings.url("URL") else panic("URL isn't set")
  var api = web.Client { site: web.site(url) }, server = start()
  tokens = List.filled_by(member_count, at => join(api, member_name(at)))
  api.auth = web.bearer_from_secret(copy tokens[0], url)
  id = api.post_json<Report>(
    "/shows",
    json.object().put("name", "Big").put("limit", limit).finish(),
  ).id
  for at in 0..member_count {
    name = member_name(at)
    if at > 0 {
      _ = api.post_json<Report>("/shows/{id}/members", json.object().put("name", name).finish())
    }

    transfer = json.object().put("to", name).put("bytes", limit / member_count).finish()
    _ = api.post_json<Report>("/shows/{id}/transfers", transfer)
  }

  shared = api.post_json<Report>("/shows/{id}/builds", largest_build(member_count))
  verify(shared.reachable == limit, "the reachable bytes")
  verify(shared.members.all(member => member.charged == limit / member_count), "the even split")
  cut = web.Request { method: "POST", body: :json(`{"limit":1,"scale":true}`) }
  :response(too_low) = api.send("/shows/{id}/limit", cut) else panic("there was no reply")
  verify(
    json.decode<Problems>(too_low.body).problems.size == 1 + member_count,
    "who would be short",
  )
  verify(api.get_json<PieceList>("/shows/{id}/pieces?limit=1000").pieces.size == 1000, "a page")
  verify(
    api.get_json<SceneList>("/shows/{id}/scenes").scenes.all(scene => scene.frees == 0),
    "each saving",
  )
  var every_scene: Url = "/shows/{id}/saving?scene=s0"
  for at in 1..scene_count { every_scene = "{every_scene}&scene=s{at}" }
  verify(api.get_json<Saving>(every_scene).frees == limit, "the saving of all the scenes")

  // The shares are really on the disk: when one member leaves, the rest are excused her part.
  _ = exec.stop(server, :kill, 0s)
  server = start()
  fewer = api.post_json<Report>("/shows/{id}/builds", largest_build(member_count - 1))
  verify(fewer.members.sum(member => member.charged) == limit, "the sum of the charges")
  verify(fewer.members.sum(member => member.excused) == limit / member_count, "the excused bytes")

  verify(fewer.members[member_count - 1].held == limit / member_count, "the leaver's hold")

  // All but one leave, so every piece has as many holds as it can. A removal changes each of them.
  alone = api.post_json<Report>("/shows/{id}/builds", largest_build(1))
  verify(
    alone.members[1..].all(member => member.held == limit / member_count),
    "each leaver's hold",
  )

  // Everyone comes back in a build that's over the limit. The removal below ends it.
  over = refused_upload(api, id, largest_build(member_count, piece_size + 1))
  verify(over.pending == 1, "the pending number")
  look_at_pending(api, id, limit + piece_count)

  // It would fit the largest limit.
  scale_to(api, id, 1 << 32)
  verify(api.get_json<Forecast>("/shows/{id}/pending").plan == [], "the plan under a new limit")
  scale_to(api, id, limit)

  removal = api.request("/shows/{id}/members/{member_name(1)}", web.Request { method: "DELETE" })
  verify(
    json.decode<Report>(removal.body).reserve.held == limit / member_count,
    "the reserve's hold",
  )
  verify(
    api.get_json<PieceList>("/shows/{id}/pieces?limit=1000").pieces.size == 1000,
    "a page of holds",
  )

  // With new names, no piece is excused, so the plan takes bytes from everyone else.
  renamed = largest_build(1).replace("piece0", "piece1")
  keyed = web.Request { method: "POST", headers: [("idempotency-key", "k1")], body: :json(renamed) }
  verify(refusal(api.send("/shows/{id}/builds", keyed)).pending == 2, "the next pending number")
  transfers = api.get_json<Forecast>("/shows/{id}/pending").plan else panic("there's no plan")
  verify(transfers.size == member_count - 1, "the plan's size")
  settled = api.post_json<Report>("/shows/{id}/pending/accept", json.encode(Settlement {
    pending: 2,
    transfers,
  }))

  verify(settled.members[0].charged == limit, "the settled charge")
  repeat = api.request("/shows/{id}/builds", keyed)
  verify(json.decode<Report>(repeat.body) == settled, "the repeat of the settled upload")
  verify(refusal(api.send("/shows/{id}/builds?dry=1", keyed)).error == "unknown_name", "the query")

  // On Windows, :term is a kill.
  stopped = exec.stop(server, :term, 10s)
  if stopped is not :exited(0) and Process.system() is not :windows {
    panic("the server didn't stop cleanly")
  }
}
