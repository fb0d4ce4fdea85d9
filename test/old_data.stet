// Starts the built server on data that older ones saved. Each folder in old_data/ is named for what
// it came before. Those that need the clock turned back are opened in old_data.tests.
import error
import exec
import io
import json { Json }
import settings
import web
import ./helpers { Joined, refusal, refused_upload, start, verify }

const before_pending_builds = embed "old_data/before_pending_builds/"
const before_pending_keys = embed "old_data/before_pending_keys/"

data Report is Json { limit: Int, build: Int, reachable: Int }

fn main() {
  with_server_on(before_pending_builds, check_before_pending_builds)
  with_server_on(before_pending_keys, check_before_pending_keys)
}

// Runs `check` as Ann, against a server that has only these files.
fn with_server_on(files: [(Str, [u8])], check: fn(web.Client) fails error.Error | json.Error) {
  io.make_folders("data")
  for (name, bytes) in files { io.save("data/{name}", bytes) }

  url = settings.url("URL") else panic("URL isn't set")
  server = start()
  var api = web.Client { site: web.site(url) }
  login = api.post_json<Joined>("/login", `{"name":"ann","password":"a long password"}`)
  api.auth = web.bearer_from_secret(login.token, url)
  check(api)

  _ = exec.stop(server, :kill, 0s)
  for name in io.list_names("data") { io.remove("data/{name}") }
}

// Ann and Bo have 300 each of 1,000, and he has left the piece of 600 that they shared. One upload
// was refused after that.
fn check_before_pending_builds(api: web.Client) {
  show = "06647fcf24789077326d53833192563d"

  // The server that saved the data gave these replies.
  old_report = `{"id":"06647fcf24789077326d53833192563d","name":"Nebula","limit":1000,"build":2,"reachable":600,"reserve":{"allowance":400,"overhead":0,"held":0,"spare":400},"members":[{"name":"ann","is_organizer":true,"allowance":300,"charged":600,"excused":300,"held":0,"spare":0},{"name":"bo","is_organizer":false,"allowance":300,"charged":0,"excused":0,"held":300,"spare":0}]}`
  old_pieces = `{"build":2,"pieces":[{"name":"n","size":600,"status":"charged","shares":[{"member":"ann","charged":600,"excused":300}],"held":[{"member":"bo","bytes":300}]}]}`
  verify(api.get("/shows/{show}").body == old_report.bytes, "the report")
  verify(api.get("/shows/{show}/pieces").body == old_pieces.bytes, "the holds")
  verify(
    refusal(api.send("/shows/{show}/pending", web.Request {})).error == "no_pending_build",
    "no pending build",
  )

  grown =
    `{"pieces":[{"name":"n","size":700}],"scenes":[{"name":"tunnel","owner":"ann","roots":["n"]}]}`
  verify(refused_upload(api, show, grown).pending == 1, "the first pending number")

  raised = api.post_json<Report>("/shows/{show}/limit", `{"limit":2000,"scale":true}`)
  verify(raised.limit == 2000, "the new limit")
  verify(api.get("/shows/{show}/pieces").body == old_pieces.bytes, "the holds under a new limit")
}

// Ann has 100 of 1,000. She sent `pending` under the key k1, and it was refused.
fn check_before_pending_keys(api: web.Client) {
  show = "066481949a1a70de194e1466040dc75f"
  pending = `{"pieces":[{"name":"art","size":300}],"scenes":[{"name":"tunnel","owner":"ann","roots":["art"]}]}`

  settlement = `{"pending":1,"transfers":[{"to":"ann","bytes":200}]}`
  settled = api.post_json<Report>("/shows/{show}/pending/accept", settlement)
  verify(settled == Report { limit: 1000, build: 1, reachable: 300 }, "the settlement")

  // It counts as sent without a key, so its repeat is a new build.
  repeat = web.Request {
    method: "POST",
    headers: [("idempotency-key", "k1")],
    body: :json(pending),
  }

  verify(
    json.decode<Report>(api.request("/shows/{show}/builds", repeat).body).build == 2,
    "the repeat",
  )
}
