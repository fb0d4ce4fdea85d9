// Starts the built server on data that was saved before a pending build kept its upload's key.
import exec
import io
import json { Json }
import settings
import web
import ./helpers { Joined, start, verify }

// Ann has 100 of 1,000. She sent `pending` under the key k1, and it was refused.
const old_files = embed "old_pending/"

const show = "066481949a1a70de194e1466040dc75f"

const pending = `{"pieces":[{"name":"art","size":300}],"scenes":[{"name":"tunnel","owner":"ann","roots":["art"]}]}`

data Report is Json { build: Int, reachable: Int }

fn main() {
  io.make_folders("data")
  for (name, bytes) in old_files { io.save("data/{name}", bytes) }

  url = settings.url("URL") else panic("URL isn't set")
  server = start()
  var api = web.Client { site: web.site(url) }
  login = api.post_json<Joined>("/login", `{"name":"ann","password":"a long password"}`)
  api.auth = web.bearer_from_secret(login.token, url)

  settlement = `{"pending":1,"transfers":[{"to":"ann","bytes":200}]}`
  settled = api.post_json<Report>("/shows/{show}/pending/accept", settlement)
  verify(settled == Report { build: 1, reachable: 300 }, "the settlement")

  // It counts as sent without a key, so its repeat is a new build.
  repeat = web.Request {
    method: "POST",
    headers: [("idempotency-key", "k1")],
    body: :json(pending),
  }

  verify(
    json.decode<Report>(api.request("/shows/{show}/builds", repeat).body).build == 2,
    "the repeat",
  )
  _ = exec.stop(server, :kill, 0s)
}
