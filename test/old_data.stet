// Starts the built server on data that was saved before there were pending builds.
import exec
import io
import json { Json }
import settings
import web
import ./helpers { Joined, refusal, refused_upload, start, verify }

// Ann and Bo have 300 each of 1,000, and he has left the piece of 600 that they shared. One upload
// was refused after that.
const old_files = embed "old_data/"

const show = "06647fcf24789077326d53833192563d"

// What the server that saved the data replied.
const old_report = `{"id":"06647fcf24789077326d53833192563d","name":"Nebula","limit":1000,"build":2,"reachable":600,"reserve":{"allowance":400,"overhead":0,"held":0,"spare":400},"members":[{"name":"ann","is_organizer":true,"allowance":300,"charged":600,"excused":300,"held":0,"spare":0},{"name":"bo","is_organizer":false,"allowance":300,"charged":0,"excused":0,"held":300,"spare":0}]}`
const old_pieces = `{"build":2,"pieces":[{"name":"n","size":600,"status":"charged","shares":[{"member":"ann","charged":600,"excused":300}],"held":[{"member":"bo","bytes":300}]}]}`

const grown =
  `{"pieces":[{"name":"n","size":700}],"scenes":[{"name":"tunnel","owner":"ann","roots":["n"]}]}`

data Report is Json { limit: Int }

fn main() {
  io.make_folders("data")
  for (name, bytes) in old_files { io.save("data/{name}", bytes) }

  url = settings.url("URL") else panic("URL isn't set")
  server = start()
  var api = web.Client { site: web.site(url) }
  login = api.post_json<Joined>("/login", `{"name":"ann","password":"a long password"}`)
  api.auth = web.bearer_from_secret(login.token, url)

  verify(api.get("/shows/{show}").body == old_report.bytes, "the report")
  verify(api.get("/shows/{show}/pieces").body == old_pieces.bytes, "the holds")
  verify(
    refusal(api.send("/shows/{show}/pending", web.Request {})).error == "no_pending_build",
    "no pending build",
  )
  verify(refused_upload(api, show, grown).pending == 1, "the first pending number")

  raised = api.post_json<Report>("/shows/{show}/limit", `{"limit":2000,"scale":true}`)
  verify(raised.limit == 2000, "the new limit")
  verify(api.get("/shows/{show}/pieces").body == old_pieces.bytes, "the holds under a new limit")
  _ = exec.stop(server, :kill, 0s)
}
