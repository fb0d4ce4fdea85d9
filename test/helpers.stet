// What the scripts in this folder share.
import exec
import json { Json }
import settings
import web

pub data Joined is Json { token: Text }
pub data Refusal is Json { error: Text, pending: Int? }

pub fn verify(holds: Bool, what: Str) {
  if not holds { panic("wrong: {what}") }
}

// Starts the server, and waits until it says that it's ready.
pub fn start() -> exec.Child {
  program = settings.program("PROGRAM") else panic("PROGRAM isn't set")
  options = exec.Start { output: :pipe, error: :inherit, overrides: exec.any_environment() }
  :started(server) = exec.start(program, options) else panic("the server didn't start")
  if Exec.stream(server, :output)?.next() is none { panic("the server didn't start") }
  server
}

pub fn refusal(sent: web.SendResult) -> Refusal {
  :response(response) = sent else panic("there was no reply")
  json.decode<Refusal>(response.body)
}

pub fn refused_upload(api: web.Client, show: Str, manifest: Str) -> Refusal {
  refusal(api.send("/shows/{show}/builds", web.Request { method: "POST", body: :json(manifest) }))
}
