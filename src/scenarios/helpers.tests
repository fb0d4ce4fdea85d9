// What the tests in this folder share. They run the real server on a simulated network, disk and
// clock, with one file for each subject.
import json { Json }
import server/scenarios { Reply, TestClient, anonymous, as_user }
import ../build { Manifest }
import ../main
import ../model { Move }
import ../samples { used }

pub fn with_server(scenario: fn()) { scenarios.run(main.main, scenario) }

pub fn sign_up(name: Str) -> TestClient {
  as_user(name).with_login(anonymous().post("/join", "name={name}&password={name}+password", :form))
}

pub fn log_in(name: Str) -> TestClient {
  as_user(name)
    .with_login(anonymous().post("/login", "name={name}&password={name}+password", :form))
}

// These make requests.

// Returns the new show's path.
pub fn create_show(organizer: TestClient, limit: Int, name: Str = "Nebula") -> Text {
  body = json.object().put("name", name).put("limit", limit).finish()
  "/shows/{organizer.post("/shows", body).text_at("id")}"
}

pub fn add_member(organizer: TestClient, show: Str, name: Str) -> Reply {
  organizer.post("{show}/members", json.object().put("name", name).finish())
}

pub fn give(organizer: TestClient, show: Str, member: Str, bytes: Int) -> Reply {
  organizer.post("{show}/transfers", json.object().put("to", member).put("bytes", bytes).finish())
}

pub fn move_bytes(organizer: TestClient, show: Str, from: Str, to: Str, bytes: Int) -> Reply {
  body = json.object().put("from", from).put("to", to).put("bytes", bytes).finish()
  organizer.post("{show}/transfers", body)
}

// Returns a client that signs in with a new key of the show's, and the path of that key.
pub fn add_machine(organizer: TestClient, show: Str, label: Str = "farm") -> (TestClient, Text) {
  made = organizer.post("{show}/keys", json.object().put("label", label).finish())
  machine = as_user(label).with_header("authorization", "Bearer {made.text_at("key")}")
  (machine, "{show}/keys/{made.text_at("id")}")
}

pub fn upload(client: TestClient, show: Str, sent: Manifest) -> Reply {
  client.post("{show}/builds", json.encode(sent))
}

// `transfers` is a list in JSON.
pub fn settle(organizer: TestClient, show: Str, pending: Int, transfers: Str) -> Reply {
  organizer.post("{show}/pending/accept", "\{\"pending\":{pending},\"transfers\":{transfers}}")
}

pub fn change_limit(organizer: TestClient, show: Str, limit: Int) -> Reply {
  organizer.post("{show}/limit", json.object().put("limit", limit).finish())
}

pub fn scale_to(organizer: TestClient, show: Str, limit: Int) -> Reply {
  organizer.post("{show}/limit", json.object().put("limit", limit).put("scale", true).finish())
}

pub fn under_key(client: TestClient, key: Str) -> TestClient {
  client.with_header("idempotency-key", key)
}

// Each read of a pending build, as a path under /pending.
pub const pending_reads: List<Text> = [
  "", "?drop=song", "/pieces", "/scenes", "/saving", "/saving?scene=song",
]

// These read a reply, or ask for one.

// A member's allowance, and their charged, excused, held and spare bytes.
pub fn standing(report: Reply, member: Int) -> List<Int> {
  ["allowance", "charged", "excused", "held", "spare"].map(
    field => report.int_at("members.{member}.{field}")
  )
}

pub fn each_member(report: Reply, field: Str) -> List<Int> {
  List.filled_by(report.int_at("members.size"), at => report.int_at("members.{at}.{field}"))
}

data Numbered is Json { pending: Int? }

// The pending build's number, as the report gives it.
pub fn pending_of(member: TestClient, show: Str) -> Int? {
  json.decode<Numbered>(member.get(show).body).pending
}

pub fn held_on_first_piece(member: TestClient, show: Str) -> Text {
  member.get("{show}/pieces").json_at("pieces.0.held")
}

pub data ListedShare { member: Text, charged: Int, excused: Int }
pub data ListedHold { member: Text?, bytes: Int }
pub data ListedLine { name: Text, size: Int, shares: List<ListedShare>, held: List<ListedHold> }
data LineList is Json { pieces: List<ListedLine> }

pub fn listed_lines(member: TestClient, show: Str) -> List<ListedLine> {
  json.decode<LineList>(member.get("{show}/pieces").body).pieces
}

data Planned is Json { plan: List<Move>? }

pub fn plan_in(forecast: Reply) -> List<Move>? { json.decode<Planned>(forecast.body).plan }

// These set up the shows that tests of several subjects start from.

// Adds these accounts to Ann's show, with their allowances.
pub fn add_members(ann: TestClient, show: Str, allowances: [(Str, Int)]) {
  for (name, bytes) in allowances {
    if name != "ann" { expect add_member(ann, show, name).status() == 201 }
    if bytes > 0 { expect give(ann, show, name, bytes).status() == 200 }
  }
}

// Returns the organizer, Ann, and the path of a new show whose members have these allowances.
pub fn start_show(
  limit: Int = 1000,
  allowances: [(Str, Int)] = [("ann", 400), ("bo", 400)],
) -> (TestClient, Text) {
  ann = sign_up("ann")
  for (name, _) in allowances {
    if name != "ann" { _ = sign_up(name) }
  }

  show = create_show(ann, limit)
  add_members(ann, show, allowances)
  (ann, show)
}

// Ann has 100 of 1,000. This returns her, her build machine and the show's path.
pub fn start_with_a_machine() -> (TestClient, TestClient, Text) {
  (ann, show) = start_show(1000, [("ann", 100)])
  (machine, _) = add_machine(ann, show)
  (ann, machine, show)
}

// The limit is 1,000. Ann has 300 and Bo 500, and Bo has left the piece of 600 that they shared.
pub fn start_with_a_leaver() -> (TestClient, Text) {
  (ann, show) = start_show(1000, [("ann", 300), ("bo", 500)])
  expect upload(ann, show, used([("n", 600, "ann bo")])).status() == 201
  expect upload(ann, show, used([("n", 600, "ann")])).status() == 201
  (ann, show)
}

// Ann and Bo have 500 each, and use it all. In the pending build she uses 300, and he 700.
pub fn start_with_a_swap() -> (TestClient, Text) {
  (ann, show) = start_show(1000, [("ann", 500), ("bo", 500)])
  expect upload(ann, show, used([("art", 500, "ann"), ("tune", 500, "bo")])).status() == 201
  expect upload(ann, show, used([("art", 300, "ann"), ("tune", 700, "bo")])).int_at("pending") == 1
  (ann, show)
}

pub const swap_plan = `[{"from":"ann","to":"bo","bytes":200}]`
