// These tests run the real server on a simulated network, disk and clock.
import json
import tasks
import server/access_test { Customer }
import server/request_search
import server/scenarios { Reply, TestClient, anonymous, as_user }

fn with_server(scenario: fn()) { scenarios.run(main, scenario) }

fn sign_up(name: Str) -> TestClient {
  as_user(name).with_login(anonymous().post("/join", "name={name}&password={name}+password", :form))
}

test "a show needs an account, a name and a positive limit" with scenarios {
  with_server(() => {
    ann = sign_up("ann")
    expect ann.post("/shows", `{"name":"Nebula","limit":4096}`).int_at("limit") == 4096
    expect ann.post("/shows", `{"name":"","limit":4096}`).status() == 400
    expect ann.post("/shows", `{"name":"Nebula","limit":0}`).status() == 400
    expect anonymous().post("/shows", `{"name":"Nebula","limit":4096}`).status() == 401
  })
}

// Returns the new show's path.
fn create_show(organizer: TestClient, limit: Int, name: Str = "Nebula") -> Text {
  body = json.object().put("name", name).put("limit", limit).finish()
  "/shows/{organizer.post("/shows", body).text_at("id")}"
}

test "a new show's bytes are all in reserve, and only its organizer sees it" with scenarios {
  with_server(() => {
    (ann, bo) = (sign_up("ann"), sign_up("bo"))
    show = create_show(ann, 4096)
    expect ann.get(show).json_at("reserve") == `{"allowance":4096,"overhead":0,"spare":4096}`
    expect ann.get(show).json_at("members")
      == `[{"name":"ann","is_organizer":true,"allowance":0,"charged":0,"excused":0,"spare":0}]`
    expect bo.get(show).status() == 404 and bo.get("/shows").int_at("shows.size") == 0
  })
}

test "shows are listed a page at a time" with scenarios {
  with_server(() => {
    ann = sign_up("ann")
    for name in ["a", "b", "c"] { _ = create_show(ann, 256, name) }
    first = ann.get("/shows?limit=2")
    expect first.int_at("shows.size") == 2
    expect ann.get("/shows?from={first.text_at("next")}").text_at("shows.0.name") == "c"
  })
}

fn add_member(organizer: TestClient, show: Str, name: Str) -> Reply {
  organizer.post("{show}/members", json.object().put("name", name).finish())
}

fn give(organizer: TestClient, show: Str, member: Str, bytes: Int) -> Reply {
  organizer.post("{show}/transfers", json.object().put("to", member).put("bytes", bytes).finish())
}

// Ann organizes a show of 1,000 bytes, of which she and Bo have 400 each.
fn start_show() -> (TestClient, TestClient, Text) {
  (ann, bo) = (sign_up("ann"), sign_up("bo"))
  show = create_show(ann, 1000)
  expect add_member(ann, show, "bo").status() == 201
  for name in ["ann", "bo"] { expect give(ann, show, name, 400).status() == 200 }
  (ann, bo, show)
}

test "the organizer adds and removes members" with scenarios {
  with_server(() => {
    (ann, bo, show) = start_show()
    expect bo.get("/shows").text_at("shows.0.name") == "Nebula"
    expect add_member(ann, show, "BO").text_at("error") == "already_a_member"
    expect add_member(ann, show, "nobody").text_at("error") == "no_such_account"
    expect bo.delete("{show}/members/bo").status() == 403
    expect ann.delete("{show}/members/ann").text_at("error") == "is_organizer"

    expect ann.delete("{show}/members/bo").int_at("reserve.allowance") == 600
    expect bo.get(show).status() == 404 and bo.get("/shows").int_at("shows.size") == 0
    expect ann.delete("{show}/members/bo").status() == 404
  })
}

test "only the organizer reassigns bytes, and only those that are there" with scenarios {
  with_server(() => {
    (ann, bo, show) = start_show()
    moved = ann.post("{show}/transfers", `{"from":"bo","to":"ann","bytes":150}`)
    expect moved.int_at("members.0.allowance") == 550 and moved.int_at("members.1.allowance") == 250
    expect ann.post("{show}/transfers", `{"from":"ann","bytes":50}`).int_at("reserve.spare") == 250

    expect give(bo, show, "bo", 1).status() == 403
    expect give(ann, show, "bo", 251).text_at("message") == "only 250 bytes are spare"
    expect give(ann, show, "bo", -1).status() == 400
    expect give(ann, show, "cy", 1).text_at("error") == "not_a_member"
    expect ann.post("{show}/transfers", `{"from":"bo","to":"bo","bytes":1}`).status() == 400
  })
}

test "two transfers can't both take the same spare bytes" with scenarios {
  with_server(() => {
    (ann, _, show) = start_show()
    statuses = simulate(
      only: [],
      () => tasks.map_index(2, i => give(ann, show, ["ann", "bo"][i], 150).status()),
    )
    expect statuses.has(200) and statuses.has(409)
    expect ann.get(show).int_at("reserve.spare") == 50
  })
}

fn set_up_group(name: Str) -> Customer {
  (organizer, member, leaver) = (sign_up(name), sign_up("{name}-artist"), sign_up("{name}-leaver"))
  show = create_show(organizer, 1000, "{name} show")
  for role in ["artist", "leaver"] { _ = add_member(organizer, show, "{name}-{role}") }
  _ = give(organizer, show, "{name}-artist", 400)
  back = json.object().put("from", "{name}-artist").put("bytes", 10).finish()
  _ = organizer.post("{show}/transfers", back)
  Customer {
    people: [organizer, member],
    leavers: [(leaver, organizer.new_request("DELETE", "{show}/members/{name}-leaver", ""))],
    refused: [(member, "POST DELETE /shows/:show/*")],
  }
}

test "each route keeps groups apart" with scenarios {
  set_time_limit(5m)

  // Account names belong to no group, since one person may work on several groups' shows.
  access_test.run(with_server, set_up_group, [:shared_input("POST /shows/:show/members", "name")])
}

test "no sequence of requests breaks a rule" (seed: request_search.Seed) with scenarios {
  request_search.run(with_server, seed, set_up_group)
}
