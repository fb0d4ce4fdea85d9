// These tests run the real server on a simulated network, disk and clock.
import json
import server/access_test { Customer }
import server/request_search
import server/scenarios { TestClient, anonymous, as_user }

fn with_server(scenario: fn()) { scenarios.run(main, scenario) }

fn sign_up(name: Str) -> TestClient {
  as_user(name).with_login(anonymous().post("/join", "name={name}&password={name}+password", :form))
}

fn log_in(name: Str) -> TestClient {
  as_user(name)
    .with_login(anonymous().post("/login", "name={name}&password={name}+password", :form))
}

test "a show needs an account, a name and a positive limit" with scenarios {
  with_server(() => {
    ann = sign_up("ann")
    expect ann.post("/shows", `{"name":"Nebula","limit":4096}`).int_at("limit") == 4096
    expect ann.post("/shows", `{"name":"","limit":4096}`).status() == 400
    expect ann.post("/shows", `{"name":"Nebula","limit":0}`).status() == 400
    expect anonymous().post("/shows", `{"name":"Nebula","limit":4096}`).status() == 401
  })
}

// Returns the new show's path.
fn create_show(organizer: TestClient, limit: Int, name: Str = "Nebula") -> Text {
  body = json.object().put("name", name).put("limit", limit).finish()
  "/shows/{organizer.post("/shows", body).text_at("id")}"
}

test "a new show's bytes are all in reserve, and only its organizer sees it" with scenarios {
  with_server(() => {
    (ann, bo) = (sign_up("ann"), sign_up("bo"))
    show = create_show(ann, 4096)
    expect ann.get(show).json_at("reserve") == `{"allowance":4096,"overhead":0,"spare":4096}`
    expect ann.get(show).json_at("members")
      == `[{"name":"ann","is_organizer":true,"allowance":0,"charged":0,"excused":0,"spare":0}]`
    expect bo.get(show).status() == 404 and bo.get("/shows").int_at("shows.size") == 0
  })
}

test "shows are listed a page at a time" with scenarios {
  with_server(() => {
    ann = sign_up("ann")
    for name in ["a", "b", "c"] { _ = create_show(ann, 256, name) }
    first = ann.get("/shows?limit=2")
    expect first.int_at("shows.size") == 2
    expect ann.get("/shows?from={first.text_at("next")}").text_at("shows.0.name") == "c"
  })
}

fn set_up_group(name: Str) -> Customer {
  (organizer, spare) = (sign_up(name), log_in(name))
  _ = create_show(organizer, 1000, "{name} show")
  Customer { people: [organizer], leavers: [(spare, spare.new_request("POST", "/logout", ""))] }
}

test "each route keeps groups apart" with scenarios {
  set_time_limit(5m)
  access_test.run(with_server, set_up_group)
}

test "no sequence of requests breaks a rule" (seed: request_search.Seed) with scenarios {
  request_search.run(with_server, seed, set_up_group)
}
