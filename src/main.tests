// These tests run the real server on a simulated network, disk and clock.
import server/access_test { Customer }
import server/request_search
import server/scenarios { TestClient, anonymous, as_user }

fn with_server(scenario: fn()) { scenarios.run(main, scenario) }

fn sign_up(name: Str) -> TestClient {
  as_user(name).with_login(anonymous().post("/join", "name={name}&password={name}+password", :form))
}

fn log_in(name: Str) -> TestClient {
  as_user(name)
    .with_login(anonymous().post("/login", "name={name}&password={name}+password", :form))
}

test "a show needs an account, a name and a positive limit" with scenarios {
  with_server(() => {
    ann = sign_up("ann")
    expect ann.post("/shows", `{"name":"Nebula","limit":4096}`).int_at("limit") == 4096
    expect ann.post("/shows", `{"name":"","limit":4096}`).status() == 400
    expect ann.post("/shows", `{"name":"Nebula","limit":0}`).status() == 400
    expect anonymous().post("/shows", `{"name":"Nebula","limit":4096}`).status() == 401
  })
}

fn set_up_group(name: Str) -> Customer {
  (organizer, spare) = (sign_up(name), log_in(name))
  Customer { people: [organizer], leavers: [(spare, spare.new_request("POST", "/logout", ""))] }
}

test "each route keeps groups apart" with scenarios {
  set_time_limit(5m)
  access_test.run(with_server, set_up_group)
}

test "no sequence of requests breaks a rule" (seed: request_search.Seed) with scenarios {
  request_search.run(with_server, seed, set_up_group)
}
