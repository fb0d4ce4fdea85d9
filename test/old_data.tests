// These open old data whose keys only last a day, so they run the server on a simulated clock.
import server/scenarios { TestClient, as_user }
import ../src/main as server
import ../src/scenarios/helpers as requests { under_key }

with scenarios

const before_receipts = embed "old_data/before_receipts/"

// Runs the scenario against a server that has only these files, which were saved just before `now`.
fn with_simulated_server_on(saved: [(Str, [u8])], now: Moment, scenario: fn()) {
  paths = saved.map(((name, _)) => "data/{name}")
  files = List.filled_by(paths.size, at => (paths[at][..], saved[at].1))
  scenarios.run(server.main, autostart: false, files: files, () => {
    scenarios.move_clock(now - Clock.now())
    scenarios.start([])
    scenario()
  })
}

fn signed_in(name: Str, token: Str) -> TestClient {
  as_user(name).with_header("authorization", "Bearer {token}")
}

// The machine's upload of Bo's song was accepted under k1, the next build had no scenes, and Bo was
// removed.
test "an upload from before receipts gets its first reply after an owner is removed" {
  with_simulated_server_on(before_receipts, Moment.from_seconds(1_799_358_000), () => {
    machine = signed_in("farm", "key_84044de58650a5836feadd93429fde65")
    song = `{"pieces":[],"scenes":[{"name":"song","owner":"bo","roots":[]}]}`
    repeat = under_key(machine, "k1").post("/shows/066481a1ffca70e8a7fdfa1a97be02dd/builds", song)
    expect repeat.status() == 201 and repeat.int_at("build") == 1
  })
}
