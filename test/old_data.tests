// These open old data whose keys only last a day, so they run the server on a simulated clock.
import server/scenarios { Reply, TestClient, as_user }
import ../src/main as server
import ../src/scenarios/helpers as requests { pending_of, settle, under_key }

with scenarios

const before_receipts = embed "old_data/before_receipts/"
const before_show_v2 = embed "old_data/before_show_v2/"

// Runs the scenario against a server that has only these files, which were saved just before `now`.
fn with_simulated_server_on(saved: [(Str, [u8])], now: Moment, scenario: fn()) {
  paths = saved.map(((name, _)) => "data/{name}")
  files = List.filled_by(paths.size, at => (paths[at][..], saved[at].1))
  scenarios.run(server.main, autostart: false, files: files, () => {
    scenarios.move_clock(now - Clock.now())
    scenarios.start([])
    scenario()
  })
}

fn signed_in(name: Str, token: Str) -> TestClient {
  as_user(name).with_header("authorization", "Bearer {token}")
}

// The machine's upload of Bo's song was accepted under k1, the next build had no scenes, and Bo was
// removed.
test "an upload from before receipts gets its first reply after an owner is removed" {
  with_simulated_server_on(before_receipts, Moment.from_seconds(1_799_358_000), () => {
    machine = signed_in("farm", "key_84044de58650a5836feadd93429fde65")
    song = `{"pieces":[],"scenes":[{"name":"song","owner":"bo","roots":[]}]}`
    repeat = under_key(machine, "k1").post("/shows/066481a1ffca70e8a7fdfa1a97be02dd/builds", song)
    expect repeat.status() == 201 and repeat.int_at("build") == 1
  })
}

// A repeat has to have the very bytes that were first sent.
fn upload_again(ann: TestClient, show: Str, key: Str, size: Int) -> Reply {
  body = `{"pieces":[{"name":"art","size":SIZE,"refs":[]}],"scenes":[{"name":"tunnel","owner":"ann","roots":["art"]}]}`
  under_key(ann, key).post("{show}/builds", body.replace("SIZE", "{size}"))
}

// Ann has 100 of 1,000 in each show. In Nebula, her piece at 50 was accepted under k1, and at 300
// it's pending as number 2, under k2. In Quasar it was refused at 300 under k3, and then accepted
// at 60 without a key.
test "shows from before version 2 keep their pending builds, numbers and keys" {
  with_simulated_server_on(before_show_v2, Moment.from_seconds(1_799_363_800), () => {
    ann = signed_in("ann", "s_db12fb6011f27a66dba8614e189a4fde")
    (nebula, quasar) =
      ("/shows/066483025934f0f20a94973868cc66ab", "/shows/066483025a6988c2153d8ca3e3336bbd")
    expect ann.get("{nebula}/pending").body
      == `{"pending":2,"limit":1000,"reachable":300,"problems":[{"kind":"over_allowance","member":"ann","needed":300,"allowed":100}],"reserve":{"allowance":900,"overhead":0,"held":0,"spare":900},"members":[{"name":"ann","is_organizer":true,"allowance":100,"charged":300,"excused":0,"held":0,"spare":-200}],"plan":[{"to":"ann","bytes":200}]}`

    settled = settle(ann, nebula, 2, `[{"to":"ann","bytes":200}]`)
    expect settled.int_at("build") == 2
    expect upload_again(ann, nebula, "k2", 300).body == settled.body
    expect upload_again(ann, nebula, "k1", 50).int_at("build") == 1
    expect ann.get(nebula).body == settled.body

    expect pending_of(ann, quasar) is none
    expect upload_again(ann, quasar, "k3", 300).int_at("pending") == 2
  })
}
