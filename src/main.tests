// These tests run the real server on a simulated network, disk and clock.
import server/scenarios { as_user, start }
import ./scenarios/helpers { under_key }

// This was saved before there were receipts. The machine's upload of Bo's song was accepted under
// k1, the next build had no scenes, and Bo was removed.
const old_files = embed "../test/old_keys/"

test "an upload from before receipts gets its first reply after an owner is removed"
    with scenarios {
  paths = old_files.map(((name, _)) => "data/{name}")
  files = List.filled_by(paths.size, at => (paths[at][..], old_files[at].1))
  scenarios.run(main, autostart: false, files: files, () => {
    scenarios.move_clock(Moment.from_seconds(1_799_358_000) - Clock.now())  // just after the save
    start([])
    machine =
      as_user("farm").with_header("authorization", "Bearer [REDACTED]")
    song = `{"pieces":[],"scenes":[{"name":"song","owner":"bo","roots":[]}]}`
    repeat = under_key(machine, "k1").post("/shows/066481a1ffca70e8a7fdfa1a97be02dd/builds", song)
    expect repeat.status() == 201 and repeat.int_at("build") == 1
  })
}
