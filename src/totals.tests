import ./samples { linked, piece, scene }

test "a cycle is counted once, and an unreachable piece not at all" {
  pieces = [
    piece("header", 300),
    piece("synth", 400, "mixer header"),
    piece("mixer", 100, "synth"),
    piece("tune", 70, "mixer"),
    piece("sketch", 5000, "synth"),
  ]
  scenes = [scene("song", "bo", "tune"), scene("scope", "ann", "synth")]
  shared = ledger.divide(linked(pieces, scenes, "header"))
  totals = add_up(shared)
  expect totals.reachable == 870 and totals.overhead == 300
  expect totals.charge("ann").bytes == 250 and totals.charge("bo").bytes == 320

  alone = add_up(ledger.excuse(ledger.divide(linked(pieces, scenes[..1], "header")), shared))
  expect alone.reachable == 870
  expect alone.charge("ann") == Charge { held: 250 }
  expect alone.charge("bo") == Charge { bytes: 570, counted: 320 }
}
