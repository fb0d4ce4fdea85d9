import ./samples { linked, piece, scene }

fn freed_by(dropped: [Size]) -> Saving {
  pieces = [
    piece("sine", 1),
    piece("noise", 10, "sine"),
    piece("tunnel", 100, "noise wall"),
    piece("wall", 1000, "tunnel"),
    piece("clouds", 10_000, "noise"),
    piece("unused", 100_000, "tunnel"),
  ]
  scenes = [
    scene("tunnel", "ann", "tunnel"),
    scene("sky", "ann", "clouds"),
    scene("wave", "bo", "sine"),
  ]
  built = linked(pieces, scenes, "sine")
  quote(built, usage.needs_of(built), dropped)
}

test "a scene frees its own cycle, but not what its owner's other scene needs" {
  expect freed_by([0]) == Saving { bytes: 1100, pieces: [2, 3] }
}

test "scenes that go together also free what only they share" {
  expect freed_by([1]).bytes == 10_000
  expect freed_by([0, 1]) == Saving { bytes: 11_110, pieces: [1, 2, 3, 4] }
}

test "common pieces and unreachable ones are never freed" {
  expect freed_by([2]) == Saving { bytes: 0, pieces: [] }
  expect freed_by([0, 1, 2]).bytes == 11_110
}

test "a scene that's named twice is freed once" { expect freed_by([0, 0]) == freed_by([0]) }
