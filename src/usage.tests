import ./samples { linked, piece, scene }

test "a cycle is needed as a whole, and one that nothing refers to isn't needed" {
  pieces = [
    piece("main", 1, "main"),
    piece("ping", 1, "pong"),
    piece("pong", 1, "ping main"),
    piece("lost", 1, "found"),
    piece("found", 1, "lost ping"),
  ]
  scenes = [
    scene("intro", "ann", "ping ping"),
    scene("blank", "bo", ""),
    scene("outro", "bo", "pong"),
  ]
  expect needs_of(linked(pieces, scenes, "main")) == [
    Need { is_common: true, scenes: [0, 2] },
    Need { is_common: false, scenes: [0, 2] },
    Need { is_common: false, scenes: [0, 2] },
    Need { is_common: false, scenes: [] },
    Need { is_common: false, scenes: [] },
  ]
}

test "the longest chain is followed to its end" {
  chain = List.filled_by(10_000, at => piece("p{at}", 1, "p{(at + 1) % 10_000}"))
  expect needs_of(linked(chain, [scene("intro", "ann", "p1")])).all(need => need.scenes == [0])
}
