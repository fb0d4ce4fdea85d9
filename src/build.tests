import ./samples { linked, piece, scene }

test "a reference may point forward, backward or to its own piece" {
  built = linked([piece("a", 1, "b a"), piece("b", 2, "a")], [scene("intro", "ann", "b")], "a")
  expect built.pieces
    == [Piece { name: "a", size: 1, refs: [1, 0] }, Piece { name: "b", size: 2, refs: [0] }]

  expect built.scenes == [Scene { name: "intro", owner: "ann", roots: [1] }]
  expect built.common == [0]
}

test "a reference to a missing piece is refused, and its place is named" {
  expect linked([piece("a", 1, "a x")], []) fails :unknown_piece("pieces[0].refs[1]")
  expect linked([], [scene("intro", "ann", "x")]) fails :unknown_piece("scenes[0].roots[0]")
  expect linked([], [], "x") fails :unknown_piece("common[0]")
}

test "two pieces or two scenes can't have one name" {
  expect linked([piece("a", 1), piece("a", 2)], []) fails :repeated_name("pieces[1].name")
  twins = [scene("intro", "ann", ""), scene("intro", "bo", "")]
  expect linked([], twins) fails :repeated_name("scenes[1].name")
}

test "a build has at most 200,000 references of all kinds" {
  pieces = [piece("a", 1, "a ".repeat(199_999))]
  expect linked(pieces, [], "a").common == [0]
  expect linked(pieces, [scene("intro", "ann", "a")], "a") fails :too_many_references
}
