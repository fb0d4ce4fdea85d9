import ./samples { linked, piece, scene }

fn Line.bytes_of(self, member: Str) -> Int? {
  @shares.first_where(share => share.member == member)?.bytes
}

test "a piece is split among members, and not among their scenes" {
  scenes = [scene("a", "ann", "noise"), scene("b", "ann", "noise"), scene("c", "bo", "noise")]
  line = divide(linked([piece("noise", 90)], scenes))[0]
  expect line.shares.size == 2 and line.bytes_of("ann") == 45 and line.bytes_of("bo") == 45
}

test "nobody pays for a common piece or an unreachable one" {
  lines = divide(linked([piece("sine", 9), piece("lost", 9)], [scene("a", "ann", "sine")], "sine"))
  expect lines[0].is_common and lines[0].bytes_of("ann") == 0
  expect not lines[1].is_common and lines[1].shares.is_empty()
}

test "odd bytes are spread among the members, whatever order the scenes are in" {
  pieces = List.filled_by(300, at => piece("p{at}", 1, "p{(at + 1) % 300}"))
  scenes = [scene("a", "ann", "p0"), scene("b", "bo", "p0"), scene("c", "cy", "p0")]
  lines = divide(linked(pieces, scenes))
  for member in ["ann", "bo", "cy"] {
    expect 75 <= lines.count(line => line.bytes_of(member) == 1) <= 125
  }

  expect divide(linked(pieces, scenes.reversed())) == lines
}
