import ./samples { linked, piece, scene }

fn Line.bytes_of(self, member: Str) -> Int? { @share_of(member)?.bytes }

test "a piece is split among members, and not among their scenes" {
  scenes = [scene("a", "ann", "noise"), scene("b", "ann", "noise"), scene("c", "bo", "noise")]
  line = divide(linked([piece("noise", 90)], scenes))[0]
  expect line.shares.size == 2 and line.bytes_of("ann") == 45 and line.bytes_of("bo") == 45
}

test "nobody pays for a common piece or an unreachable one" {
  lines = divide(linked([piece("sine", 9), piece("lost", 9)], [scene("a", "ann", "sine")], "sine"))
  expect lines[0].is_common and lines[0].bytes_of("ann") == 0
  expect not lines[1].is_common and lines[1].shares.is_empty()
}

test "odd bytes are spread among the members, whatever order the scenes are in" {
  pieces = List.filled_by(300, at => piece("p{at}", 1, "p{(at + 1) % 300}"))
  scenes = [scene("a", "ann", "p0"), scene("b", "bo", "p0"), scene("c", "cy", "p0")]
  lines = divide(linked(pieces, scenes))
  for member in ["ann", "bo", "cy"] {
    expect 75 <= lines.count(line => line.bytes_of(member) == 1) <= 125
  }

  expect divide(linked(pieces, scenes.reversed())) == lines
}

// Takes one piece through a series of builds, each with a size and the names of its users, among
// whom "common" is the common code. Returns its line in the last of them.
fn line_after(versions: [(Int, Str)]) -> Line {
  var lines = List<Line>()
  for (size, users) in versions {
    scenes = users.words().filter(user => user != "common").map(user => scene(user, user, "noise"))
    common = if users.contains("common") { "noise" } else { "" }
    lines = excuse(divide(linked([piece("noise", size)], scenes, common)), lines)
  }

  lines[0]
}

// What Ann is charged and excused.
fn ann_after(versions: [(Int, Str)]) -> (Int, Int) {
  share = line_after(versions).share_of("ann") else panic("Ann uses the piece")
  (share.bytes, share.excused)
}

fn held_after(versions: [(Int, Str)]) -> Text {
  line_after(versions).holds.list
    .map(hold => match hold.holder {
      :reserve => "reserve {hold.bytes}"
      :member(name) => "{name} {hold.bytes}"
    })
    .join(", ")
}

test "what falls on a member when others leave is excused, in later builds too" {
  expect ann_after([(90, "ann bo cy"), (90, "ann bo")]) == (45, 15)
  expect ann_after([(90, "ann bo cy"), (90, "ann bo"), (90, "ann"), (90, "ann")]) == (90, 60)
}

test "a piece that the common code stops using is excused in full" {
  expect ann_after([(90, "ann common"), (90, "ann")]) == (90, 90)
}

test "someone who joins takes the excused bytes back, so coming and going earns nothing" {
  expect ann_after([(90, "ann bo"), (90, "ann"), (90, "ann cy")]) == (45, 0)
  expect ann_after([(90, "ann bo"), (90, "ann"), (90, "ann bo cy")]) == (30, 0)
  expect ann_after([(90, "ann bo"), (90, "ann"), (90, "ann bo"), (90, "ann")]) == (90, 45)
}

test "growing or shrinking an inherited piece counts in full" {
  expect ann_after([(90, "ann bo"), (90, "ann"), (200, "ann")]) == (200, 45)
  expect ann_after([(90, "ann bo"), (90, "ann"), (50, "ann")]) == (50, 45)
  expect ann_after([(90, "ann bo"), (90, "ann"), (10, "ann")]) == (10, 10)
}

test "growth in the build where the users change counts against those who use the piece now" {
  expect ann_after([(90, "ann bo"), (200, "ann")]) == (200, 45)
  expect ann_after([(90, "ann bo cy"), (90, "ann"), (200, "ann cy")]) == (100, 15)
}

test "a piece that shrinks as someone leaves has its excuses worked out at its new size" {
  expect ann_after([(90, "ann bo"), (50, "ann")]) == (50, 25)
}

test "a member who takes a piece over, or comes back to it, isn't excused" {
  expect ann_after([(90, "bo"), (90, "ann")]) == (90, 0)
  expect ann_after([(90, "ann bo"), (90, "ann"), (90, ""), (90, "ann")]) == (90, 0)
}

test "an odd byte that falls on a member is excused with the rest" {
  for size in 0..=12 {
    for others in ["bo", "cy", "bo cy"] {
      (shared, _) = ann_after([(size, "ann {others}")])
      expect ann_after([(size, "ann {others}"), (size, "ann")]) == (size, size - shared)
      expect ann_after([(size, "ann {others}"), (size, "ann"), (size, "ann {others}")])
        == (shared, 0)
    }
  }
}

test "a piece that grows as the common code leaves it is excused only its old size" {
  expect ann_after([(1, "ann common"), (3000, "ann")]) == (3000, 1)
}

test "an excuse that a shrinking piece has used up doesn't come back" {
  expect ann_after([(90, "ann bo"), (90, "ann"), (10, "ann"), (90, "ann")]) == (90, 10)
}

test "renaming a piece ends its excuse" {
  shared =
    divide(linked([piece("noise", 90)], [scene("a", "ann", "noise"), scene("b", "bo", "noise")]))
  renamed = divide(linked([piece("perlin", 90)], [scene("a", "ann", "perlin")]))
  expect excuse(renamed, shared)[0].shares == [Share { member: "ann", bytes: 90, excused: 0 }]
}

test "a leaver is held for what the piece counted against them, in later builds too" {
  expect held_after([(90, "ann bo cy"), (90, "ann bo"), (90, "ann bo")]) == "cy 30"
  expect held_after([(90, "ann bo cy"), (90, "ann bo"), (90, "ann")]) == "bo 30, cy 30"
  expect held_after([(90, "ann bo common"), (200, "ann")]) == "reserve 90"
}

test "only as much is held as is excused" {
  expect held_after([(90, "ann bo"), (90, "ann cy")]) == ""
  expect held_after([(90, "ann bo cy"), (90, "ann dee")]) == "bo 7, cy 8"
  expect held_after([(90, "ann bo"), (50, "ann")]) == "bo 25"
}

test "a piece has no holds once it's unreachable or common, or all its users are new" {
  for users in ["", "ann common", "cy"] {
    expect held_after([(90, "ann bo"), (90, "ann"), (90, users)]) == ""
  }
}

test "a released hold doesn't come back" {
  expect held_after([(90, "ann bo"), (90, "ann"), (10, "ann"), (90, "ann")]) == "bo 10"
  expect held_after([(90, "ann bo"), (90, "ann"), (90, "ann cy"), (90, "ann")]) == "cy 45"
}

test "a holder who comes back may keep some of their hold, which rises if they leave again" {
  expect held_after([(90, "ann bo"), (90, "ann"), (40, "ann"), (40, "ann bo")]) == "bo 20"
  expect held_after([(90, "ann bo"), (90, "ann"), (40, "ann"), (40, "ann bo"), (40, "ann")])
    == "bo 40"
}
