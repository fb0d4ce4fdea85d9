import ./model

fn holder_named(name: Str) -> Holder {
  if name == "reserve" { :reserve } else { :member(name) }
}

fn holds_of(amounts: [(Str, Int)]) -> Holds {
  var holds = Holds()
  for (name, bytes) in amounts { holds.add(holder_named(name), bytes) }
  holds
}

fn released(amounts: [(Str, Int)], keep: Size, user: Str = "") -> Holds {
  var holds = holds_of(amounts)
  holds.release_down_to(keep, holder => holder == :member(user))
  holds
}

test "holds are listed once each, in byte order with the reserve last, and without zeros" {
  expect holds_of([("reserve", 1), ("Åke", 2), ("bo", 3), ("Zed", 4), ("cy", 0), ("bo", 5)]).list
    == [
      Hold { holder: :member("Zed"), bytes: 4 },
      Hold { holder: :member("bo"), bytes: 8 },
      Hold { holder: :member("Åke"), bytes: 2 },
      Hold { holder: :reserve, bytes: 1 },
    ]
}

test "the largest hold is released first, and a tie goes by name, with the reserve last" {
  expect released([("bo", 10), ("cy", 50)], 30) == holds_of([("bo", 10), ("cy", 20)])
  expect released([("bo", 200), ("cy", 200)], 301) == holds_of([("bo", 150), ("cy", 151)])
  expect released([("reserve", 5), ("zed", 5)], 1) == holds_of([("reserve", 1)])
  expect released([("reserve", 5), ("zed", 5)], 0) == Holds()
}

test "a holder who uses the piece again is released before any other" {
  expect released([("bo", 90), ("cy", 10)], 95, user: "cy") == holds_of([("bo", 90), ("cy", 5)])
  expect released([("bo", 90), ("cy", 10)], 85, user: "cy") == holds_of([("bo", 85)])
}

test "the largest holds are released in order too" {
  most = 1 << 32
  expect released([("bo", most), ("cy", most)], 3) == holds_of([("bo", 1), ("cy", 2)])
  expect released([("bo", most), ("cy", 1)], most, user: "cy") == holds_of([("bo", most)])
  expect released([("bo", most)], most - 1, user: "bo") == holds_of([("bo", most - 1)])
}

type Few = Int where 0 <= it <= 6

test "releasing is the same as a byte at a time" (amounts: [Few; 4], is_user: [Bool; 4]) {
  users = model.holders.filter(name => model.holders.find(name) is some(at) and is_user[at])
  for keep in 0..=amounts.sum() {
    var expected = amounts.map(bytes => Int(bytes))
    var holds = holds_of(List.filled_by(4, at => (model.holders[at][..], expected[at])))
    model.release(edit expected, keep, users)
    holds.release_down_to(keep, holder => users.any(name => holder == holder_named(name)))
    expect model.holders.map(name => Int(holds.against(holder_named(name)))) == expected
  }
}
