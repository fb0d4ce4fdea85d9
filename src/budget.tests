import ./draft { Draft, MemberOverrun, Overrun }
import ./ledger { Line }
import ./samples { linked, piece, scene }

// A limit of 1,000 bytes, of which Ann and Bo have 400 each.
fn shared_budget() -> Budget {
  var budget = Budget(1000)
  for name in ["ann", "bo"] {
    budget.add_member(name)
    budget.reassign(:reserve, :member(name), 400)
  }

  budget
}

test "bytes move between members and the reserve" {
  var budget = shared_budget()
  budget.reassign(:member("ann"), :member("bo"), 150)
  budget.reassign(:member("bo"), :reserve, 50)
  expect budget.allowances == Map.of_pairs([("ann", 250), ("bo", 500)]) and budget.reserve == 250
}

test "bytes can't come from nowhere, or go to a stranger" {
  var budget = shared_budget()
  expect budget.reassign(:reserve, :member("ann"), 201) fails :too_few_spare(200)
  expect budget.reassign(:reserve, :member("cy"), 1) fails :not_a_member
  expect budget.reassign(:member("cy"), :reserve, 1) fails :not_a_member
}

test "adding a member again doesn't reset their allowance, and removing them returns it" {
  var budget = shared_budget()
  expect budget.add_member("ann") fails :already_a_member
  budget.remove_member("ann")
  expect budget.reserve == 600
  expect budget.remove_member("ann") fails :not_a_member
}

// A build in which Ann uses a routine of 600 bytes, and Bo may. The sizes are of their other work.
fn lines_of(ann: Int, bo: Int, bo_shares: Bool = true, header: Int = 0) -> List<Line> {
  pieces = [
    piece("header", header),
    piece("synth", 600),
    piece("art", ann, "synth"),
    piece("tune", bo),
  ]
  scenes = [
    scene("a", "ann", "art"),
    scene("b", "bo", if bo_shares { "tune synth" } else { "tune" }),
  ]
  ledger.divide(linked(pieces, scenes, "header"))
}

// Takes the lines' totals if they fit, as an upload does. Otherwise it returns why they don't.
fn submit(edit budget: Budget, lines: [Line]) -> List<Problem> {
  next = Draft(budget, totals.add_up(lines))
  if next.problems().is_empty() { budget = Budget.of(next) }
  next.problems()
}

test "a build may fill every allowance, and one more byte is refused" {
  var budget = shared_budget()
  expect submit(edit budget, lines_of(100, 100, header: 200)) == []
  expect submit(edit budget, lines_of(101, 100, header: 201)) == [
    :over_limit(Overrun { needed: 1002, allowed: 1000 }),
    :over_reserve(Overrun { needed: 201, allowed: 200 }),
    :over_allowance(MemberOverrun { member: "ann", needed: 401, allowed: 400 }),
  ]
  expect budget.totals.reachable == 1000
}

test "bytes in use aren't spare, and their user can't be removed" {
  var budget = shared_budget()
  expect submit(edit budget, lines_of(70, 0, header: 190)) == []
  expect budget.reassign(:member("ann"), :reserve, 31) fails :too_few_spare(30)
  expect budget.reassign(:reserve, :member("ann"), 11) fails :too_few_spare(10)
  expect budget.remove_member("ann") fails :is_charged
}

test "a member who is left with a routine keeps the room that she had, and the leaver pays" {
  var budget = shared_budget()
  shared = lines_of(70, 0)
  expect submit(edit budget, shared) == []

  expect submit(edit budget, ledger.excuse(lines_of(100, 0, false), shared)) == []
  expect budget.totals.charge("ann").bytes == 700
  expect Draft(budget, budget.totals).spare(:member("ann")) == 0
  expect submit(edit budget, ledger.excuse(lines_of(101, 0, false), shared))
    == [:over_allowance(MemberOverrun { member: "ann", needed: 401, allowed: 400 })]
  expect submit(edit budget, ledger.excuse(lines_of(100, 400, false), shared)) == [
    :over_limit(Overrun { needed: 1100, allowed: 1000 }),
    :over_allowance(MemberOverrun { member: "bo", needed: 700, allowed: 400 }),
  ]
}

test "a draft's spare bytes are those of its own build, and may be negative" {
  var budget = shared_budget()
  expect submit(edit budget, lines_of(100, 100)) == []

  var next = Draft(budget, totals.add_up(lines_of(40, 150)))
  expect next.spare(:member("ann")) == 60 and next.spare(:member("bo")) == -50
  expect next.reassign(:member("ann"), :member("bo"), 61) fails :too_few_spare(60)
  expect next.reassign(:member("bo"), :reserve, 1) fails :too_few_spare(-50)
  next.reassign(:member("ann"), :member("bo"), 50)
  expect next.problems() == []
}
