// A limit of 1,000 bytes, of which Ann and Bo have 400 each.
fn shared_budget() -> Budget {
  var budget = Budget(1000)
  for name in ["ann", "bo"] {
    budget.add_member(name)
    budget.reassign(:reserve, :member(name), 400)
  }

  budget
}

test "bytes move between members and the reserve" {
  var budget = shared_budget()
  budget.reassign(:member("ann"), :member("bo"), 150)
  budget.reassign(:member("bo"), :reserve, 50)
  expect budget.allowances == Map.of_pairs([("ann", 250), ("bo", 500)]) and budget.reserve == 250
}

test "bytes can't come from nowhere, or go to a stranger" {
  var budget = shared_budget()
  expect budget.reassign(:reserve, :member("ann"), 201) fails :too_few_spare(200)
  expect budget.reassign(:reserve, :member("cy"), 1) fails :not_a_member
  expect budget.reassign(:member("cy"), :reserve, 1) fails :not_a_member
}

test "adding a member again doesn't reset their allowance, and removing them returns it" {
  var budget = shared_budget()
  expect budget.add_member("ann") fails :already_a_member
  budget.remove_member("ann")
  expect budget.reserve == 600
  expect budget.remove_member("ann") fails :not_a_member
}
