// These tests break each rule in `State.rules` on purpose, since the routes never do.
import ./draft { Draft }
import ./ledger
import ./samples { linked, piece, scene }
import ./totals

// Returns whether the rules let `user_id` make this edit to the state that `set_up` makes.
fn rules_allow(
  set_up: fn(edit State),
  make_edit: fn(edit State),
  user_id: Str = "ann",
  now: Moment = Moment.epoch(),
) -> Bool {
  var before = State {}
  set_up(edit before)
  var after = copy before, tx = saved_state.fake_tx(user_id, now)
  make_edit(edit after)
  saved_state.run_rules(before, after, edit tx)
  tx.broken_rule is none
}

// The edit starts from a new show "0", which Ann organizes.
fn is_allowed(user_id: Str, make_edit: fn(edit State)) -> Bool {
  rules_allow(state => put_show(edit state, "0", "ann"), make_edit, user_id)
}

fn new_show(organizer: Str) -> Show {
  Show { name: "Nebula", organizer, accounts: Map(), budget: Budget(4096) }
}

fn put_show(edit state: State, id: Str, organizer: Str) {
  state.shows.put(id, Private(id, new_show(organizer)))
}

fn save(edit state: State, show: Show) { state.shows.put("0", Private("0", show)) }

test "only its organizer changes a show" {
  expect is_allowed("ann", state => state.shows.remove("0"))
  expect not is_allowed("bo", state => state.shows.remove("0"))
  expect not is_allowed("bo", state => put_show(edit state, "0", "bo"))
  expect not is_allowed("bo", state => put_show(edit state, "1", "ann"))
}

test "an organizer has at most 20 shows" {
  expect is_allowed("ann", state => for i in 1..20 { put_show(edit state, "{i}", "ann") })
  expect not is_allowed("ann", state => for i in 1..21 { put_show(edit state, "{i}", "ann") })
}

test "an account and an allowance are added together" {
  var show = new_show("ann")
  show.accounts["bo"] = "bo's id"
  expect not is_allowed("ann", state => save(edit state, show))
  show.budget.add_member("bo")
  expect is_allowed("ann", state => save(edit state, show))
}

fn put_build(edit state: State, id: Str) {
  state.builds.put(id, Private(id, Accepted { build: Build.empty(), lines: [] }))
}

test "with the same members, a build changes only along with its show's build number" {
  expect not is_allowed("ann", state => put_build(edit state, "0"))
  expect not is_allowed("ann", state => put_build(edit state, "no show"))
  expect is_allowed("ann", state => {
    put_build(edit state, "0")
    save(edit state, Show { ..new_show("ann"), build_number: 1 })
  })
}

// Returns whether the rules let `user_id` change a build as Ann's show goes from one set of members
// to another.
fn may_change_build(user_id: Str, from: Str, to: Str) -> Bool {
  rules_allow(
    state => save(edit state, show_with(from)),
    state => {
      save(edit state, show_with(to))
      put_build(edit state, "0")
    },
    user_id,
  )
}

fn show_with(members: Str) -> Show {
  var show = new_show("ann")
  for name in members.words() { show.add_member(name, "{name}'s id") }
  show
}

test may_change_build {
  "ann", "ann bo", "ann"    => true
  "bo", "ann bo", "ann"     => false
  "ann", "ann", "ann bo"    => false
  "ann", "ann bo", "ann bo" => false
}

test "an upload may not change a show's organizer, limit or allowances" {
  var show = new_show("ann")
  show.add_member("bo", "bo's id")
  expect Show { ..show, build_number: 1 }.is_set_up_as(show)
  expect not Show { ..show, organizer: "bo" }.is_set_up_as(show)
  expect not Show { ..new_show("ann"), budget: Budget(8192) }.is_set_up_as(new_show("ann"))

  var richer = copy show
  richer.budget.reassign(:reserve, :member("bo"), 1)
  expect not richer.is_set_up_as(show)
}

test "a deleted show leaves no build behind" {
  expect not is_allowed("ann", state => {
    put_build(edit state, "0")
    state.shows.remove("0")
  })
}

fn with_pending(show: Show) -> Show { Show { ..show, pending: show.pending.replaced(none) } }

fn put_pending(edit state: State, id: Str) { state.pending.put(id, Private(id, Build.empty())) }

test "a pending build changes only along with its number, and by the show's own people" {
  refused = with_pending(new_show("ann"))
  expect refused.is_set_up_as(new_show("ann"))
  expect not is_allowed("ann", state => put_pending(edit state, "0"))
  expect not is_allowed("ann", state => put_pending(edit state, "no show"))
  for user in ["ann", "bo"] {
    expect (user == "ann") == is_allowed(user, state => {
      put_pending(edit state, "0")
      save(edit state, refused)
    })
  }
}

test "a deleted show leaves no pending build behind" {
  expect not rules_allow(
    state => {
      save(edit state, with_pending(new_show("ann")))
      put_pending(edit state, "0")
    },
    state => state.shows.remove("0"),
  )
}

test "even its organizer can't change a show's name" {
  renamed = Show { ..new_show("ann"), name: "Quasar" }
  expect not is_allowed("ann", state => save(edit state, renamed))
}

test "only its organizer changes a show's limit" {
  enlarged = Show { ..new_show("ann"), budget: Budget(8192) }
  expect is_allowed("ann", state => save(edit state, enlarged))
  expect not is_allowed("bo", state => save(edit state, enlarged))
}

// Bo has this allowance, and Cy has 30. They shared a piece of 60 bytes, and now Bo has it alone.
// It may have changed in size since.
fn show_where_bo_has(allowance: Int, size: Int) -> Show {
  var show = show_with("bo cy")
  show.budget.reassign(:reserve, :member("bo"), allowance)
  show.budget.reassign(:reserve, :member("cy"), 30)
  scenes = [scene("song", "bo", "synth"), scene("scope", "cy", "synth")]
  shared = ledger.divide(linked([piece("synth", 60)], scenes))
  alone = ledger.excuse(ledger.divide(linked([piece("synth", size)], scenes[..1])), shared)
  next = Draft(show.budget, totals.add_up(alone))
  expect next.problems() == []
  show.budget = Budget.of(next)
  show
}

fn may_change(from: Show, to: Show) -> Bool {
  rules_allow(state => save(edit state, from), state => save(edit state, to))
}

// Bo was charged 60 bytes, of which 30 were excused. A budget can't have him over his allowance, so
// the piece shrinks in the same change.
fn may_change_allowance(from: Int, to: Int) -> Bool {
  may_change(show_where_bo_has(from, 60), show_where_bo_has(to, 2))
}

// Excused bytes aren't in use.
test may_change_allowance {
  100, 30 => true
  100, 29 => false
  30, 31  => true
  30, 29  => false
}

// Bo uses 30 bytes, and is left with 29 as an empty build is accepted.
fn may_settle(pending: Build?, build_number: Int) -> Bool {
  rules_allow(
    state => {
      show = show_where_bo_has(30, 60)
      save(edit state, if pending is none { show } else { with_pending(show) })
      if pending is some(refused) { state.pending.put("0", Private("0", refused)) }
      put_build(edit state, "0")
    },
    state => {
      save(edit state, Show { ..show_where_bo_has(29, 2), build_number })
      state.pending.remove("0")
    },
  )
}

test "only accepting the pending build may take bytes that the last one used" {
  expect may_settle(Build.empty(), 1)
  expect not may_settle(Build.empty(), 0)
  expect not may_settle(none, 1)
  expect not may_settle(linked([piece("other", 1)], []), 1)
}

test "held bytes are in use, and only go along with their holds" {
  held = show_where_bo_has(30, 60)
  var poorer = show_where_bo_has(30, 2), removed = copy held
  poorer.budget.reassign(:member("cy"), :reserve, 1)
  expect not may_change(held, poorer)

  removed.remove_member("cy")
  expect may_change(held, removed)
  poorer.remove_member("cy")
  expect not may_change(held, poorer)
}

test "a new limit comes with no new totals, members, build or pending build" {
  held = show_where_bo_has(30, 60)
  var enlarged = copy held, shrunk = show_where_bo_has(30, 2)
  expect may_change(held, shrunk)
  enlarged.budget.change_limit(8192)
  shrunk.budget.change_limit(8192)
  expect may_change(held, enlarged) and not may_change(held, shrunk)
  expect not may_change(held, Show { ..enlarged, build_number: 1 })
  expect not may_change(held, with_pending(enlarged))
  enlarged.add_member("di", "di's id")
  expect not may_change(held, enlarged)
}

// Returns whether the rules let a receipt be removed or replaced, this long after it was issued.
fn may_end_receipt(age: Duration, is_replaced: Bool) -> Bool {
  upload: KeyedUpload = (receipts.Key { sender: "ann", text: [0; 32] }, [0; 32])
  now = Moment.epoch() + age
  rules_allow(
    state => receipts.issue(edit state, upload, "0", "first", Moment.epoch()),
    state => {
      state.receipts.remove(upload)
      if is_replaced { receipts.issue(edit state, upload, "0", "second", now) }
    },
    now: now,
  )
}

test "a receipt can't be removed or replaced within a day" {
  is_replaced = each(false, true)
  expect not may_end_receipt(24h - 1ms, is_replaced) and may_end_receipt(24h, is_replaced)
}
