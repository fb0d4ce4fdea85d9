// Plans the transfers that would make a build fit.
import ./draft { Draft, Transfer, received, spare_adds_up }
import ./holds { Holder }

// Returns none if the build is over the limit, since no transfers could help.
pub fn for_draft(draft: Draft) -> List<Transfer>? {
  claim (result is none) == (draft.totals.reachable > draft.limit)

  // The transfers can be made, and leave nobody short.
  claim if result is some(plan) { draft.allows(plan) }
  claim if result is some(plan) and draft.needs_only_members() {
    every holder: Holder { draft.spare_after(holder, plan) >= 0 }
  }

  // Nobody is given a byte more than they lack.
  claim if result is some(plan) {
    every holder: Holder { received(holder, plan) <= max(-draft.spare(holder), 0) }
  }

  if draft.totals.reachable > draft.limit { return none }

  (givers, takers) = (givers_in_order(draft), takers_in_order(draft))
  var left = copy draft, plan = List<Transfer>()
  for served, taker in takers {
    invariant is_under_way(plan, draft, left)
    invariant if draft.needs_only_members() {
      every earlier in takers[..served] { left.spare(earlier) >= 0 }
    }

    for asked, giver in givers {
      invariant is_under_way(plan, draft, left)
      invariant if draft.needs_only_members() {
        every earlier in takers[..served] { left.spare(earlier) >= 0 }
      }

      invariant left.spare(taker) >= 0
        or every earlier in givers[..asked] { left.spare(earlier) <= 0 }

      bytes = min(left.spare(giver), -left.spare(taker))
      if bytes <= 0 { continue }
      left.reassign(giver, taker, bytes) catch _ { panic("those bytes are spare") }
      plan.push(Transfer { from: giver.member_name(), to: taker.member_name(), bytes })
    }

    proof someone_can_give(left, givers, taker)
  }

  plan
}

// Whether the plan so far turns `draft` into `left`, and has only made up for what was lacking.
spec fn is_under_way(plan: [Transfer], draft: Draft, left: Draft) -> Bool {
  draft.allows(plan) and left.follows(draft, plan) and every holder: Holder {
    received(holder, plan) + max(-left.spare(holder), 0) == max(-draft.spare(holder), 0)
  }
}

spec fn are_the_holders(listed: [Holder], draft: Draft) -> Bool {
  every holder: Holder { listed.has(holder) == (draft.allowance(holder) is not none) }
}

// Within the limit, if anyone is short then someone else has bytes to spare.
proof fn someone_can_give(draft: Draft, givers: [Holder], taker: Holder) {
  require are_the_holders(givers, draft), draft.totals.reachable <= draft.limit
  claim if draft.needs_only_members() and draft.spare(taker) < 0 {
    any giver in givers { draft.spare(giver) > 0 }
  }

  if draft.needs_only_members()
      and draft.spare(taker) < 0
      and every giver in givers { draft.spare(giver) <= 0 } {
    spare_adds_up(draft)
    prove every name in draft.allowances.keys() {
      givers.has(:member(name)) and draft.spare(:member(name)) <= 0
    }
  }
}

// The members by name, and then the reserve.
fn takers_in_order(draft: Draft) -> List<Holder> {
  claim are_the_holders(result, draft)

  draft.allowances.keys().sorted().map(name => Holder.member(name)) + [Holder.reserve]
}

// The reserve, and then the members from most spare to least, with ties by name.
fn givers_in_order(draft: Draft) -> List<Holder> {
  claim are_the_holders(result, draft)

  names = draft.allowances.keys().sorted_by(name => (-draft.spare(:member(name)), name[..]))
  [Holder.reserve] + names.map(name => Holder.member(name))
}
