// Plans the transfers that would make a build fit.
import ./draft { Draft, Transfer }
import ./holds { Holder }

// Returns none if the build is over the limit, since no transfers could help.
pub fn for_draft(draft: Draft) -> List<Transfer>? {
  if draft.totals.reachable > draft.limit { return none }

  givers = givers_in_order(draft)
  var left = copy draft, plan = List<Transfer>()
  for taker in takers_in_order(draft) {
    for giver in givers {
      bytes = min(left.spare(giver), -left.spare(taker))
      if bytes <= 0 { continue }
      left.reassign(giver, taker, bytes) catch _ { panic("those bytes are spare") }
      plan.push(Transfer { from: giver.member_name(), to: taker.member_name(), bytes })
    }
  }

  plan
}

// The members by name, and then the reserve.
fn takers_in_order(draft: Draft) -> List<Holder> {
  draft.allowances.keys().sorted().map(name => Holder.member(name)) + [Holder.reserve]
}

// The reserve, and then the members from most spare to least, with ties by name.
fn givers_in_order(draft: Draft) -> List<Holder> {
  names = draft.allowances.keys().sorted_by(name => (-draft.spare(:member(name)), name[..]))
  [Holder.reserve] + names.map(name => Holder.member(name))
}
