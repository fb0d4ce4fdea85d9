// A budget on paper: allowances beside the totals of a build that may not fit them. It holds the
// rules for moving bytes and for refusing a build, which a saved Budget follows too.
import json { Json }
import ./budget { Budget, BudgetError, SizeLimit }
import ./build { ByteCount }
import ./holds { Holder }
import ./totals { Totals }

pub type Draft {
  pub readonly limit: SizeLimit,
  pub readonly reserve: ByteCount,
  pub readonly allowances: Map<Text, ByteCount>,
  pub readonly totals: Totals,
}
  // No byte is made or lost.
  claim @reserve + @allowances.values().sum() == @limit

  claim every method except [scale_to] { @limit == old @limit }

pub fn Draft.new(budget: Budget, take totals: Totals) -> Draft {
  Draft { limit: budget.limit, reserve: budget.reserve, allowances: budget.allowances, totals }
}

pub fn Draft.allowance(self, holder: Holder) -> ByteCount? {
  match holder {
    :reserve => @reserve
    :member(name) => @allowances.get(name)
  }
}

// This is negative for whoever is short.
pub fn Draft.spare(self, holder: Holder) -> Int {
  claim result == match holder {
    :reserve => @reserve - @totals.overhead - @totals.reserve_held
    :member(name) => {
      charge = @totals.charge(name)
      (@allowances.get(name) else 0) - charge.counted - charge.held
    }
  }

  (@allowance(holder) else 0) - @totals.used(holder)
}

pub fn Draft.reassign(edit self, from: Holder, to: Holder, bytes: ByteCount) {
  require from != to
  claim identical(@totals, old @totals) and @limit == old @limit
  claim succeeds
    == ((old self).allowance(from) is not none
      and (old self).allowance(to) is not none
      and bytes <= (old self).spare(from))
  claim if fails { identical(self, old self) }
  claim if succeeds {
    every holder: Holder {
      moved = if holder == from { -bytes } else if holder == to { bytes } else { 0 }
      (@allowance(holder) else 0) == ((old self).allowance(holder) else 0) + moved
    }
  }

  claim every name: Text { @allowances.has(name) == (old @allowances).has(name) }

  from_allowance = @allowance(from) else fail BudgetError.not_a_member
  to_allowance = @allowance(to) else fail BudgetError.not_a_member
  if bytes > @spare(from) { fail BudgetError.too_few_spare(@spare(from)) }

  match from {
    :reserve => @reserve = from_allowance - bytes
    :member(name) => @allowances[name] = from_allowance - bytes
  }

  match to {
    :reserve => @reserve = to_allowance + bytes
    :member(name) => @allowances[name] = to_allowance + bytes
  }
}

// The holder's allowance, once it's scaled to a new limit.
pub spec fn Draft.scaled(self, holder: Holder, limit: Int) -> Int {
  match holder {
    :reserve => limit - @allowances.values().sum(allowance => allowance * limit / @limit)
    :member(name) => (@allowances.get(name) else 0) * limit / @limit
  }
}

pub spec fn Draft.would_be_short(
  self,
  holder: Holder,
  limit: Int,
  needed: Int,
  allowed: Int,
) -> Bool {
  needed == @totals.used(holder) and allowed == @scaled(holder, limit) and needed > allowed
}

// Each member keeps their fraction of the limit, rounded down, and the reserve gets the rest.
pub fn Draft.scale_to(edit self, limit: SizeLimit) {
  claim never panics
  claim @limit == limit and identical(@totals, old @totals)
  claim every holder: Holder {
    (@allowance(holder) else 0) == (old self).scaled(holder, limit)
  }

  claim every name: Text { @allowances.has(name) == (old @allowances).has(name) }
  claim if limit == old @limit { self == old self }
  claim if limit >= old @limit {
    every holder: Holder { @spare(holder) >= (old self).spare(holder) }
  }

  for at in 0..@allowances.size {
    invariant @allowances.size == (old @allowances).size
    invariant every i in 0..@allowances.size {
      before = (old @allowances).value_at(i)
      @allowances.key_at(i) == (old @allowances).key_at(i)
        and @allowances.value_at(i) == if i < at { before * limit / @limit } else { before }
    }

    edit allowance = @allowances.value_at(at)
    allowance = limit.mul_div(allowance, @limit, :floor) else never
  }

  prove @allowances.values().sum() == (old @allowances).values().sum(each => each * limit / @limit)
  proof sum_of_scaled((old @allowances).values(), limit, @limit)
  prove (limit - @allowances.values().sum()) * @limit >= @reserve * limit
  prove if limit >= @limit { limit - @allowances.values().sum() >= @reserve }
  prove if limit >= @limit {
    every name: Text {
      (@allowances.get(name) else 0) >= ((old @allowances).get(name) else 0)
    }
  }

  @reserve = limit - @allowances.values().sum()
  @limit = limit
}

// Rounding each part down never gives more than scaling their sum would.
proof fn sum_of_scaled(parts: [ByteCount], to: Int, from: Int) {
  require to >= 1, from >= 1
  claim parts.sum(part => part * to / from) * from <= parts.sum() * to

  if parts.size > 0 { sum_of_scaled(parts[..parts.size - 1], to, from) }
}

// A side that's left out is the reserve.
pub data Transfer is Json { from: Text?, to: Text?, bytes: SizeLimit }

pub fn Transfer.sides(self) -> (Holder, Holder) {
  if @from == @to { fail BudgetError.same_sides }
  (Holder.named(@from), Holder.named(@to))
}

pub spec fn received(holder: Holder, transfers: [Transfer]) -> Int {
  transfers.sum(transfer => if Holder.named(transfer.to) == holder { transfer.bytes } else { 0 })
}

pub spec fn given(holder: Holder, transfers: [Transfer]) -> Int {
  transfers.sum(transfer => if Holder.named(transfer.from) == holder { transfer.bytes } else { 0 })
}

pub spec fn Draft.spare_after(self, holder: Holder, transfers: [Transfer]) -> Int {
  @spare(holder) + received(holder, transfers) - given(holder, transfers)
}

// Whether each transfer is between two of the show's holders, and moves only what's spare after
// those before it.
pub spec fn Draft.allows(self, transfers: [Transfer]) -> Bool {
  every at, transfer in transfers {
    transfer.from != transfer.to
      and @allowance(Holder.named(transfer.from)) is not none
      and @allowance(Holder.named(transfer.to)) is not none
      and transfer.bytes <= @spare_after(Holder.named(transfer.from), transfers[..at])
  }
}

// Whether this is the `earlier` draft with just these bytes moved.
pub spec fn Draft.follows(self, earlier: Draft, transfers: [Transfer]) -> Bool {
  identical(@totals, earlier.totals)
    and @limit == earlier.limit
    and (every name: Text { @allowances.has(name) == earlier.allowances.has(name) })
    and every holder: Holder { @spare(holder) == earlier.spare_after(holder, transfers) }
}

pub fn Draft.make(edit self, transfers: [Transfer]) {
  claim succeeds == (old self).allows(transfers)
  claim if succeeds { @follows(old self, transfers) }
  claim if transfers.is_empty() { identical(self, old self) }

  for at, transfer in transfers {
    invariant (old self).allows(transfers[..at]) and @follows(old self, transfers[..at])
    invariant at > 0 or identical(self, old self)

    (from, to) = transfer.sides()
    @reassign(from, to, transfer.bytes)
  }
}

pub data Overrun { needed: Int, allowed: Int }
pub data MemberOverrun { member: Text, needed: Int, allowed: Int }
pub type Problem = over_limit(Overrun) | over_reserve(Overrun) | over_allowance(MemberOverrun)
pub Problem is Json { tag = :member("kind") }

pub spec fn Draft.fits(self) -> Bool {
  @totals.reachable <= @limit
    and @totals.used(:reserve) <= @reserve
    and every member, charge in @totals.charges {
      charge.used() <= (@allowances.get(member) else 0)
    }
}

// Returns every reason why the build doesn't fit.
pub fn Draft.problems(self) -> List<Problem> {
  claim result.is_empty() == @fits()

  // An allowance is a promise: the limit alone never refuses a build.
  claim result.is_empty() or any problem in result { problem is not :over_limit(_) }

  // A member is blamed exactly when what counts against them is over their allowance.
  claim every problem in result {
    if problem is :over_allowance(over) {
      over.needed == @totals.charge(over.member).used()
        and over.allowed == (@allowances.get(over.member) else 0)
        and over.needed > over.allowed
    }
  }

  claim every member, charge in @totals.charges {
    charge.used() <= (@allowances.get(member) else 0)
      or any problem in result { problem is :over_allowance(over) and over.member == member }
  }

  // So are the limit and the reserve, and the limit comes first.
  claim every problem in result {
    match problem {
      :over_limit(over) =>
        over.needed == @totals.reachable and over.allowed == @limit and over.needed > over.allowed
      :over_reserve(over) => over.needed == @totals.used(:reserve)
        and over.allowed == @reserve
        and over.needed > over.allowed
      :over_allowance(_) => true
    }
  }

  claim @totals.reachable <= @limit or result.first() is some(:over_limit(_))
  claim @totals.used(:reserve) <= @reserve or any problem in result { problem is :over_reserve(_) }

  var problems = List<Problem>()
  if @totals.reachable > @limit {
    problems.push(:over_limit(Overrun { needed: @totals.reachable, allowed: @limit }))
  }

  if @totals.used(:reserve) > @reserve {
    problems.push(:over_reserve(Overrun { needed: @totals.used(:reserve), allowed: @reserve }))
  }

  for member, charge in @totals.charges {
    allowed = @allowances.get(member) else 0
    if charge.used() > allowed {
      problems.push(:over_allowance(MemberOverrun { member, needed: charge.used(), allowed }))
    }
  }

  prove if @totals.used(:reserve) <= @reserve and every member, charge in @totals.charges {
    charge.used() <= (@allowances.get(member) else 0)
  } {
    @totals.reachable <= @limit
  } by {
    spare_adds_up(self)
  }

  problems
}

// Whether nothing counts or is held against someone who has no allowance.
pub spec fn Draft.needs_only_members(self) -> Bool {
  every name: Text { @allowances.has(name) or @totals.charge(name).used() == 0 }
}

// What the members and the reserve leave unused is all that's unused.
pub proof fn spare_adds_up(draft: Draft) {
  require draft.needs_only_members()
  claim draft.allowances.keys().sum(name => draft.spare(:member(name))) + draft.spare(:reserve)
    == draft.limit - draft.totals.reachable

  totals.charges_add_up(
    draft.totals,
    draft.allowances.keys(),
    charge => charge.counted + charge.held,
  )
}

pub proof fn fits_unless_someone_is_short(draft: Draft) {
  claim draft.fits() == every holder: Holder { draft.spare(holder) >= 0 }

  if every holder: Holder { draft.spare(holder) >= 0 } {
    prove every name: Text { draft.spare(:member(name)) >= 0 }
    spare_adds_up(draft)
  }
}
