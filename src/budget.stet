// Divides a size limit into an allowance for each member, and a reserve that pays for the overhead.
import json { Json }
import server/store
import ./build { ByteCount }
import ./holds { Holder }
import ./totals { Totals }

pub type SizeLimit = Int where 1 <= it <= 1 << 32

pub type Budget {
  pub readonly limit: SizeLimit,
  pub readonly reserve: ByteCount,
  pub readonly allowances: Map<Text, ByteCount> = Map(),
  pub readonly totals: Totals = Totals.new(),  // of the last accepted build
}
  // No byte is made or lost.
  claim @reserve + @allowances.values().sum() == @limit

  // The accepted build fits.
  claim @totals.reachable <= @limit and @totals.overhead <= @reserve
  claim every member, charge in @totals.charges {
    charge.counted <= (@allowances.get(member) else 0)
  }

  claim every method { @keeps_bytes_used_in(old self) }

pub Budget is store.Row

pub type BudgetError = not_a_member | already_a_member | is_charged | too_few_spare(Int)

pub fn Budget.new(limit: SizeLimit) -> Budget { Budget { limit, reserve: limit } }

pub fn Budget.allowance(self, holder: Holder) -> ByteCount? {
  match holder {
    :reserve => @reserve
    :member(name) => @allowances.get(name)
  }
}

// Excused bytes are in use too, so they're never spare.
pub fn Budget.used(self, holder: Holder) -> Size {
  match holder {
    :reserve => @totals.overhead
    :member(name) => @totals.charge(name).bytes
  }
}

pub fn Budget.spare(self, holder: Holder) -> ByteCount {
  claim result == match holder {
    :reserve => @reserve - @totals.overhead
    :member(name) => max((@allowances.get(name) else 0) - @totals.charge(name).bytes, 0)
  }

  max((@allowance(holder) else 0) - @used(holder), 0)
}

// Whether each member still has all the bytes of their earlier allowance that they were using.
pub fn Budget.keeps_bytes_used_in(self, earlier: Budget) -> Bool {
  every member, allowance in earlier.allowances {
    (@allowances.get(member) else 0) >= min(allowance, earlier.totals.charge(member).bytes)
  }
}

// A new member has no bytes until some are reassigned to them.
pub fn Budget.add_member(edit self, name: Str) {
  claim fails == (old @allowances).has(name)
  claim if succeeds { @allowances.get(name) == 0 }
  claim every other: Text {
    other == name or @allowances.get(other) == (old @allowances).get(other)
  }

  if @allowances.has(name) { fail BudgetError.already_a_member }
  @allowances[name] = 0
}

// Their allowance goes back to the reserve.
pub fn Budget.remove_member(edit self, name: Str) {
  claim succeeds == ((old @allowances).has(name) and not @totals.charges.has(name))
  claim if succeeds { not @allowances.has(name) } else { identical(self, old self) }
  claim every other: Text {
    other == name or @allowances.get(other) == (old @allowances).get(other)
  }

  if @totals.charges.has(name) { fail BudgetError.is_charged }
  @reserve += @allowances.swap_remove(name) else fail BudgetError.not_a_member
}

pub fn Budget.reassign(edit self, from: Holder, to: Holder, bytes: ByteCount) {
  require from != to
  claim succeeds
    == ((old self).allowance(from) is not none
      and (old self).allowance(to) is not none
      and bytes <= (old self).spare(from))
  claim if fails { identical(self, old self) }
  claim if succeeds {
    every holder: Holder {
      moved = if holder == from { -bytes } else if holder == to { bytes } else { 0 }
      (@allowance(holder) else 0) == ((old self).allowance(holder) else 0) + moved
    }
  }

  // No member loses a byte that they're using. Budget's own claim says that of the reserve.
  claim every member, allowance in @allowances {
    allowance >= min((old @allowances).get(member) else 0, @totals.charge(member).bytes)
  }

  from_allowance = @allowance(from) else fail BudgetError.not_a_member
  to_allowance = @allowance(to) else fail BudgetError.not_a_member
  if bytes > @spare(from) { fail BudgetError.too_few_spare(@spare(from)) }

  match from {
    :reserve => @reserve = from_allowance - bytes
    :member(name) => @allowances[name] = from_allowance - bytes
  }

  match to {
    :reserve => @reserve = to_allowance + bytes
    :member(name) => @allowances[name] = to_allowance + bytes
  }
}

pub data Overrun { needed: Int, allowed: Int }
pub data MemberOverrun { member: Text, needed: Int, allowed: Int }
pub type Problem = over_limit(Overrun) | over_reserve(Overrun) | over_allowance(MemberOverrun)
pub Problem is Json { tag = :member("kind") }

// Takes a new build's totals if they fit. Otherwise it returns every reason why they don't.
pub fn Budget.submit(edit self, take totals: Totals) -> List<Problem> {
  claim result.is_empty()
    == (old totals.reachable <= @limit
      and old totals.overhead <= @reserve
      and every member, charge in old totals.charges {
        charge.counted <= (@allowances.get(member) else 0)
      })

  claim identical(self, Budget {
    ..old self,
    totals: if result.is_empty() { old totals } else { old @totals },
  })

  // An allowance is a promise: the limit alone never refuses a build.
  claim result.is_empty() or any problem in result { problem is not :over_limit(_) }

  // A member is only blamed if more counts against them than in the last accepted build.
  claim every problem in result {
    if problem is :over_allowance(over) {
      (old totals).charge(over.member).counted > (old @totals).charge(over.member).counted
    }
  }

  // A member is blamed exactly when what counts against them is over their allowance.
  claim every problem in result {
    if problem is :over_allowance(over) {
      over.needed == (old totals).charge(over.member).counted
        and over.allowed == (@allowances.get(over.member) else 0)
        and over.needed > over.allowed
    }
  }

  claim every member, charge in old totals.charges {
    charge.counted <= (@allowances.get(member) else 0)
      or any problem in result { problem is :over_allowance(over) and over.member == member }
  }

  var problems = List<Problem>()
  if totals.reachable > @limit {
    problems.push(:over_limit(Overrun { needed: totals.reachable, allowed: @limit }))
  }

  if totals.overhead > @reserve {
    problems.push(:over_reserve(Overrun { needed: totals.overhead, allowed: @reserve }))
  }

  for member, charge in totals.charges {
    allowed = @allowances.get(member) else 0
    if charge.counted > allowed {
      problems.push(:over_allowance(MemberOverrun { member, needed: charge.counted, allowed }))
    }
  }

  if problems.is_empty() { @totals = totals }
  problems
}
