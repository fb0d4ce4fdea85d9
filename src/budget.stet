// Divides a size limit into an allowance for each member, and a reserve that pays for the overhead.
import server/store
import ./build { ByteCount }
import ./draft { Draft, Problem, fits_unless_someone_is_short, spare_adds_up }
import ./holds { Holder }
import ./totals { Totals }

pub type SizeLimit = Int where 1 <= it <= 1 << 32

pub type Budget {
  pub readonly limit: SizeLimit,
  pub readonly reserve: ByteCount,
  pub readonly allowances: Map<Text, ByteCount> = Map(),
  pub readonly totals: Totals = Totals.new(),  // of the last accepted build
}
  // No byte is made or lost.
  claim @reserve + @allowances.values().sum() == @limit

  // The accepted build fits.
  claim @totals.reachable <= @limit and @totals.overhead + @totals.reserve_held <= @reserve
  claim every member, charge in @totals.charges {
    charge.counted + charge.held <= (@allowances.get(member) else 0)
  }

  claim every method { @keeps_bytes_used_in(old self) }
  claim every method except [change_limit, scale_to] { @limit == old @limit }

pub Budget is store.Row

pub type BudgetError =
  | not_a_member
  | already_a_member
  | is_charged
  | same_sides
  | too_few_spare(Int)

// This refuses a scaling, with every reason why the accepted build wouldn't fit.
pub data WouldNotFit { problems: List<Problem> }

pub fn Budget.new(limit: SizeLimit) -> Budget { Budget { limit, reserve: limit } }

// Accepting a build or scaling replaces a show's budget with a draft that fits.
pub fn Budget.of(draft: Draft) -> Budget {
  proved require draft.fits()

  Budget {
    limit: draft.limit,
    reserve: draft.reserve,
    allowances: draft.allowances,
    totals: draft.totals,
  }
}

pub spec fn Budget.allowance(self, holder: Holder) -> ByteCount? {
  match holder {
    :reserve => @reserve
    :member(name) => @allowances.get(name)
  }
}

pub spec fn Budget.spare(self, holder: Holder) -> Int {
  (@allowance(holder) else 0) - @totals.used(holder)
}

// Whether each member still has all the bytes that they were using. Of one who has been removed,
// those were only held, and the reserve has them.
pub fn Budget.keeps_bytes_used_in(self, earlier: Budget) -> Bool {
  every member, _ in earlier.allowances {
    charge = earlier.totals.charge(member)
    match @allowances.get(member) {
      some(allowance) => allowance >= charge.used()
      none =>
        charge.bytes == 0 and @totals.reserve_held >= earlier.totals.reserve_held + charge.held
    }
  }
}

// A new member has no bytes until some are reassigned to them.
pub fn Budget.add_member(edit self, name: Str) {
  claim fails == (old @allowances).has(name)
  claim if succeeds { @allowances.get(name) == 0 }
  claim every other: Text {
    other == name or @allowances.get(other) == (old @allowances).get(other)
  }

  if @allowances.has(name) { fail BudgetError.already_a_member }
  @allowances[name] = 0
}

// Their allowance goes back to the reserve, and their holds go with it.
pub fn Budget.remove_member(edit self, name: Str) {
  claim succeeds == ((old @allowances).has(name) and (old @totals).charge(name).bytes == 0)
  claim if succeeds { not @allowances.has(name) } else { identical(self, old self) }
  claim if succeeds { @totals.are_passed_on_from(old @totals, name) }
  claim every other: Text {
    other == name or @allowances.get(other) == (old @allowances).get(other)
  }

  if @totals.charge(name).bytes > 0 { fail BudgetError.is_charged }
  @reserve += @allowances.swap_remove(name) else fail BudgetError.not_a_member
  @totals.pass_holds_to_reserve(name)
}

pub fn Budget.reassign(edit self, from: Holder, to: Holder, bytes: ByteCount) {
  require from != to
  claim identical(@totals, old @totals)
  claim succeeds
    == ((old self).allowance(from) is not none
      and (old self).allowance(to) is not none
      and bytes <= (old self).spare(from))
  claim if fails { identical(self, old self) }
  claim if succeeds {
    every holder: Holder {
      moved = if holder == from { -bytes } else if holder == to { bytes } else { 0 }
      (@allowance(holder) else 0) == ((old self).allowance(holder) else 0) + moved
    }
  }

  // No member loses a byte that they're using. Budget's own claim says that of the reserve.
  claim every member, allowance in @allowances { allowance >= @totals.charge(member).used() }

  var draft = Draft(self, copy @totals)
  draft.reassign(from, to, bytes)
  @reserve = draft.reserve
  @allowances = draft.allowances
}

// The reserve gains or loses the difference.
pub fn Budget.change_limit(edit self, limit: SizeLimit) {
  claim succeeds == (old @limit - limit <= (old self).spare(:reserve))
  claim if fails { identical(self, old self) }
  claim if succeeds {
    @limit == limit and @reserve == old @reserve + limit - old @limit
  }

  claim identical(@allowances, old @allowances) and identical(@totals, old @totals)

  proof spare_adds_up(Draft(self, @totals))
  spare = @reserve - @totals.used(:reserve)
  if @limit - limit > spare { fail BudgetError.too_few_spare(spare) }
  @reserve += limit - @limit
  @limit = limit
}

// Scales every allowance, unless that would take a byte that's in use.
pub fn Budget.scale_to(edit self, limit: SizeLimit) {
  spec was = Draft(old self, old @totals)
  claim succeeds == every holder: Holder { was.scaled(holder, limit) >= was.totals.used(holder) }
  claim if fails { identical(self, old self) }
  claim if succeeds {
    @limit == limit
      and every holder: Holder { (@allowance(holder) else 0) == was.scaled(holder, limit) }
  }

  claim identical(@totals, old @totals)
  claim every name: Text { @allowances.has(name) == (old @allowances).has(name) }

  // A refusal names exactly those who would be short, with what they use and would be left.
  claim if fails WouldNotFit { problems } {
    every problem in problems {
      match problem {
        :over_limit(over) =>
          over.needed == was.totals.reachable and over.allowed == limit and over.needed > limit
        :over_reserve(over) => was.would_be_short(:reserve, limit, over.needed, over.allowed)
        :over_allowance(over) =>
          was.would_be_short(:member(over.member), limit, over.needed, over.allowed)
      }
    }
  }

  claim if fails WouldNotFit { problems } {
    (was.totals.reachable <= limit or problems.first() is some(:over_limit(_)))
      and (was.totals.used(:reserve) <= was.scaled(:reserve, limit)
        or any problem in problems { problem is :over_reserve(_) })
      and every member, charge in was.totals.charges {
        charge.used() <= was.scaled(:member(member), limit)
          or any problem in problems { problem is :over_allowance(over) and over.member == member }
      }
  }

  // The present limit changes nothing, and a higher one takes no byte from anyone.
  claim if limit == old @limit { succeeds and self == old self }
  claim if limit >= old @limit {
    succeeds and every holder: Holder { @spare(holder) >= (old self).spare(holder) }
  }

  var draft = Draft(self, copy @totals)
  proof fits_unless_someone_is_short(draft)
  draft.scale_to(limit)
  proof fits_unless_someone_is_short(draft)
  problems = draft.problems()
  if not problems.is_empty() { fail WouldNotFit { problems } }
  self = Budget.of(draft)
}
