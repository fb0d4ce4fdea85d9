// The proof that those who leave a piece give up enough to hold all of its excuses. Without it, a
// build might have an excused byte that can't be held against anyone.
import ./ledger { Line, Share, goes_before }

pub proof fn leavers_cover_the_excuses(line: Line, earlier: Line) {
  require line.name == earlier.name, line.is_in_turn(), earlier.is_in_turn()
  claim line.shares.sum(share => line.excuse_due(share, earlier))
    <= earlier.holds.total() + line.given_up_since(earlier)

  size = min(line.size, earlier.size)
  prices_add_up(line, size)
  if line.is_common or earlier.is_common {
    prove every share in line.shares {
      line.excuse_due(share, earlier) <= price(line, share.member, size)
    }
  } else if line.shares.any(share => pays_less(line, earlier, share.member, size)) {
    prove every share in line.shares {
      if pays_less(line, earlier, share.member, size) {
        every other in line.shares { not pays_more(line, earlier, other.member, size) }
      }
    } by {
      prove every other in line.shares { not pays_more(line, earlier, other.member, size) } by {
        prices_move_together(line, earlier, share.member, other.member, size)
      }
    }

    old_excuses_cover(line, earlier, size)
  } else {
    leavers_prices_cover(line, earlier, size)
  }
}

// What the member would pay for the piece at this size.
spec fn price(line: Line, member: Text, size: Int) -> Int {
  rank = line.shares.find_where(share => share.member == member) else return 0
  if line.is_common { 0 } else { dealt(size, line.shares.size, rank) }
}

spec fn dealt(size: Int, users: Int, rank: Int) -> Int {
  if users <= 0 { 0 } else { (size + users - 1 - rank) / users }
}

spec fn old_excuse(earlier: Line, member: Text) -> Int { earlier.share_of(member)?.excused else 0 }

spec fn is_among(shares: [Share], member: Text) -> Bool {
  shares.any(share => share.member == member)
}

spec fn pays_less(line: Line, earlier: Line, member: Text, size: Int) -> Bool {
  is_among(line.shares, member)
    and is_among(earlier.shares, member)
    and price(line, member, size) < price(earlier, member, size)
}

spec fn pays_more(line: Line, earlier: Line, member: Text, size: Int) -> Bool {
  is_among(line.shares, member)
    and is_among(earlier.shares, member)
    and price(line, member, size) > price(earlier, member, size)
}

// Of two who stay, one can't pay less while the other pays more, not even by an odd byte. They'd
// have to swap turns.
proof fn prices_move_together(line: Line, earlier: Line, first: Text, second: Text, size: Int) {
  require line.name == earlier.name, line.is_in_turn(), earlier.is_in_turn(), size >= 0
  require not line.is_common, not earlier.is_common
  claim not (pays_less(line, earlier, first, size) and pays_more(line, earlier, second, size))

  if earlier.shares.find_where(share => share.member == first) is some(first_was)
      and earlier.shares.find_where(share => share.member == second) is some(second_was)
      and line.shares.find_where(share => share.member == first) is some(first_now)
      and line.shares.find_where(share => share.member == second) is some(second_now) {
    prove (first_was < second_was) == (first_now < second_now)
    odd_bytes_go_first(size, earlier.shares.size, first_was)
    odd_bytes_go_first(size, earlier.shares.size, second_was)
    odd_bytes_go_first(size, line.shares.size, first_now)
    odd_bytes_go_first(size, line.shares.size, second_now)
  }
}

proof fn odd_bytes_go_first(size: Int, users: Int, rank: Int) {
  require size >= 0, 0 <= rank < users
  claim dealt(size, users, rank) == size / users + if rank < size % users { 1 } else { 0 }
}

// If nobody who stays pays more, no excuse grows.
proof fn old_excuses_cover(line: Line, earlier: Line, size: Int) {
  require size == min(line.size, earlier.size)
  require every share in line.shares { not pays_more(line, earlier, share.member, size) }
  claim line.shares.sum(share => line.excuse_due(share, earlier)) <= earlier.holds.total()

  prove every share in line.shares {
    line.excuse_due(share, earlier)
      <= if is_among(earlier.shares, share.member) { old_excuse(earlier, share.member) } else { 0 }
  }

  stayers_add_up(line.shares, earlier.shares, member => old_excuse(earlier, member))
  prove every before in earlier.shares { old_excuse(earlier, before.member) == before.excused }
}

// If nobody who stays pays less, the excuses grow by no more than the leavers' prices.
proof fn leavers_prices_cover(line: Line, earlier: Line, size: Int) {
  require size == min(line.size, earlier.size), not line.is_common, not earlier.is_common
  require every share in line.shares { not pays_less(line, earlier, share.member, size) }
  claim line.shares.sum(share => line.excuse_due(share, earlier))
    <= earlier.holds.total() + line.given_up_since(earlier)

  prove every share in line.shares {
    line.excuse_due(share, earlier)
      <= price(line, share.member, size)
        - if is_among(earlier.shares, share.member) {
          own_part(earlier, share.member, size)
        } else {
          0
        }
  }

  spec kept_now = line.shares.sum(share => if is_among(earlier.shares, share.member) {
    own_part(earlier, share.member, size)
  } else {
    0
  })

  spec kept_before = earlier.shares.sum(before => if is_among(line.shares, before.member) {
    own_part(earlier, before.member, size)
  } else {
    0
  })

  prove kept_now == kept_before by {
    stayers_add_up(line.shares, earlier.shares, member => own_part(earlier, member, size))
  }

  prove line.shares.sum(share => line.excuse_due(share, earlier))
    <= line.shares.sum(share => price(line, share.member, size)) - kept_now
  prove every before in earlier.shares {
    old_excuse(earlier, before.member) == before.excused
      and price(earlier, before.member, size) <= before.bytes
  }

  prove earlier.shares.sum(before => price(earlier, before.member, size)) - kept_before
    <= earlier.shares.sum(before => before.excused) + line.given_up_since(earlier)
  prices_add_up(line, size)
  prices_add_up(earlier, size)
  if earlier.shares.is_empty() {
    prove every share in line.shares { line.excuse_due(share, earlier) == 0 }
  }
}

// What the member would pay at this size, less what they were excused.
spec fn own_part(earlier: Line, member: Text, size: Int) -> Int {
  price(earlier, member, size) - old_excuse(earlier, member)
}

proof fn prices_add_up(line: Line, size: Int) {
  require size >= 0
  claim line.shares.sum(share => price(line, share.member, size))
    == if line.is_common or line.shares.is_empty() { 0 } else { size }

  if not line.is_common and not line.shares.is_empty() {
    first_prices_add_up(line, size, line.shares.size)
  }
}

proof fn first_prices_add_up(line: Line, size: Int, count: Int) {
  require size >= 0, not line.is_common, not line.shares.is_empty(), 0 <= count <= line.shares.size
  decreases count
  claim line.shares[..count].sum(share => price(line, share.member, size))
    == count * (size / line.shares.size) + min(count, size % line.shares.size)

  if count > 0 {
    first_prices_add_up(line, size, count - 1)
    odd_bytes_go_first(size, line.shares.size, count - 1)
  }
}

// A sum over those who are in both lists is the same, whichever list it goes through.
proof fn stayers_add_up(shares: [Share], others: [Share], amount: fn(Text) -> Int) {
  require shares.all_distinct(share => share.member), others.all_distinct(other => other.member)
  decreases shares.size
  claim shares.sum(share => if is_among(others, share.member) { amount(share.member) } else { 0 })
    == others.sum(other => if is_among(shares, other.member) { amount(other.member) } else { 0 })

  if shares.last() is some(last) {
    rest = shares[..shares.size - 1]
    stayers_add_up(rest, others, amount)
  }
}
