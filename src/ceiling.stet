// The proof that a member is excused nothing unless someone else stops sharing a routine. Without
// it, excuses could empty the rule that a build has to fit every allowance.
import ./ledger { Line, are_excused_after, goes_before }
import ./totals { add_up }

// Whether everyone who used the piece still does, the common code included.
spec fn nobody_left(line: Line, earlier: Line) -> Bool {
  (line.is_common or not earlier.is_common)
    and every before in earlier.shares { line.share_of(before.member) is not none }
}

// If nobody has left a piece, no excuse on it grows, not even by an odd byte. Its size may have
// changed, and others may have joined.
pub proof fn only_leaving_earns_an_excuse(lines: [Line], earlier: [Line]) {
  require are_excused_after(lines, earlier)
  require every line in lines { line.is_in_turn() }, every before in earlier { before.is_in_turn() }
  claim every line in lines {
    every before in earlier {
      if before.name == line.name and nobody_left(line, before) { excuses_no_more(line, before) }
    }
  } by {
    one_line_excuses_no_more(line, before)
  }
}

spec fn excuses_no_more(line: Line, earlier: Line) -> Bool {
  every share in line.shares {
    share.excused <= (earlier.share_of(share.member)?.excused else 0)
  }
}

proof fn one_line_excuses_no_more(line: Line, earlier: Line) {
  require line.name == earlier.name, line.is_in_turn(), earlier.is_in_turn()
  require line.is_excused_after(earlier), nobody_left(line, earlier)
  claim excuses_no_more(line, earlier)

  prove every rank, share in line.shares {
    share.excused <= (earlier.share_of(share.member)?.excused else 0)
  } by {
    if earlier.shares.find_where(before => before.member == share.member) is some(old_rank) {
      nobody_moves_up(line, earlier, old_rank)
      nobody_moves_up(line, earlier, earlier.shares.size - 1)

      // The second call shows that the piece has no fewer users than it had.
      prove rank >= old_rank and line.shares.size >= earlier.shares.size
      size = min(line.size, earlier.size)
      later_turn_pays_less(size, earlier.shares.size, old_rank, line.shares.size, rank)
    }
  }
}

// Those who went before a member are all still there, so the member's turn is no sooner.
proof fn nobody_moves_up(line: Line, earlier: Line, old_rank: Int) {
  require line.name == earlier.name, line.is_in_turn(), earlier.is_in_turn()
  require nobody_left(line, earlier), 0 <= old_rank < earlier.shares.size
  decreases old_rank
  claim every rank, share in line.shares {
    if share.member == earlier.shares[old_rank].member { rank >= old_rank }
  }

  if old_rank > 0 { nobody_moves_up(line, earlier, old_rank - 1) }
}

proof fn later_turn_pays_less(size: Int, old_users: Int, old_rank: Int, users: Int, rank: Int) {
  require size >= 0, 0 <= old_rank < old_users <= users, old_rank <= rank < users
  claim (if rank < size % users { size / users + 1 } else { size / users })
    <= (size + old_users - 1 - old_rank) / old_users
}
