// The proof that a member isn't refused merely because someone else stopped sharing a routine.
// `Budget.submit` only blames a member for what counts against them, and this shows that nothing
// but their own changes can add to that.
import ./ledger { Line, are_excused_after }
import ./totals { Totals, add_up }

// Whether the member used each of their pieces in `earlier` too, and none of those has grown.
spec fn adds_nothing(member: Str, lines: [Line], earlier: [Line]) -> Bool {
  every line in lines {
    line.share_of(member) is none or any before in earlier {
      before.name == line.name and line.size <= before.size and before.share_of(member) is not none
    }
  }
}

// `lines` and `earlier` may differ in any other way. `build.link` refuses a repeated name.
pub proof fn others_never_count_against(member: Str, lines: [Line], earlier: [Line]) {
  require lines.all_distinct(line => line.name), earlier.all_distinct(line => line.name)
  require adds_nothing(member, lines, earlier)
  claim if ledger.excuse(lines, earlier) returns excused {
    if add_up(excused) returns now {
      if add_up(earlier) returns then { now.charge(member).counted <= then.charge(member).counted }
    }
  }

  later = ledger.excuse(lines, earlier)
  prove every at, line in later { is_covered(member, line, earlier) } by {
    one_line_is_covered(member, lines[at], line, earlier)
  }

  paired_sums(later, earlier, line => counted(member, line), before => counted(member, before))
}

// How many bytes the member has taken on since `earlier`, less those that they've given up. Who
// else uses a piece only matters if it's new to the member, or has grown.
pub spec fn own_change(member: Str, lines: [Line], earlier: [Line]) -> Int {
  lines.sum(line => taken_on(member, line, earlier))
    - earlier.sum(before => if still_uses(member, before, lines) {
      0
    } else {
      counted(member, before)
    })
}

// A piece that shrinks gives back no more than counted against the member. One that grows costs
// them their share of the growth, among those who use it now.
spec fn taken_on(member: Str, line: Line, earlier: [Line]) -> Int {
  share = line.share_of(member) else return 0
  before = earlier.first_where(each => each.name == line.name) else return share.bytes
  if before.share_of(member) is none { return share.bytes }
  size = min(line.size, before.size)
  max(before.own_growth(member, size), -counted(member, before)) - line.own_growth(member, size)
}

spec fn still_uses(member: Str, before: Line, lines: [Line]) -> Bool {
  any line in lines {
    line.name == before.name and line.share_of(member) is not none
  }
}

// Whoever leaves, a member keeps all the room that they had. `earlier` may have any excuses, so
// this covers the build where someone leaves and every later one.
pub proof fn only_own_changes_count(member: Str, lines: [Line], earlier: [Line]) {
  require lines.all_distinct(line => line.name), earlier.all_distinct(line => line.name)
  require are_excused_after(lines, earlier)
  claim lines.sum(line => counted(member, line))
    <= earlier.sum(before => counted(member, before)) + own_change(member, lines, earlier)

  paired_sums(
    lines,
    earlier,
    line => counted(member, line) - taken_on(member, line, earlier),
    before => if still_uses(member, before, lines) { counted(member, before) } else { 0 },
  )
}

pub proof fn own_change_ignores_excuses(
  member: Str,
  excused: [Line],
  lines: [Line],
  earlier: [Line],
) {
  require excused.size == lines.size, every at, line in excused { line.charges_as(lines[at]) }
  claim own_change(member, excused, earlier) == own_change(member, lines, earlier)

  prove every at, line in excused {
    taken_on(member, line, earlier) == taken_on(member, lines[at], earlier)
  }

  prove every before in earlier {
    still_uses(member, before, excused) == still_uses(member, before, lines)
  }
}

pub proof fn counted_adds_up(member: Text, sums: Totals, lines: [Line]) {
  require sums.are_of(lines)
  claim sums.charge(member).counted == lines.sum(line => counted(member, line))
}

spec fn counted(member: Str, line: Line) -> Int {
  share = line.share_of(member) else return 0
  share.bytes - share.excused
}

// Whether the line counts for nothing, or for no more than an earlier line of the same name.
spec fn is_covered(member: Str, line: Line, earlier: [Line]) -> Bool {
  counted(member, line) == 0 or any before in earlier {
    before.name == line.name and counted(member, line) <= counted(member, before)
  }
}

proof fn one_line_is_covered(member: Str, line: Line, excused: Line, earlier: [Line]) {
  require excused.charges_as(line)
  require line.share_of(member) is none or any before in earlier {
    before.name == line.name and line.size <= before.size and before.share_of(member) is not none
  }

  require every before in earlier {
    if before.name == line.name { excused.is_fair_after(before) }
  }

  claim is_covered(member, excused, earlier)
}

// If each line is worth nothing, or no more than an earlier line of the same name was, then the
// lines add up to no more than the earlier ones did. This pairs the last line with its earlier one,
// and goes on with the rest of each list.
proof fn paired_sums(lines: [Line], earlier: [Line], now: fn(Line) -> Int, then: fn(Line) -> Int) {
  require lines.all_distinct(line => line.name), every before in earlier { then(before) >= 0 }
  require every line in lines {
    now(line) <= 0
      or any before in earlier { before.name == line.name and now(line) <= then(before) }
  }

  decreases lines.size
  claim lines.sum(now) <= earlier.sum(then)

  if lines.last() is some(last) {
    rest = lines[..lines.size - 1]
    if earlier.find_where(before => before.name == last.name and now(last) <= then(before))
        is some(at) {
      // Names are distinct, so no other line needs the earlier one that's taken out.
      prove every line in rest { line.name != last.name }
      paired_sums(rest, earlier.without(at), now, then)
    } else {
      paired_sums(rest, earlier, now, then)
    }
  }
}
