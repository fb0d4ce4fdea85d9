// The proof that a member isn't refused merely because someone else stopped sharing a routine.
// `intake.submit` only blames a member for the bytes that they use, and this shows that nothing but
// their own changes can add to those.
import ./holds { Holder }
import ./ledger { Line, are_excused_after }
import ./totals { Totals }

// Whether the holder used each of their pieces in `earlier` too, and none of those has grown.
pub spec fn adds_nothing(holder: Holder, lines: [Line], earlier: [Line]) -> Bool {
  every line in lines {
    not line.has_user(holder) or any before in earlier {
      before.name == line.name and line.size <= before.size and before.has_user(holder)
    }
  }
}

// `lines` and `earlier` may differ in any other way. `excused` are the lines with their excuses.
pub proof fn others_never_count_against(
  holder: Holder,
  lines: [Line],
  excused: [Line],
  earlier: [Line],
) {
  require excused.size == lines.size, every at, line in excused { line.charges_as(lines[at]) }
  require excused.all_distinct(line => line.name), are_excused_after(excused, earlier)
  require adds_nothing(holder, lines, earlier)
  claim excused.sum(line => line.takes_from(holder))
    <= earlier.sum(before => before.takes_from(holder))

  prove every at, line in excused { is_covered(holder, line, earlier) } by {
    one_line_is_covered(holder, lines[at], line, earlier)
  }

  paired_sums(
    excused,
    earlier,
    line => line.takes_from(holder),
    before => before.takes_from(holder),
  )
}

// How many bytes the member has taken on since `earlier`, less those that they've given up. Who
// else uses a piece only matters if it's new to the member, has grown, or is one that they've left.
pub spec fn own_change(member: Text, lines: [Line], earlier: [Line]) -> Int {
  lines.sum(line => taken_on(member, line, earlier))
    - earlier.sum(before => if still_uses(member, before, lines) {
      0
    } else {
      before.counted_against(:member(member))
    })
}

// A piece that shrinks gives back no more than counted against the member. One that grows costs
// them their share of the growth, among those who use it now. One that they leave costs what's
// newly held against them.
spec fn taken_on(member: Text, line: Line, earlier: [Line]) -> Int {
  bytes = line.share_of(member)?.bytes else 0
  before = earlier.first_where(each => each.name == line.name) else return bytes
  was = before.share_of(member) else return bytes
  if line.share_of(member) is none {
    return max(line.holds.against(:member(member)) - before.holds.against(:member(member)), 0)
  }

  size = min(line.size, before.size)
  max(before.own_growth(member, size), -was.counted()) - line.own_growth(member, size)
}

spec fn still_uses(member: Str, before: Line, lines: [Line]) -> Bool {
  any line in lines {
    line.name == before.name and line.share_of(member) is not none
  }
}

// Whoever leaves, a member keeps all the room that they had. `earlier` may have any excuses, so
// this covers the build where someone leaves and every later one.
pub proof fn only_own_changes_count(member: Text, lines: [Line], earlier: [Line]) {
  require lines.all_distinct(line => line.name), earlier.all_distinct(line => line.name)
  require are_excused_after(lines, earlier)
  claim lines.sum(line => line.takes_from(:member(member)))
    <= earlier.sum(before => before.takes_from(:member(member)))
      + own_change(member, lines, earlier)

  prove every line in lines {
    rest = line.takes_from(:member(member)) - taken_on(member, line, earlier)
    rest <= 0 or any before in earlier {
      before.name == line.name and rest <= kept(member, before, lines)
    }
  } by {
    if earlier.first_where(each => each.name == line.name) is some(before) {
      one_line_takes_no_more(member, line, before, earlier)
    } else {
      nothing_excused_is_nothing_held(line, :member(member))
    }
  }

  paired_sums(
    lines,
    earlier,
    line => line.takes_from(:member(member)) - taken_on(member, line, earlier),
    before => kept(member, before, lines),
  )
}

// What an earlier line took from the member, less what they've given up.
spec fn kept(member: Text, before: Line, lines: [Line]) -> Int {
  before.holds.against(:member(member))
    + if still_uses(member, before, lines) { before.counted_against(:member(member)) } else { 0 }
}

proof fn one_line_takes_no_more(member: Text, line: Line, before: Line, earlier: [Line]) {
  require earlier.first_where(each => each.name == line.name) == some(before)
  require line.is_excused_after(before), line.is_held_after(before)
  claim line.takes_from(:member(member)) - taken_on(member, line, earlier)
    <= before.holds.against(:member(member))
      + if line.share_of(member) is none { 0 } else { before.counted_against(:member(member)) }
}

proof fn nothing_excused_is_nothing_held(line: Line, holder: Holder) {
  require line.excuses_nothing()
  claim line.holds.against(holder) == 0
}

pub proof fn used_adds_up(holder: Holder, sums: Totals, lines: [Line]) {
  require sums.are_of(lines)
  claim sums.used(holder) == lines.sum(line => line.takes_from(holder))

  prove sums.used(holder) - sums.held(holder) == lines.sum(line => line.counted_against(holder))
}

// Whether the line takes nothing, or no more than an earlier line of the same name.
spec fn is_covered(holder: Holder, line: Line, earlier: [Line]) -> Bool {
  line.takes_from(holder) == 0 or any before in earlier {
    before.name == line.name and line.takes_from(holder) <= before.takes_from(holder)
  }
}

proof fn one_line_is_covered(holder: Holder, line: Line, excused: Line, earlier: [Line]) {
  require excused.charges_as(line)
  require not line.has_user(holder) or any before in earlier {
    before.name == line.name and line.size <= before.size and before.has_user(holder)
  }

  require excused.excuses_nothing() or any before in earlier { before.name == line.name }
  require every before in earlier {
    if before.name == line.name {
      excused.is_excused_after(before) and excused.is_held_after(before)
    }
  }

  claim is_covered(holder, excused, earlier)

  prove excused.has_user(holder) == line.has_user(holder)

  if excused.excuses_nothing() { nothing_excused_is_nothing_held(excused, holder) }
}

// If each line is worth nothing, or no more than an earlier line of the same name was, then the
// lines add up to no more than the earlier ones did. This pairs the last line with its earlier one,
// and goes on with the rest of each list.
proof fn paired_sums(lines: [Line], earlier: [Line], now: fn(Line) -> Int, then: fn(Line) -> Int) {
  require lines.all_distinct(line => line.name), every before in earlier { then(before) >= 0 }
  require every line in lines {
    now(line) <= 0
      or any before in earlier { before.name == line.name and now(line) <= then(before) }
  }

  decreases lines.size
  claim lines.sum(now) <= earlier.sum(then)

  if lines.last() is some(last) {
    rest = lines[..lines.size - 1]
    if earlier.find_where(before => before.name == last.name and now(last) <= then(before))
        is some(at) {
      // Names are distinct, so no other line needs the earlier one that's taken out.
      prove every line in rest { line.name != last.name }
      paired_sums(rest, earlier.without(at), now, then)
    } else {
      paired_sums(rest, earlier, now, then)
    }
  }
}
