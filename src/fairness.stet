// The proof that a member isn't refused merely because someone else stopped sharing a routine.
// `Budget.submit` only blames a member if more counts against them than before, and this shows that
// no change by anyone else can cause that.
import ./ledger { Line }
import ./totals { add_up }

// Whether the member used each of their pieces in `earlier` too, and none of those has grown.
spec fn adds_nothing(member: Str, lines: [Line], earlier: [Line]) -> Bool {
  every line in lines {
    line.share_of(member) is none or any before in earlier {
      before.name == line.name and line.size <= before.size and before.share_of(member) is not none
    }
  }
}

// `lines` and `earlier` may differ in any other way. `build.link` refuses a repeated name.
pub proof fn others_never_count_against(member: Str, lines: [Line], earlier: [Line]) {
  require lines.all_distinct(line => line.name), earlier.all_distinct(line => line.name)
  require adds_nothing(member, lines, earlier)
  claim if ledger.excuse(lines, earlier) returns excused {
    if add_up(excused) returns now {
      if add_up(earlier) returns then { now.charge(member).counted <= then.charge(member).counted }
    }
  }

  later = ledger.excuse(lines, earlier)
  prove every at, line in later { is_covered(member, line, earlier) } by {
    one_line_is_covered(member, lines[at], line, earlier)
  }

  covered_lines_count_less(member, later, earlier)
}

spec fn counted(member: Str, line: Line) -> Int { line.share_of(member)?.counted() else 0 }

// Whether the line counts for nothing, or for no more than an earlier line of the same name.
spec fn is_covered(member: Str, line: Line, earlier: [Line]) -> Bool {
  counted(member, line) == 0 or any before in earlier {
    before.name == line.name and counted(member, line) <= counted(member, before)
  }
}

proof fn one_line_is_covered(member: Str, line: Line, excused: Line, earlier: [Line]) {
  require excused.charges_as(line)
  require line.share_of(member) is none or any before in earlier {
    before.name == line.name and line.size <= before.size and before.share_of(member) is not none
  }

  require every before in earlier {
    if before.name == line.name { excused.is_fair_after(before) }
  }

  claim is_covered(member, excused, earlier)
}

// Pairs the last line with its earlier one, and goes on with the rest of each list.
proof fn covered_lines_count_less(member: Str, lines: [Line], earlier: [Line]) {
  require lines.all_distinct(line => line.name)
  require every line in lines { is_covered(member, line, earlier) }
  decreases lines.size
  claim lines.sum(line => counted(member, line)) <= earlier.sum(line => counted(member, line))

  if lines.last() is some(last) {
    rest = lines[..lines.size - 1]
    if earlier.find_where(
      before => before.name == last.name and counted(member, last) <= counted(member, before)
    ) is some(at) {
      // Names are distinct, so no other line needs the earlier one that's taken out.
      prove every line in rest { line.name != last.name }
      covered_lines_count_less(member, rest, earlier.without(at))
    } else {
      covered_lines_count_less(member, rest, earlier)
    }
  }
}
