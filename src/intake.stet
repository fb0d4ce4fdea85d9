// Decides whether a show takes a new build. The claims here put the proofs about lines, totals and
// budgets together, for the whole of an upload.
import ./budget { Budget }
import ./draft { Draft, Problem, Transfer }
import ./fairness { adds_nothing, own_change }
import ./holds { Holder }
import ./ledger { Divided, Line, are_excused_after, are_for }
import ./state { Accepted, Show }
import ./totals
import ./usage { needed_bytes }

pub type Verdict = accepted(Accepted) | refused(List<Problem>)

// Whether a show's totals, its lines and its build all say the same.
pub spec fn agrees(show: Show, saved: Accepted) -> Bool {
  are_for(saved.lines, saved.build) and show.budget.totals.are_of(saved.lines)
}

// Whether the member's own changes fit the room that they had left.
spec fn keeps_to_room(member: Text, show: Show, lines: [Line], earlier: [Line]) -> Bool {
  allowance = show.budget.allowances.get(member) else 0
  own_change(member, lines, earlier) <= allowance - show.budget.totals.charge(member).used()
}

// What uploading `new` would come to. `last` is the show's last accepted build.
pub fn draft_for(show: Show, last: Accepted, new: Divided) -> Draft {
  Draft(show.budget, totals.add_up(ledger.excuse(new.lines, last.lines)))
}

pub fn submit(edit show: Show, last: Accepted, new: Divided) -> Verdict {
  // A refused build changes nothing here. An accepted one only changes the totals and the build
  // number, and ends the pending build.
  claim match result {
    :refused(_) => identical(show, old show)
    :accepted(_) => show.build_number == old show.build_number + 1
      and identical(show, Show {
        ..old show,
        budget: show.budget,
        build_number: show.build_number,
        has_pending: false,
      })
      and show.budget.limit == old show.budget.limit
      and identical(show.budget.allowances, old show.budget.allowances)
  }

  claim if result is :accepted(next) {
    next.build == new.build
      and agrees(show, next)
      and needed_bytes(new.build, []) <= show.budget.limit
  }

  claim if agrees(old show, last) and result is :accepted(next) {
    are_excused_after(next.lines, last.lines)
  }

  // A member who keeps to their room is never blamed, whatever the others do.
  claim if agrees(old show, last) and result is :refused(problems) {
    every problem in problems {
      if problem is :over_allowance(over) {
        not keeps_to_room(over.member, old show, ledger.excuse(new.lines, last.lines), last.lines)
      }
    }
  }

  // If they all do, only the reserve can refuse the build.
  claim if agrees(old show, last) and ledger.excuse(new.lines, last.lines) returns next {
    if next.sum(line => line.takes_from(:reserve)) <= show.budget.reserve
        and every member: Text { keeps_to_room(member, old show, next, last.lines) } {
      result is :accepted(_)
    }
  }

  // A build that only stops using pieces, or shrinks them, is always accepted.
  claim if agrees(old show, last)
      and every holder: Holder { adds_nothing(holder, new.lines, last.lines) } {
    result is :accepted(_)
  }

  lines = ledger.excuse(new.lines, last.lines)
  prove are_for(lines, new.build)
  proof totals.lines_are_needed(new.build, lines, lines.size)
  sums = totals.add_up(lines)
  proof fairness.used_adds_up(:reserve, sums, lines)
  prove every member: Text {
    if agrees(show, last) and keeps_to_room(member, show, lines, last.lines) {
      sums.charge(member).used() <= (show.budget.allowances.get(member) else 0)
    }
  } by {
    fairness.only_own_changes_count(member, lines, last.lines)
    fairness.used_adds_up(:member(member), sums, lines)
    fairness.used_adds_up(:member(member), show.budget.totals, last.lines)
  }

  prove every holder: Holder {
    if agrees(show, last) and adds_nothing(holder, new.lines, last.lines) {
      sums.used(holder) <= show.budget.totals.used(holder)
    }
  } by {
    fairness.others_never_count_against(holder, new.lines, lines, last.lines)
  }

  prove if agrees(show, last)
      and every holder: Holder { adds_nothing(holder, new.lines, last.lines) } {
    sums.used(:reserve) <= show.budget.reserve and every member, charge in sums.charges {
      charge.used() <= (show.budget.allowances.get(member) else 0)
    }
  } by {
    prove every member, charge in sums.charges {
      sums.used(:member(member)) <= show.budget.totals.used(:member(member))
    }
  }

  problems = show.budget.submit(sums)
  if not problems.is_empty() { return :refused(problems) }
  show.build_number += 1
  show.has_pending = false
  :accepted(Accepted { build: new.build, lines })
}

// Like `submit`, but it first makes the transfers, out of what would be spare in the new build.
pub fn settle(edit show: Show, last: Accepted, new: Divided, transfers: [Transfer]) -> Verdict {
  lines = ledger.excuse(new.lines, last.lines)
  var draft = Draft(show.budget, totals.add_up(lines))
  draft.make(transfers)
  problems = draft.problems()
  if not problems.is_empty() { return :refused(problems) }
  show.budget = Budget.of(draft)
  show.build_number += 1
  show.has_pending = false
  :accepted(Accepted { build: new.build, lines })
}
