// Decides whether a show takes a new build. The claims here put the proofs about lines, totals and
// budgets together, for the whole of an upload.
import ./budget { Budget }
import ./consistency { has_every_owner }
import ./draft { Draft, Problem, Transfer, fits_unless_someone_is_short }
import ./fairness { adds_nothing, own_change }
import ./holds { Holder }
import ./ledger { Divided, Line, are_excused_after, are_for }
import ./plan
import ./state { Accepted, Show }
import ./totals
import ./usage { needed_bytes }

pub type Verdict = accepted(Accepted) | refused(List<Problem>)

// Whether a show's totals, its lines and its build all say the same.
pub spec fn agrees(show: Show, saved: Accepted) -> Bool {
  are_for(saved.lines, saved.build) and show.budget.totals.are_of(saved.lines)
}

// Whether the member's own changes fit the room that they had left.
spec fn keeps_to_room(member: Text, show: Show, lines: [Line], earlier: [Line]) -> Bool {
  allowance = show.budget.allowances.get(member) else 0
  own_change(member, lines, earlier) <= allowance - show.budget.totals.charge(member).used()
}

// What uploading a build would come to: the lines that would be saved, and the budget with their
// totals, which may not fit.
pub data Preview { lines: List<Line>, draft: Draft }

// `last` is the show's last accepted build.
pub fn preview(show: Show, last: Accepted, new: Divided) -> Preview {
  claim result.draft.limit == show.budget.limit
    and result.draft.reserve == show.budget.reserve
    and identical(result.draft.allowances, show.budget.allowances)
  claim if ledger.excuse(new.lines, last.lines) returns next { identical(result.lines, next) }
  claim are_for(result.lines, new.build) and result.draft.totals.are_of(result.lines)
  claim result.draft.totals.reachable == needed_bytes(new.build, [])
  claim if agrees(show, last) and has_every_owner(show, new.build) {
    result.draft.needs_only_members()
  }

  lines = ledger.excuse(new.lines, last.lines)
  prove are_for(lines, new.build)
  proof totals.lines_are_needed(new.build, lines, lines.size)
  sums = totals.add_up(lines)
  prove every name: Text {
    if agrees(show, last)
        and has_every_owner(show, new.build)
        and not show.budget.allowances.has(name) {
      sums.charge(name).used() == 0
    }
  } by {
    prove every line in new.lines { not line.has_user(:member(name)) }
    fairness.others_never_count_against(:member(name), new.lines, lines, last.lines)
    fairness.used_adds_up(:member(name), sums, lines)
    fairness.used_adds_up(:member(name), show.budget.totals, last.lines)
  }

  Preview { lines, draft: Draft(show.budget, sums) }
}

// Makes the transfers, out of what would be spare in the new build, and accepts that build if it
// then fits. An upload has no transfers.
pub fn submit(edit show: Show, last: Accepted, new: Divided, transfers: [Transfer]) -> Verdict {
  // It's all or nothing. An accepted build only changes the budget and the build number, and ends
  // the pending build.
  claim if fails or result is :refused(_) { identical(show, old show) }
  claim if succeeds and result is :accepted(_) {
    identical(show, Show {
      ..old show,
      budget: show.budget,
      build_number: old show.build_number + 1,
      pending: (old show).pending.ended(),
    })
      and show.budget.limit == old show.budget.limit
      and every name: Text {
        show.budget.allowances.has(name) == (old show).budget.allowances.has(name)
      }
  }

  claim if succeeds and result is :accepted(next) {
    next.build == new.build
      and agrees(show, next)
      and needed_bytes(new.build, []) <= show.budget.limit
      and if agrees(old show, last) { are_excused_after(next.lines, last.lines) }
  }

  // It works exactly when the transfers can be made and leave nobody short, and it gives the
  // forecast's figures with just those bytes moved.
  claim if preview(old show, last, new) returns forecast {
    succeeds == forecast.draft.allows(transfers)
      and if succeeds {
        (result is :accepted(_))
          == every holder: Holder { forecast.draft.spare_after(holder, transfers) >= 0 }
      }
  }

  claim if succeeds and result is :accepted(_) and preview(old show, last, new) returns forecast {
    Draft(show.budget, show.budget.totals).follows(forecast.draft, transfers)
  }

  // So the forecast's plan works.
  claim if agrees(old show, last)
      and has_every_owner(old show, new.build)
      and preview(old show, last, new) returns forecast {
    if plan.for_draft(forecast.draft) returns some(planned) and planned == transfers {
      succeeds and result is :accepted(_)
    }
  }

  // The other claims are about an upload. It moves no bytes, and its forecast is exact.
  claim if transfers.is_empty() {
    succeeds and identical(show.budget.allowances, old show.budget.allowances)
  }

  claim if succeeds and transfers.is_empty() and preview(old show, last, new) returns forecast {
    match result {
      :refused(problems) => problems == forecast.draft.problems() and not problems.is_empty()
      :accepted(_) => forecast.draft.problems().is_empty()
        and identical(Draft(show.budget, show.budget.totals), forecast.draft)
    }
  }

  // A member is only blamed if more counts against them than in the last accepted build.
  claim if succeeds and transfers.is_empty() and result is :refused(problems) {
    every problem in problems {
      if problem is :over_allowance(over) {
        over.needed > (old show).budget.totals.charge(over.member).used()
      }
    }
  }

  // A member who keeps to their room is never blamed, whatever the others do.
  claim if succeeds
      and transfers.is_empty()
      and agrees(old show, last)
      and result is :refused(problems) {
    every problem in problems {
      if problem is :over_allowance(over) {
        not keeps_to_room(over.member, old show, ledger.excuse(new.lines, last.lines), last.lines)
      }
    }
  }

  // If they all do, only the reserve can refuse the build.
  claim if transfers.is_empty()
      and agrees(old show, last)
      and ledger.excuse(new.lines, last.lines) returns next {
    if next.sum(line => line.takes_from(:reserve)) <= show.budget.reserve
        and every member: Text { keeps_to_room(member, old show, next, last.lines) } {
      succeeds and result is :accepted(_)
    }
  }

  // A build that only stops using pieces, or shrinks them, is always accepted.
  claim if transfers.is_empty()
      and agrees(old show, last)
      and every holder: Holder { adds_nothing(holder, new.lines, last.lines) } {
    succeeds and result is :accepted(_)
  }

  Preview { lines, draft: forecast } = take preview(show, last, new)
  spec sums = forecast.totals
  proof fairness.used_adds_up(:reserve, sums, lines)
  prove every member: Text {
    if agrees(show, last) and keeps_to_room(member, show, lines, last.lines) {
      sums.charge(member).used() <= (show.budget.allowances.get(member) else 0)
    }
  } by {
    fairness.only_own_changes_count(member, lines, last.lines)
    fairness.used_adds_up(:member(member), sums, lines)
    fairness.used_adds_up(:member(member), show.budget.totals, last.lines)
  }

  prove every holder: Holder {
    if agrees(show, last) and adds_nothing(holder, new.lines, last.lines) {
      sums.used(holder) <= show.budget.totals.used(holder)
    }
  } by {
    fairness.others_never_count_against(holder, new.lines, lines, last.lines)
  }

  prove if agrees(show, last)
      and every holder: Holder { adds_nothing(holder, new.lines, last.lines) } {
    sums.used(:reserve) <= show.budget.reserve and every member, charge in sums.charges {
      charge.used() <= (show.budget.allowances.get(member) else 0)
    }
  } by {
    prove every member, charge in sums.charges {
      sums.used(:member(member)) <= show.budget.totals.used(:member(member))
    }
  }

  var draft = forecast
  draft.make(transfers)
  proof fits_unless_someone_is_short(draft)
  problems = draft.problems()
  if not problems.is_empty() { return :refused(problems) }
  show.budget = Budget.of(draft)
  show.build_number += 1
  show.pending = show.pending.ended()
  :accepted(Accepted { build: new.build, lines })
}
