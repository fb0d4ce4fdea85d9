// What's true of every saved show. The report reads its totals, the piece list its lines and the
// quotes its build, so those three have to agree. `State.rules` proves that of every change.
import server/private_rows
import ./build { Build }
import ./holds { Holder }
import ./intake { agrees }
import ./ledger { are_excused_after, are_for, are_passed_on_from }
import ./state { Accepted, Show, State }
import ./totals
import ./usage { needed_bytes }

pub spec fn saved_show(state: State, id: Text) -> Show? {
  (try state.shows.row(id)).read(private_rows.read_as(id))
}

// Before a show's first build, this is an empty one.
pub spec fn saved_build(state: State, id: Text) -> Accepted {
  state.builds.row(id)?.read(private_rows.read_as(id))
    else Accepted { build: Build.empty(), lines: [] }
}

pub spec fn saved_pending(state: State, id: Text) -> Build? {
  (try state.pending.row(id)).read(private_rows.read_as(id))
}

// A show's rows belong to it, its totals and lines are those of its build, and each scene is a
// member's, in the pending build too. A show that isn't there has neither build.
pub spec fn is_consistent(state: State, id: Text) -> Bool {
  show = saved_show(state, id)
    else return state.shows.row(id) is none
      and state.builds.row(id) is none
      and state.pending.row(id) is none
  last = saved_build(state, id)
  state.builds.row(id)?.owner == (if show.build_number > 0 { some(id) } else { none })
    and agrees(show, last)
    and has_every_owner(show, last.build)
    and state.pending.row(id)?.owner
      == (if show.pending.number() is none { none } else { some(id) })
    and if saved_pending(state, id) is some(pending) { has_every_owner(show, pending) }
}

pub spec fn has_every_owner(show: Show, build: Build) -> Bool {
  every scene in build.scenes { show.budget.allowances.has(scene.owner) }
}

pub spec fn all_are_consistent(state: State) -> Bool {
  every id: Text { is_consistent(state, id) }
}

pub proof fn new_state_is_consistent() { claim all_are_consistent(State {}) }

// A show's saved build is left alone, or has a removed member's holds passed to the reserve, or is
// replaced by the next one, whose excuses and holds follow from those that were saved.
pub spec fn excuses_carry_over(before: State, after: State) -> Bool {
  every id: Text {
    if saved_show(before, id) is some(was) and saved_show(after, id) is some(now) {
      if now.build_number == was.build_number {
        identical(after.builds.row(id), before.builds.row(id))
          or any name, _ in was.budget.allowances {
            not now.budget.allowances.has(name)
              and identical(saved_build(after, id).build, saved_build(before, id).build)
              and are_passed_on_from(
                saved_build(after, id).lines,
                saved_build(before, id).lines,
                name,
              )
          }
      } else {
        now.build_number == was.build_number + 1
          and are_excused_after(saved_build(after, id).lines, saved_build(before, id).lines)
      }
    }
  }
}

// `State.rules` asks this of every change.
pub spec fn stays_consistent(before: State, after: State) -> Bool {
  if all_are_consistent(before) {
    all_are_consistent(after) and excuses_carry_over(before, after)
  }
}

// So a report that lists the members leaves out no charge.
pub spec fn charges_only_members(show: Show) -> Bool {
  every name: Text {
    show.budget.allowances.has(name) or show.budget.totals.charge(name).bytes == 0
  }
}

pub proof fn totals_are_the_builds(show: Show, saved: Accepted) {
  require agrees(show, saved)
  require has_every_owner(show, saved.build)
  claim show.budget.totals.reachable == needed_bytes(saved.build, [])
  claim charges_only_members(show)

  totals.lines_are_needed(saved.build, saved.lines, saved.lines.size)
  prove every name: Text {
    show.budget.allowances.has(name) or show.budget.totals.charge(name).bytes == 0
  } by {
    if not show.budget.allowances.has(name) {
      prove every line in saved.lines { line.share_of(name) is none }
    }
  }
}

pub proof fn passing_holds_on_agrees(
  was: Show,
  before: Accepted,
  now: Show,
  after: Accepted,
  member: Str,
) {
  require agrees(was, before), identical(after.build, before.build)
  require was.budget.totals.charge(member).bytes == 0
  require now.budget.totals.are_passed_on_from(was.budget.totals, member)
  require are_passed_on_from(after.lines, before.lines, member)
  claim agrees(now, after)

  prove every at, line in after.lines { line.is_passed_on_from(before.lines[at], member) }
  prove are_for(after.lines, after.build)
  prove after.lines.sum(line => line.holds.against(:reserve))
    == before.lines.sum(line => line.holds.against(:reserve) + line.holds.against(:member(member)))
  prove every name: Text {
    after.lines.sum(line => line.holds.against(:member(name)))
      == if name == member {
        0
      } else {
        before.lines.sum(line => line.holds.against(:member(name)))
      }
  }

  prove was.budget.totals.held(:member(member))
    == before.lines.sum(line => line.holds.against(:member(member)))
  prove every holder: Holder {
    now.budget.totals.held(holder) == after.lines.sum(line => line.holds.against(holder))
  } by {
    prove was.budget.totals.held(holder) == before.lines.sum(line => line.holds.against(holder))
    cases holder
  }

  prove every name: Text {
    after.lines.sum(line => line.share_of(name)?.bytes else 0)
        == before.lines.sum(line => line.share_of(name)?.bytes else 0)
      and after.lines.sum(line => line.share_of(name)?.counted() else 0)
        == before.lines.sum(line => line.share_of(name)?.counted() else 0)
  }

  prove every name: Text {
    now.budget.totals.charge(name).bytes == was.budget.totals.charge(name).bytes
      and now.budget.totals.charge(name).counted == was.budget.totals.charge(name).counted
  }
}
