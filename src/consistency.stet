// What's true of every saved show. The report reads its totals, the piece list its lines and the
// quotes its build, so those three have to agree. `State.rules` proves that of every change.
import server/private_rows
import ./build { Build }
import ./intake { agrees }
import ./ledger { are_excused_after }
import ./state { Accepted, Show, State }
import ./totals
import ./usage { needed_bytes }

pub spec fn saved_show(state: State, id: Text) -> Show? {
  (try state.shows.row(id)).read(private_rows.read_as(id))
}

// Before a show's first build, this is an empty one.
pub spec fn saved_build(state: State, id: Text) -> Accepted {
  state.builds.row(id)?.read(private_rows.read_as(id))
    else Accepted { build: Build.empty(), lines: [] }
}

// A show's rows belong to it, its totals and lines are those of its build, and each scene is a
// member's. A show that isn't there has no build.
pub spec fn is_consistent(state: State, id: Text) -> Bool {
  show =
    saved_show(state, id) else return state.shows.row(id) is none and state.builds.row(id) is none
  last = saved_build(state, id)
  state.builds.row(id)?.owner == (if show.build_number > 0 { some(id) } else { none })
    and agrees(show, last)
    and every scene in last.build.scenes { show.budget.allowances.has(scene.owner) }
}

pub spec fn all_are_consistent(state: State) -> Bool {
  every id: Text { is_consistent(state, id) }
}

pub proof fn new_state_is_consistent() { claim all_are_consistent(State {}) }

// A show's saved build is either left alone, or replaced by the next one, whose excuses follow from
// those that were saved.
pub spec fn excuses_carry_over(before: State, after: State) -> Bool {
  every id: Text {
    if saved_show(before, id) is some(was) and saved_show(after, id) is some(now) {
      if now.build_number == was.build_number {
        identical(after.builds.row(id), before.builds.row(id))
      } else {
        now.build_number == was.build_number + 1
          and are_excused_after(saved_build(after, id).lines, saved_build(before, id).lines)
      }
    }
  }
}

// So a report that lists the members leaves out no charge.
pub spec fn charges_only_members(show: Show) -> Bool {
  every name: Text {
    show.budget.allowances.has(name) or show.budget.totals.charge(name).bytes == 0
  }
}

pub proof fn totals_are_the_builds(show: Show, saved: Accepted) {
  require agrees(show, saved)
  require every scene in saved.build.scenes { show.budget.allowances.has(scene.owner) }
  claim show.budget.totals.reachable == needed_bytes(saved.build, [])
  claim charges_only_members(show)

  totals.lines_are_needed(saved.build, saved.lines, saved.lines.size)
  prove every name: Text {
    show.budget.allowances.has(name) or show.budget.totals.charge(name).bytes == 0
  } by {
    if not show.budget.allowances.has(name) {
      prove every line in saved.lines { line.share_of(name) is none }
    }
  }
}
