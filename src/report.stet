// A show's budget as its members see it.
import json { Json }
import server/http { SignedIn }
import ./access
import ./budget { spare_adds_up }
import ./consistency { charges_only_members, is_consistent, saved_build }
import ./state { Show, State }
import ./totals
import ./usage { needed_bytes }

pub data Report is Json {
  id: Text,
  name: Text,
  limit: Int,
  build: Int,
  reachable: Int,
  reserve: Reserve,
  members: List<Member>,
}

pub data Reserve { allowance: Int, overhead: Int, held: Int, spare: Int }

pub data Member {
  name: Text,
  is_organizer: Bool,
  allowance: Int,
  charged: Int,
  excused: Int,
  held: Int,
  spare: Int,
}

// The reply to a member who asks for a show's report. Its numbers add up exactly to the bytes that
// the saved build reaches.
pub fn for_caller(state: State, caller: SignedIn<Text>, id: Str) -> Report {
  claim if succeeds and is_consistent(state, id) {
    result.reachable == needed_bytes(saved_build(state, id).build, [])
      and result.members.sum(member => member.charged) + result.reserve.overhead == result.reachable
  }

  // A member's numbers are the sums of their shares and holds in the piece list.
  claim if succeeds and is_consistent(state, id) {
    lines = saved_build(state, id).lines
    every member in result.members {
      member.charged == lines.sum(line => line.share_of(member.name)?.bytes else 0)
        and member.charged - member.excused
          == lines.sum(line => line.share_of(member.name)?.counted() else 0)
    }
  }

  claim if succeeds and is_consistent(state, id) {
    lines = saved_build(state, id).lines
    result.reserve.held == lines.sum(line => line.holds.against(:reserve))
      and every member in result.members {
        member.held == lines.sum(line => line.holds.against(:member(member.name)))
      }
  }

  show = access.viewer_for(state, caller, id).show
  prove if is_consistent(state, id) {
    show.budget.totals.reachable == needed_bytes(saved_build(state, id).build, [])
      and charges_only_members(show)
  } by {
    consistency.totals_are_the_builds(show, saved_build(state, id))
  }

  prove if is_consistent(state, id) {
    every name: Text {
      show.budget.totals.held(:member(name))
        == saved_build(state, id).lines.sum(line => line.holds.against(:member(name)))
    }
  }

  of(id, show)
}

pub fn of(id: Str, show: Show) -> Report {
  claim result.reachable == show.budget.totals.reachable
  claim result.members.size == show.budget.allowances.size
  claim result.members.sum(member => member.allowance) + result.reserve.allowance == result.limit
  claim if charges_only_members(show) {
    result.members.sum(member => member.charged) + result.reserve.overhead == result.reachable
  }

  // Spare bytes are real.
  claim result.members.sum(member => member.spare) + result.reserve.spare
    == result.limit - result.reachable

  claim every member in result.members {
    charge = show.budget.totals.charge(member.name)
    member.allowance == show.budget.allowances.get(member.name)
      and member.charged == charge.bytes
      and member.charged - member.excused == charge.counted
      and member.held == charge.held
      and member.spare == member.allowance - (member.charged - member.excused + member.held)
  }

  claim result.reserve.held == show.budget.totals.reserve_held
  claim result.reserve.spare
    == result.reserve.allowance - result.reserve.overhead - result.reserve.held

  budget = show.budget
  members = budget.allowances.map((name, allowance) => {
    charge = budget.totals.charge(name)
    Member {
      name,
      is_organizer: show.accounts.get(name) == show.organizer,
      allowance,
      charged: charge.bytes,
      excused: charge.bytes - charge.counted,
      held: charge.held,
      spare: budget.spare(:member(name)),
    }
  })

  prove if charges_only_members(show) {
    members.sum(member => member.charged)
      == budget.totals.charges.values().sum(charge => charge.bytes)
  } by {
    prove members.sum(member => member.charged)
      == budget.allowances.keys().sum(name => budget.totals.charge(name).bytes)
    totals.charges_add_up(budget.totals, budget.allowances.keys(), charge => charge.bytes)
  }

  prove members.sum(member => member.spare) + budget.spare(:reserve)
      == budget.limit - budget.totals.reachable by {
    prove members.sum(member => member.spare)
      == budget.allowances.keys().sum(name => budget.spare(:member(name)))
    spare_adds_up(budget)
  }

  Report {
    id,
    name: show.name,
    limit: budget.limit,
    build: show.build_number,
    reachable: budget.totals.reachable,
    reserve: Reserve {
      allowance: budget.reserve,
      overhead: budget.totals.overhead,
      held: budget.totals.reserve_held,
      spare: budget.spare(:reserve),
    },
    members,
  }
}
