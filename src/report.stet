// A show's budget as its members see it.
import json { Json }
import server/http { SignedIn }
import ./access
import ./consistency { charges_only_members, is_consistent, saved_build }
import ./draft { Draft, spare_adds_up }
import ./state { Show, State }
import ./totals
import ./usage { needed_bytes }

pub data Report is Json {
  id: Text,
  name: Text,
  limit: Int,
  build: Int,
  pending: Int?,
  reachable: Int,
  reserve: Reserve,
  members: List<Member>,
}

pub data Reserve { allowance: Int, overhead: Int, held: Int, spare: Int }

pub data Member {
  name: Text,
  is_organizer: Bool,
  allowance: Int,
  charged: Int,
  excused: Int,
  held: Int,
  spare: Int,
}

// The reply to a member who asks for a show's report. Its numbers add up exactly to the bytes that
// the saved build reaches.
pub fn for_caller(state: State, caller: SignedIn<Text>, id: Str) -> Report {
  claim if succeeds and is_consistent(state, id) {
    result.reachable == needed_bytes(saved_build(state, id).build, [])
      and result.members.sum(member => member.charged) + result.reserve.overhead == result.reachable
  }

  // A member's numbers are the sums of their shares and holds in the piece list.
  claim if succeeds and is_consistent(state, id) {
    lines = saved_build(state, id).lines
    every member in result.members {
      member.charged == lines.sum(line => line.share_of(member.name)?.bytes else 0)
        and member.charged - member.excused
          == lines.sum(line => line.share_of(member.name)?.counted() else 0)
    }
  }

  claim if succeeds and is_consistent(state, id) {
    lines = saved_build(state, id).lines
    result.reserve.held == lines.sum(line => line.holds.against(:reserve))
      and every member in result.members {
        member.held == lines.sum(line => line.holds.against(:member(member.name)))
      }
  }

  show = access.viewer_for(state, caller, id).show
  prove if is_consistent(state, id) {
    show.budget.totals.reachable == needed_bytes(saved_build(state, id).build, [])
      and charges_only_members(show)
  } by {
    consistency.totals_are_the_builds(show, saved_build(state, id))
  }

  prove if is_consistent(state, id) {
    every name: Text {
      show.budget.totals.held(:member(name))
        == saved_build(state, id).lines.sum(line => line.holds.against(:member(name)))
    }
  }

  of(id, show)
}

pub fn of(id: Str, show: Show) -> Report {
  claim result.reachable == show.budget.totals.reachable
  claim result.members.size == show.budget.allowances.size
  claim result.members.sum(member => member.allowance) + result.reserve.allowance == result.limit
  claim if charges_only_members(show) {
    result.members.sum(member => member.charged) + result.reserve.overhead == result.reachable
  }

  // Spare bytes are real.
  claim result.members.sum(member => member.spare) + result.reserve.spare
    == result.limit - result.reachable

  claim every member in result.members {
    charge = show.budget.totals.charge(member.name)
    member.allowance == show.budget.allowances.get(member.name)
      and member.charged == charge.bytes
      and member.charged - member.excused == charge.counted
      and member.held == charge.held
      and member.spare == member.allowance - (member.charged - member.excused + member.held)
  }

  claim result.reserve.held == show.budget.totals.reserve_held
  claim result.reserve.spare
    == result.reserve.allowance - result.reserve.overhead - result.reserve.held

  draft = Draft(show.budget, show.budget.totals)
  Report {
    id,
    name: show.name,
    limit: draft.limit,
    build: show.build_number,
    pending: show.pending.number(),
    reachable: draft.totals.reachable,
    reserve: reserve_in(draft),
    members: members_in(draft, show),
  }
}

pub fn reserve_in(draft: Draft) -> Reserve {
  Reserve {
    allowance: draft.reserve,
    overhead: draft.totals.overhead,
    held: draft.totals.reserve_held,
    spare: draft.spare(:reserve),
  }
}

pub fn members_in(draft: Draft, show: Show) -> List<Member> {
  claim result.size == draft.allowances.size
  claim result.sum(member => member.allowance) + draft.reserve == draft.limit
  claim if every name: Text {
    draft.allowances.has(name) or draft.totals.charge(name).bytes == 0
  } {
    result.sum(member => member.charged) + draft.totals.overhead == draft.totals.reachable
  }

  claim if draft.needs_only_members() {
    result.sum(member => member.spare) + draft.spare(:reserve)
      == draft.limit - draft.totals.reachable
  }

  // These hold for a forecast too, in which someone may be short.
  claim every member in result {
    charge = draft.totals.charge(member.name)
    member.allowance == draft.allowances.get(member.name)
      and member.charged == charge.bytes
      and member.charged - member.excused == charge.counted
      and member.held == charge.held
      and member.spare == member.allowance - (member.charged - member.excused + member.held)
  }

  members = draft.allowances.map((name, allowance) => {
    charge = draft.totals.charge(name)
    Member {
      name,
      is_organizer: show.accounts.get(name) == show.organizer,
      allowance,
      charged: charge.bytes,
      excused: charge.bytes - charge.counted,
      held: charge.held,
      spare: draft.spare(:member(name)),
    }
  })

  prove if every name: Text {
    draft.allowances.has(name) or draft.totals.charge(name).bytes == 0
  } {
    members.sum(member => member.charged)
      == draft.totals.charges.values().sum(charge => charge.bytes)
  } by {
    prove members.sum(member => member.charged)
      == draft.allowances.keys().sum(name => draft.totals.charge(name).bytes)
    totals.charges_add_up(draft.totals, draft.allowances.keys(), charge => charge.bytes)
  }

  prove if draft.needs_only_members() {
    members.sum(member => member.spare) + draft.spare(:reserve)
      == draft.limit - draft.totals.reachable
  } by {
    prove members.sum(member => member.spare)
      == draft.allowances.keys().sum(name => draft.spare(:member(name)))
    spare_adds_up(draft)
  }

  members
}
