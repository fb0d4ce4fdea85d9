// A show's budget as its members see it.
import json { Json }
import ./state { Show }

pub data Report is Json {
  id: Text,
  name: Text,
  limit: Int,
  build: Int,
  reachable: Int,
  reserve: Reserve,
  members: List<Member>,
}

pub data Reserve { allowance: Int, overhead: Int, spare: Int }

pub data Member {
  name: Text,
  is_organizer: Bool,
  allowance: Int,
  charged: Int,
  excused: Int,
  spare: Int,
}

pub fn of(id: Str, show: Show) -> Report {
  budget = show.budget
  members = budget.allowances.map((name, allowance) => {
    charge = budget.totals.charge(name)
    Member {
      name,
      is_organizer: show.accounts.get(name) == show.organizer,
      allowance,
      charged: charge.bytes,
      excused: charge.bytes - charge.counted,
      spare: budget.spare(:member(name)),
    }
  })

  Report {
    id,
    name: show.name,
    limit: budget.limit,
    build: show.build_number,
    reachable: budget.totals.reachable,
    reserve: Reserve {
      allowance: budget.reserve,
      overhead: budget.totals.overhead,
      spare: budget.spare(:reserve),
    },
    members,
  }
}
