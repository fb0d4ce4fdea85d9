import json
import ./budget { Budget }
import ./ledger
import ./samples { linked, piece, scene }
import ./totals

// Each member has a name, an allowance, and a piece of their own of some size.
fn draft_of(reserve: Int, overhead: Int, members: [(Str, Int, Int)]) -> Draft {
  var budget = Budget(reserve + members.sum(member => member.1))
  for (name, allowance, _) in members {
    budget.add_member(name)
    budget.reassign(:reserve, :member(name), allowance)
  }

  pieces = members.map(((name, _, size)) => piece(name, size)) + [piece("main", overhead)]
  scenes = members.map(((name, _, _)) => scene(name, name, name))
  Draft(budget, totals.add_up(ledger.divide(linked(pieces, scenes, "main"))))
}

fn planned(draft: Draft) -> Text { json.encode(for_draft(draft) else return "none") }

test "there's a plan up to the limit, and not a byte over" {
  expect planned(draft_of(10, 10, [("ann", 10, 10)])) == "[]"
  expect planned(draft_of(10, 0, [("ann", 10, 20)])) == `[{"to":"ann","bytes":10}]`
  expect planned(draft_of(10, 0, [("ann", 10, 21)])) == "none"
}

test "the short are served in byte order, whenever they joined, and the reserve last" {
  draft = draft_of(0, 4, [("Åke", 0, 1), ("bo", 0, 2), ("Zed", 0, 3), ("ann", 10, 0)])
  expect planned(draft)
    == `[{"from":"ann","to":"Zed","bytes":3},{"from":"ann","to":"bo","bytes":2},{"from":"ann","to":"Åke","bytes":1},{"from":"ann","bytes":4}]`
}

test "the reserve gives first, then whoever has most spare, and each is emptied in turn" {
  draft = draft_of(1, 0, [("ann", 0, 8), ("bo", 0, 9), ("di", 5, 0), ("cy", 25, 20), ("ed", 8, 0)])
  expect planned(draft)
    == `[{"to":"ann","bytes":1},{"from":"ed","to":"ann","bytes":7},{"from":"ed","to":"bo","bytes":1},{"from":"cy","to":"bo","bytes":5},{"from":"di","to":"bo","bytes":3}]`
}
