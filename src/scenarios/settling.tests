// Making transfers and accepting the pending build, as one step.
import json
import tasks
import server/scenarios
import ../samples { anns_piece, manifest, piece, scene, used }
import ./helpers {
  each_member, give, held_on_first_piece, move_bytes, pending_of, settle, standing, start_show,
  start_with_a_swap, swap_plan, upload, with_server,
}

with scenarios

test "settling moves bytes that only the pending build leaves spare, or does nothing" {
  with_server(() => {
    (ann, show) = start_with_a_swap()
    unsettled = ann.get(show)
    expect move_bytes(ann, show, "ann", "bo", 200).text_at("error") == "too_few_spare"
    expect ann.get("{show}/pending").json_at("plan") == swap_plan
    expect settle(ann, show, 1, swap_plan.replace("200", "201")).text_at("error") == "too_few_spare"
    short = settle(ann, show, 1, swap_plan.replace("200", "199"))
    expect short.status() == 409 and short.text_at("error") == "over_budget"
    expect short.json_at("problems")
      == `[{"kind":"over_allowance","member":"bo","needed":700,"allowed":699}]`
    expect ann.get(show).body == unsettled.body
      and each_member(unsettled, "allowance") == [500, 500]

    settled = settle(ann, show, 1, swap_plan)
    expect settled.status() == 201 and settled.int_at("build") == 2
    expect each_member(settled, "allowance") == [300, 700]
    expect ann.get(show).body == settled.body and pending_of(ann, show) is none
    again = settle(ann, show, 1, swap_plan)
    expect again.status() == 404 and again.text_at("error") == "no_pending_build"
  })
}

test "a plan with several givers and takers settles the build" {
  with_server(() => {
    (ann, show) =
      start_show(1000, [("ann", 100), ("bo", 100), ("cy", 100), ("di", 300), ("ed", 350)])
    own = [
      ("a", 80, "ann"),
      ("b", 250, "bo"),
      ("c", 200, "cy"),
      ("d", 100, "di"),
      ("e", 150, "ed"),
      ("main", 80, "common"),
    ]
    expect upload(ann, show, used(own)).status() == 409
    plan = ann.get("{show}/pending").json_at("plan")
    expect plan
      == `[{"from":"di","to":"bo","bytes":150},{"from":"di","to":"cy","bytes":50},{"from":"ed","to":"cy","bytes":50},{"from":"ed","bytes":30}]`
    settled = settle(ann, show, 1, plan)
    expect each_member(settled, "spare") == [20, 0, 0, 0, 120]
      and settled.int_at("reserve.spare") == 0
  })
}

test "a forecast and a settlement have the excuses and holds of an upload" {
  with_server(() => {
    (ann, show) = start_show(1000, [("ann", 300), ("bo", 300), ("cy", 400)])
    pieces = [piece("n", 600), piece("art", 200)]
    (tunnel, song, logo) =
      (scene("tunnel", "ann", "n"), scene("song", "bo", "n"), scene("logo", "bo", "art"))
    expect upload(ann, show, manifest(pieces[..1], [tunnel, song])).status() == 201
    expect upload(ann, show, manifest(pieces, [tunnel, song, logo])).status() == 409
    no_logo = ann.get("{show}/pending?drop=logo")
    expect no_logo.json_at("problems") == "[]" and no_logo.json_at("plan") == "[]"
    no_song = ann.get("{show}/pending?drop=song")
    expect standing(no_song, 0) == [300, 600, 300, 0, 0]
    expect standing(no_song, 1) == [300, 200, 0, 300, -200]

    expect upload(ann, show, manifest(pieces, [tunnel, logo])).int_at("pending") == 2
    expect held_on_first_piece(ann, "{show}/pending") == `[{"member":"bo","bytes":300}]`
    expect held_on_first_piece(ann, show) == "[]"
    transfers = `[{"from":"cy","to":"bo","bytes":200}]`
    stale = settle(ann, show, 1, transfers)
    expect stale.status() == 409 and stale.text_at("error") == "stale_pending"
    expect standing(settle(ann, show, 2, transfers), 1) == [500, 200, 0, 300, 0]
    expect held_on_first_piece(ann, show) == `[{"member":"bo","bytes":300}]`
  })
}

test "a pending build that comes to fit waits to be settled, until another is accepted" {
  with_server(() => {
    (ann, show) = start_show(1000, [("ann", 100)])
    expect upload(ann, show, anns_piece(300)).status() == 409
    expect give(ann, show, "ann", 200).status() == 200
    fitting = ann.get("{show}/pending")
    expect fitting.json_at("problems") == "[]" and fitting.json_at("plan") == "[]"
    expect ann.get(show).int_at("build") == 0
    settled = ann.post("{show}/pending/accept", `{"pending":1}`)
    expect settled.status() == 201 and settled.int_at("build") == 1

    expect upload(ann, show, anns_piece(400)).int_at("pending") == 2
    second = ann.get("{show}/pending")
    expect upload(ann, show, manifest([piece("a", 1, "b")], [])).status() == 400
    expect ann.get("{show}/pending").body == second.body and second.int_at("reachable") == 400
    expect upload(ann, show, anns_piece(250)).status() == 201
    expect ann.get("{show}/pending").text_at("error") == "no_pending_build"
  })
}

// A list of the transfers in `round`, that many times over.
fn repeated(round: Str, times: Size) -> Text { "[{List.filled(times, round).join(",")}]" }

test "a settlement is checked in order, and each transfer after those before it" {
  with_server(() => {
    (ann, show) = start_with_a_swap()
    (same, stranger) = (`{"from":"bo","to":"bo","bytes":1}`, `{"to":"cy","bytes":1}`)
    (out, on) = (`{"from":"ann","bytes":4}`, `{"to":"bo","bytes":4}`)
    expect settle(ann, show, 2, `[{"to":"bo","bytes":0}]`).text_at("field") == "transfers[0].bytes"
    expect settle(ann, show, 2, repeated(out, 101)).text_at("field") == "transfers"
    expect ann.post("{show}/pending/accept", "\{}").text_at("field") == "pending"
    expect settle(ann, show, 2, "[{same}]").text_at("error") == "stale_pending"
    expect settle(ann, show, 1, "[{stranger},{same}]").text_at("error") == "not_a_member"
    expect settle(ann, show, 1, "[{same},{stranger}]").body
      == ann.post("{show}/transfers", same).body
    expect settle(ann, show, 1, "[{on},{out}]").text_at("error") == "too_few_spare"
    expect settle(ann, show, 1, `[{"from":"bo","bytes":1}]`).text_at("error") == "too_few_spare"
    expect each_member(settle(ann, show, 1, repeated("{out},{on}", 50)), "allowance") == [300, 700]

    expect settle(ann, show, 1, `[{"to":"bo","bytes":0}]`).status() == 400
    expect settle(ann, show, 2, "[{same}]").text_at("error") == "no_pending_build"
  })
}

test "whatever fails, a settlement is all or nothing, and a retry doesn't repeat it" {
  with_server(() => {
    (ann, show) = start_with_a_swap()
    keyed = ann.with_header("idempotency-key", "settle")
    reply = simulate(() => settle(keyed, show, 1, swap_plan))
    is_settled = ann.get(show).int_at("build") == 2
    if reply.end is :status(201) { expect is_settled }
    expect each_member(ann.get(show), "allowance")
      == if is_settled { [300, 700] } else { [500, 500] }
    expect ann.get("{show}/pieces").int_at("pieces.0.size") == if is_settled { 300 } else { 500 }
    expect ann.get("{show}/pending").status() == if is_settled { 404 } else { 200 }

    retried = settle(keyed, show, 1, swap_plan)
    expect retried.status() == 201 and retried.body == ann.get(show).body
    expect retried.int_at("build") == 2 and each_member(retried, "allowance") == [300, 700]
  })
}

test "of two settlements at once, only one moves bytes" {
  with_server(() => {
    (ann, show) = start_with_a_swap()
    statuses =
      simulate(only: [], () => tasks.map_index(2, _ => settle(ann, show, 1, swap_plan).status()))
    expect statuses.sorted() == [201, 404] and each_member(ann.get(show), "allowance") == [300, 700]
  })
}

test "a settlement that races an upload accepts only the build that it names" {
  with_server(() => {
    (ann, show) = start_show(1000, [("ann", 100)])
    expect upload(ann, show, anns_piece(301)).int_at("pending") == 1
    number = each(1, 2)
    replies = simulate(only: [], () => tasks.map_index(2, i => {
      if i == 0 {
        upload(ann, show, anns_piece(302))
      } else {
        settle(
          ann,
          show,
          number,
          "[{json.object().put("to", "ann").put("bytes", 200 + number).finish()}]",
        )
      }
    }))

    expect replies[0].int_at("pending") == 2
    if replies[1].status() == 201 {
      expect standing(ann.get(show), 0) == [300 + number, 300 + number, 0, 0, 0]
      expect pending_of(ann, show) == if number == 1 { some(2) } else { none }
    } else {
      expect replies[1].text_at("error") == "stale_pending"
      expect standing(ann.get(show), 0) == [100, 0, 0, 0, 100] and pending_of(ann, show) == 2
    }
  })
}

test "a removed member's scene is never settled or left pending" {
  with_server(() => {
    (ann, show) = start_show(1000, [("ann", 0), ("bo", 0)])
    bos = used([("tune", 100, "bo")])
    expect upload(ann, show, bos).status() == 409
    statuses = simulate(only: [], () => tasks.map_index(3, i => {
      reply = match i {
        0 => settle(ann, show, 1, `[{"to":"bo","bytes":100}]`)
        1 => ann.delete("{show}/members/bo")
        else => upload(ann, show, bos)
      }

      reply.status()
    }))

    expect statuses is [201, 409, 201] | [404 | 409, 200, 409]
    expect ann.get("{show}/pending").text_at("error") == "no_pending_build"
  })
}
