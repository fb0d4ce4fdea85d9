// Excuses and holds, which keep a member from paying for someone else's leaving.
import tasks
import server/scenarios { TestClient, kill, start }
import ../samples { sample_build, used }
import ./helpers {
  ListedHold, add_member, held_on_first_piece, listed_lines, move_bytes, standing, start_show,
  start_with_a_leaver, upload, with_server,
}

with scenarios

test "a member isn't refused when another stops sharing, even after a crash" {
  with_server(() => {
    (ann, show) = start_show()
    expect upload(ann, show, sample_build(70, 20)).status() == 201
    alone = upload(ann, show, sample_build(70, 20, bo_shares: false))
    expect alone.json_at("members.0")
      == `{"name":"ann","is_organizer":true,"allowance":400,"charged":670,"excused":300,"held":0,"spare":30}`

    kill()
    start([])
    expect upload(ann, show, sample_build(100, 20, bo_shares: false)).int_at("build") == 3
    expect upload(ann, show, sample_build(101, 20, bo_shares: false)).text_at("problems.0.member")
      == "ann"
  })
}

test "a member keeps her room in the build where another leaves, and not a byte more" {
  with_server(() => {
    (ann, show) = start_show()
    expect upload(ann, show, sample_build(70, 20)).status() == 201
    expect upload(ann, show, sample_build(101, 20, bo_shares: false)).json_at("problems")
      == `[{"kind":"over_allowance","member":"ann","needed":401,"allowed":400}]`
    expect upload(ann, show, sample_build(100, 20, bo_shares: false)).int_at("members.0.excused")
      == 300
  })
}

test "changes on either side of a refused build count as one" {
  with_server(() => {
    (ann, show) = start_show(1000, [("ann", 300), ("bo", 600), ("cy", 100)])
    expect upload(ann, show, used([("n", 600, "bo")])).status() == 201
    expect upload(ann, show, used([("n", 600, "ann bo"), ("art", 101, "cy")])).json_at("problems")
      == `[{"kind":"over_allowance","member":"cy","needed":101,"allowed":100}]`

    // Ann only shared the piece in the refused build, so she's new to it as Bo leaves.
    expect upload(ann, show, used([("n", 600, "ann"), ("art", 100, "cy")])).json_at("problems")
      == `[{"kind":"over_allowance","member":"ann","needed":600,"allowed":300}]`
  })
}

test "a leaver can't spend the bytes that another member is excused" {
  with_server(() => {
    (ann, show) = start_show(1000, [("ann", 300), ("bo", 300), ("cy", 400)])
    expect upload(ann, show, used([("n", 600, "ann bo")])).status() == 201
    refused = upload(ann, show, used([("n", 600, "ann"), ("tune", 300, "bo")]))
    expect refused.status() == 409 and refused.text_at("error") == "over_budget"
    expect refused.json_at("problems")
      == `[{"kind":"over_allowance","member":"bo","needed":600,"allowed":300}]`
    expect upload(ann, show, used([("n", 600, "ann bo"), ("art", 400, "cy")])).status() == 201
  })
}

test "a leaver's hold can't be moved, outlasts a restart, and keeps others' spare bytes real" {
  with_server(() => {
    (ann, show) = start_show(1000, [("ann", 300), ("bo", 300), ("cy", 400)])
    expect upload(ann, show, used([("n", 600, "ann bo")])).status() == 201
    expect upload(ann, show, used([("n", 600, "ann")])).status() == 201
    for _ in 0..2 {
      expect standing(ann.get(show), 0) == [300, 600, 300, 0, 0]
      expect standing(ann.get(show), 1) == [300, 0, 0, 300, 0]
      expect held_on_first_piece(ann, show) == `[{"member":"bo","bytes":300}]`
      expect move_bytes(ann, show, "bo", "cy", 1).text_at("error") == "too_few_spare"
      kill()
      start([])
    }

    expect upload(ann, show, used([("n", 600, "ann"), ("art", 400, "cy")])).status() == 201
  })
}

test "the reserve is held for a piece that the common code leaves" {
  with_server(() => {
    (ann, show) = start_show(1000, [("ann", 0), ("bo", 900)])
    expect upload(ann, show, used([("p", 100, "common ann")])).status() == 201
    expect upload(ann, show, used([("p", 100, "ann")])).json_at("reserve")
      == `{"allowance":100,"overhead":0,"held":100,"spare":0}`
    expect held_on_first_piece(ann, show) == `[{"bytes":100}]`
    expect upload(ann, show, used([("p", 100, "ann"), ("q", 100, "common")])).json_at("problems")
      == `[{"kind":"over_reserve","needed":200,"allowed":100}]`
  })
}

test "growth costs the same, whether it comes as someone leaves or afterward" {
  with_server(() => {
    (ann, show) = start_show(2000, [("ann", 1000), ("bo", 1000)])
    expect upload(ann, show, used([("n", 100, "ann bo")])).status() == 201
    if each(false, true) {
      expect upload(ann, show, used([("n", 100, "ann")])).status() == 201
    }

    grown = upload(ann, show, used([("n", 1000, "ann")]))
    expect standing(grown, 0) == [1000, 1000, 50, 0, 50]
    expect standing(grown, 1) == [1000, 0, 0, 50, 950]
  })
}

test "a piece that grows as the common code leaves it has to fit its user's allowance" {
  with_server(() => {
    (ann, show) = start_show(4096, [("ann", 100), ("bo", 1500)])
    expect upload(ann, show, used([("n", 1, "common ann")])).status() == 201
    refused = upload(ann, show, used([("n", 3000, "ann")]))
    expect refused.status() == 409
    expect refused.json_at("problems")
      == `[{"kind":"over_allowance","member":"ann","needed":2999,"allowed":100}]`
    expect upload(ann, show, used([("n", 1, "common ann"), ("tune", 1200, "bo")])).status() == 201
  })
}

test "the organizer can move all of an excused member's spare bytes" {
  with_server(() => {
    (ann, show) = start_show(1300, [("ann", 1000), ("bo", 300)])
    expect upload(ann, show, used([("n", 600, "ann bo")])).status() == 201
    expect upload(ann, show, used([("n", 600, "ann")])).int_at("members.0.spare") == 700
    expect move_bytes(ann, show, "ann", "bo", 701).text_at("error") == "too_few_spare"
    expect standing(move_bytes(ann, show, "ann", "bo", 700), 1) == [1000, 0, 0, 300, 700]
    expect upload(ann, show, used([("n", 600, "ann")])).status() == 201
  })
}

test "a removed member's hold stays with the reserve until it's released" {
  with_server(() => {
    (ann, show) = start_with_a_leaver()
    expect ann.delete("{show}/members/bo").json_at("reserve")
      == `{"allowance":700,"overhead":0,"held":300,"spare":400}`
    expect held_on_first_piece(ann, show) == `[{"bytes":300}]`
    expect standing(add_member(ann, show, "bo"), 1) == [0, 0, 0, 0, 0]
    expect upload(ann, show, used([("n", 600, "ann")])).int_at("reserve.held") == 300
    expect upload(ann, show, used([("n", 600, "")])).json_at("reserve")
      == `{"allowance":700,"overhead":0,"held":0,"spare":700}`
  })
}

test "whatever fails, the report and the piece list agree on who holds a piece" {
  with_server(() => {
    (ann, show) = start_with_a_leaver()
    replies = simulate(() => tasks.map_index(2, i => {
      if i == 0 {
        ann.delete("{show}/members/bo")
      } else {
        upload(ann, show, used([("n", 200, "ann")]))
      }
    }))

    report = ann.get(show)
    (is_removed, has_shrunk) = (report.int_at("members.size") == 1, report.int_at("build") == 3)
    if replies[0].end is :status(200) { expect is_removed }
    if replies[1].end is :status(201) { expect has_shrunk }

    bytes = if has_shrunk { 200 } else { 300 }
    expect report.int_at(if is_removed { "reserve.held" } else { "members.1.held" }) == bytes
    expect listed_lines(ann, show)[0].held
      == [ListedHold { member: if is_removed { none } else { "bo" }, bytes }]
  })
}

// Ann, Bo and Cy have 400 each and shared a piece of 600, which Bo and Cy have left.
fn start_with_two_leavers() -> (TestClient, Text) {
  (ann, show) = start_show(1200, [("ann", 400), ("bo", 400), ("cy", 400)])
  expect upload(ann, show, used([("n", 600, "ann bo cy")])).status() == 201
  expect upload(ann, show, used([("n", 600, "ann")])).status() == 201
  expect held_on_first_piece(ann, show)
    == `[{"member":"bo","bytes":200},{"member":"cy","bytes":200}]`
  (ann, show)
}

test "holds shrink with their piece, and a tie goes by name" {
  with_server(() => {
    (ann, show) = start_with_two_leavers()
    expect upload(ann, show, used([("n", 301, "ann")])).int_at("members.0.excused") == 301
    expect held_on_first_piece(ann, show)
      == `[{"member":"bo","bytes":150},{"member":"cy","bytes":151}]`
  })
}

test "a holder who comes back is released first" {
  with_server(() => {
    (ann, show) = start_with_two_leavers()
    back = upload(ann, show, used([("n", 600, "ann bo")]))
    expect standing(back, 0) == [400, 300, 100, 0, 200]
    expect standing(back, 1) == [400, 300, 0, 0, 100]
    expect standing(back, 2) == [400, 0, 0, 100, 300]
    expect held_on_first_piece(ann, show) == `[{"member":"cy","bytes":100}]`
  })
}

test "a removed member's hold joins the reserve's, and leaves the others alone" {
  with_server(() => {
    (ann, show) = start_with_two_leavers()
    expect ann.delete("{show}/members/bo").int_at("build") == 2
    expect held_on_first_piece(ann, show) == `[{"member":"cy","bytes":200},{"bytes":200}]`
    expect ann.delete("{show}/members/cy").status() == 200
    expect held_on_first_piece(ann, show) == `[{"bytes":400}]`
  })
}
