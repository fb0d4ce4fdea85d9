// Keeping a refused build, and its forecast, piece list and quotes.
import tasks
import server/scenarios { Reply, TestClient, kill, start }
import ../samples { anns_piece, manifest, piece, sample_build, scene, used }
import ./helpers {
  add_machine, add_member, give, log_in, pending_of, pending_reads, standing, start_show, upload,
  with_server,
}

with scenarios

test "each refusal takes the next pending number, and an accepted build ends the pending one" {
  with_server(() => {
    (ann, show) = start_show(1000, [("ann", 100)])
    (machine, _) = add_machine(ann, show)
    expect upload(machine, show, anns_piece(300)).body
      == `{"error":"over_budget","message":"the build doesn't fit","pending":1,"problems":[{"kind":"over_allowance","member":"ann","needed":300,"allowed":100}]}`
    expect upload(ann, show, anns_piece(300)).int_at("pending") == 2
    expect upload(ann, show, manifest([piece("a", 1, "b")], [])).status() == 400
    expect upload(ann, show, used([("art", 300, "cy")])).text_at("error") == "not_a_member"
    expect pending_of(ann, show) == 2

    expect not upload(machine, show, anns_piece(100)).body.contains("pending")
    expect pending_of(ann, show) is none
    kill()
    start([])
    expect upload(ann, show, anns_piece(101)).int_at("pending") == 3
    expect ann.delete(show).status() == 204 and scenarios.stored_rows("pending").is_empty()
  })
}

test "a pending build ends with a removal only if the member owns one of its scenes" {
  with_server(() => {
    (ann, show) = start_show(1000, [("ann", 100), ("bo", 100), ("cy", 0), ("di", 0)])
    expect upload(ann, show, used([("tune", 100, "bo")])).status() == 201
    scenes = [scene("song", "bo", "tune"), scene("blank", "cy", "")]
    expect upload(ann, show, manifest([piece("tune", 101)], scenes)).int_at("pending") == 1
    expect ann.delete("{show}/members/bo").text_at("error") == "owns_scenes"
    expect ann.delete("{show}/members/di").int_at("pending") == 1
    expect ann.delete("{show}/members/cy").status() == 200 and pending_of(ann, show) is none
  })
}

test "an upload that races a transfer is either accepted or pending" {
  with_server(() => {
    (ann, show) = start_show(1000, [("ann", 100)])
    replies = simulate(only: [], () => tasks.map_index(2, i => {
      if i == 0 { upload(ann, show, anns_piece(300)) } else { give(ann, show, "ann", 200) }
    }))

    if replies[0].status() == 201 {
      expect ann.get(show).body == replies[0].body and pending_of(ann, show) is none
    } else {
      // It was pending before the transfer was made.
      expect replies[0].int_at("pending") == 1 and replies[1].int_at("pending") == 1
    }
  })
}

test "whatever fails, refusals at once take different numbers, which are kept" {
  with_server(() => {
    (ann, show) = start_show(1000, [("ann", 100)])
    replies = simulate(() => tasks.map_index(2, i => upload(ann, show, anns_piece(300 + i))))
    numbers =
      replies.filter(reply => reply.end is :status(409)).map(reply => reply.int_at("pending"))
    expect numbers is [] | [1] | [2] | [1, 2] | [2, 1]
    expect numbers.all(number => pending_of(ann, show) is some(last) and number <= last)
  })
}

// Ann and Bo have 400 each of 1,000, and their first build is refused. This returns the refusal
// too.
fn start_over_the_limit() -> (TestClient, Text, Reply) {
  (ann, show) = start_show()
  bo = log_in("bo")
  pieces = [piece("main", 100), piece("ray", 400, "n"), piece("synth", 350, "n"), piece("n", 300)]
  scenes = [scene("tunnel", "ann", "ray"), scene("song", "bo", "synth")]
  (bo, show, upload(ann, show, manifest(pieces, scenes, "main")))
}

test "any member sees a refused build's forecast, with or without scenes, even after a restart" {
  with_server(() => {
    (bo, show, refused) = start_over_the_limit()
    expect refused.int_at("pending") == 1 and refused.int_at("problems.size") == 3
    for _ in 0..2 {
      expect ["build", "reachable", "pending"].map(field => bo.get(show).int_at(field)) == [0, 0, 1]
      whole = bo.get("{show}/pending")
      expect ["pending", "limit", "reachable"].map(field => whole.int_at(field)) == [1, 1000, 1150]
      expect whole.json_at("problems") == refused.json_at("problems")
      expect standing(whole, 0) == [400, 550, 0, 0, -150]
      expect standing(whole, 1) == [400, 500, 0, 0, -100]
      expect whole.json_at("reserve") == `{"allowance":200,"overhead":100,"held":0,"spare":100}`
      expect not whole.body.contains("plan")

      less = bo.get("{show}/pending?drop=tunnel")
      expect less.json_at("plan")
        == `[{"to":"bo","bytes":100},{"from":"ann","to":"bo","bytes":150}]`
      expect less.int_at("reachable") == 750 and standing(less, 1) == [400, 650, 0, 0, -250]
      kill()
      start([])
    }
  })
}

test "repeated and unknown scenes are dropped as in a quote" {
  with_server(() => {
    (bo, show, _) = start_over_the_limit()
    expect bo.get("{show}/pending?drop=song&drop=song").body
      == bo.get("{show}/pending?drop=song").body
    expect bo.get("{show}/pending?drop=song&drop=tunnel").int_at("reachable") == 100
    unknown = bo.get("{show}/pending?drop=song&drop=credits")
    expect unknown.status() == 404 and unknown.body == bo.get("{show}/saving?scene=credits").body
  })
}

test "members see the pending build's pieces and quotes, apart from the accepted build's" {
  with_server(() => {
    (bo, show, _) = start_over_the_limit()
    for _ in 0..2 {
      expect bo.get("{show}/pending/saving?scene=tunnel").body
        == `{"pending":1,"frees":400,"pieces":[{"name":"ray","size":400}]}`
      expect bo.get("{show}/pending/scenes").body
        == `{"pending":1,"scenes":[{"name":"tunnel","owner":"ann","frees":400},{"name":"song","owner":"bo","frees":350}]}`
      expect bo.get("{show}/pending/pieces?from=1&limit=1").body
        == `{"pending":1,"pieces":[{"name":"ray","size":400,"status":"charged","shares":[{"member":"ann","charged":400,"excused":0}],"held":[]}],"next":2}`
      kill()
      start([])
    }

    expect bo.get("{show}/pending/saving?scene=credits").status() == 404
    expect bo.get("{show}/pending/saving").status() == 400
    expect bo.get("{show}/scenes").body == `{"build":0,"scenes":[]}`
    expect bo.get("{show}/pieces").body == `{"build":0,"pieces":[]}`
  })
}

test "each read of a pending build says when there's none" {
  with_server(() => {
    (ann, show) = start_show()
    bo = log_in("bo")
    expect upload(ann, show, sample_build(70, 20)).status() == 201
    for path in pending_reads {
      reply = bo.get("{show}/pending{path}")
      expect reply.status() == 404 and reply.text_at("error") == "no_pending_build"
    }
  })
}

test "a forecast follows a removal, and ends with that of a scene's owner" {
  with_server(() => {
    (ann, show) = start_show(1000, [("ann", 300), ("bo", 300), ("cy", 100)])
    expect upload(ann, show, used([("n", 600, "ann bo")])).status() == 201
    expect upload(ann, show, used([("n", 600, "ann")])).status() == 201
    expect upload(ann, show, used([("n", 600, "ann"), ("art", 500, "cy")])).status() == 409
    expect ann.delete("{show}/members/bo").status() == 200
    expect ann.get("{show}/pending").json_at("reserve")
      == `{"allowance":600,"overhead":0,"held":300,"spare":300}`

    expect ann.delete("{show}/members/cy").status() == 200
    expect add_member(ann, show, "cy").status() == 201 and pending_of(ann, show) is none
    ended = ann.get("{show}/pending")
    expect ended.status() == 404 and ended.text_at("error") == "no_pending_build"
  })
}
