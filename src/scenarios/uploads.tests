// Accepting or refusing a build.
import tasks
import server/scenarios { Reply, TestClient }
import ../samples { manifest, piece, sample_build, scene }
import ./helpers { give, log_in, pending_of, start_show, upload, with_server }

with scenarios

test "a build that fits is charged, and one that doesn't is only pending" {
  with_server(() => {
    (ann, show) = start_show()
    bo = log_in("bo")
    accepted = upload(ann, show, sample_build(70, 20))
    expect accepted.status() == 201 and accepted.int_at("reachable") == 740
    expect accepted.int_at("reserve.overhead") == 50
    expect accepted.int_at("members.0.charged") == 370
      and accepted.int_at("members.1.charged") == 320

    refused = upload(ann, show, sample_build(70, 101))
    expect refused.status() == 409 and refused.text_at("error") == "over_budget"
    expect refused.json_at("problems")
      == `[{"kind":"over_allowance","member":"bo","needed":401,"allowed":400}]`
    expect upload(bo, show, sample_build(0, 0)).status() == 403
    expect ann.delete("{show}/members/bo").text_at("error") == "owns_scenes"
    expect bo.get(show).body == accepted.body.replace(`"build":1,`, `"build":1,"pending":1,`)
  })
}

test "a faulty manifest's refusal names the field" {
  with_server(() => {
    (ann, show) = start_show()
    dangling = upload(ann, show, manifest([piece("a", 1, "b")], []))
    expect dangling.status() == 400 and dangling.text_at("field") == "pieces[0].refs[0]"
    twins = upload(ann, show, manifest([piece("a", 1), piece("a", 1)], []))
    expect twins.status() == 400 and twins.text_at("field") == "pieces[1].name"
    stranger = upload(ann, show, manifest([], [scene("intro", "cy", "")]))
    expect stranger.status() == 409 and stranger.text_at("field") == "scenes[0].owner"
    negative = ann.post("{show}/builds", `{"pieces":[{"name":"a","size":-1}],"scenes":[]}`)
    expect negative.status() == 400 and negative.text_at("field") == "pieces[0].size"
  })
}

// A build of this many pieces and scenes. It's JSON, since a Manifest can't be too large.
fn build_with(pieces: Size, scenes: Size, prefix: Str = "p") -> Text {
  listed_pieces = List.filled_by(pieces, at => "\{\"name\":\"{prefix}{at}\",\"size\":1}")
  listed_scenes =
    List.filled_by(scenes, at => "\{\"name\":\"s{at}\",\"owner\":\"ann\",\"roots\":[]}")
  "\{\"pieces\":[{listed_pieces.join(",")}],\"scenes\":[{listed_scenes.join(",")}]}"
}

test "a build with too many pieces or scenes, or too long a name, isn't kept" {
  with_server(() => {
    (ann, show) = start_show(1000, [])
    too_large = [
      (build_with(10_001, 0), "pieces"),
      (build_with(0, 201), "scenes"),
      (build_with(1, 0, prefix: "p".repeat(500)), "pieces[0].name"),
    ]

    for (body, field) in too_large {
      refused = ann.post("{show}/builds", body)
      expect refused.status() == 400 and refused.text_at("field") == field
    }

    expect pending_of(ann, show) is none
    longest = build_with(1, 0, prefix: "p".repeat(499))
    expect ann.post("{show}/builds", longest).int_at("build") == 1
  })
}

test "odd bytes can put a member over an exactly even split" {
  with_server(() => {
    (ann, show) = start_show(4096, [("ann", 1100), ("bo", 1100)])
    pieces = List.filled_by(200, at => piece("r{at}", 11))
    roots = pieces.map(listed => listed.name).join(" ")
    scenes = [scene("tunnel", "ann", roots), scene("song", "bo", roots)]
    refused = upload(ann, show, manifest(pieces, scenes))
    expect refused.status() == 409
    expect refused.json_at("problems")
      == `[{"kind":"over_allowance","member":"ann","needed":1106,"allowed":1100}]`
    expect ann.get("{show}/pending").json_at("plan") == `[{"to":"ann","bytes":6}]`
  })
}

test "of two uploads at once, the later is excused only by what the earlier one saved" {
  with_server(() => {
    (ann, show) = start_show()
    expect upload(ann, show, sample_build(70, 20)).status() == 201

    // In one, Bo leaves the synth to Ann. The other ends her use of it, and so any excuse.
    builds = [sample_build(70, 20, bo_shares: false), manifest([piece("header", 50)], [], "header")]
    replies = simulate(only: [], () => tasks.map_index(2, i => upload(ann, show, builds[i])))
    if replies[1].int_at("build") == 3 {
      expect replies[0].int_at("members.0.excused") == 300
    } else {
      expect replies[0].json_at("problems")
        == `[{"kind":"over_allowance","member":"ann","needed":670,"allowed":400}]`
    }

    expect ann.get(show).body.replace(`"pending":1,`, "") == replies[1].body
    expect pending_of(ann, show) == if replies[0].status() == 409 { some(1) } else { none }
    expect ann.get("{show}/pieces").int_at("pieces.size") == 1
  })
}

fn keyed_change(organizer: TestClient, show: Str, i: Int) -> Reply {
  keyed = organizer.with_header("idempotency-key", "key-{i}")
  if i == 0 { upload(keyed, show, sample_build(70, 20)) } else { give(keyed, show, "bo", 10) }
}

// This runs many times, with a crash, a power loss or a disk fault at each write in turn.
test "whatever fails, an acknowledged change is kept and a retry doesn't repeat it" {
  with_server(() => {
    (ann, show) = start_show()
    replies = simulate(() => tasks.map_index(2, i => keyed_change(ann, show, i)))
    if replies[0].end is :status(201) { expect ann.get(show).int_at("build") == 1 }
    if replies[1].end is :status(200) { expect ann.get(show).int_at("members.1.allowance") == 410 }

    // The totals, the lines and the build are saved together or not at all.
    expect [
      ann.get(show).int_at("reachable"),
      ann.get("{show}/pieces").int_at("pieces.size"),
      ann.get("{show}/scenes").int_at("scenes.size"),
    ] is [0, 0, 0] | [740, 6, 2]

    expect tasks.map_index(2, i => keyed_change(ann, show, i).status()) == [201, 200]
    saved = ann.get(show)
    expect saved.int_at("build") == 1 and saved.int_at("members.1.allowance") == 410
  })
}
