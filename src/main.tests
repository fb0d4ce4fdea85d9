// These tests run the real server on a simulated network, disk and clock.
import json { Json }
import random
import tasks
import server/access_test { Customer }
import server/request_search
import server/scenarios { Call, Reply, TestClient, anonymous, as_user, kill, start, wait }
import server/two_worlds
import ./build { Manifest }
import ./model { Keys, Model, Sent, Shortfall }
import ./samples { anns_piece, manifest, piece, sample_build, scene, used }
import ./scenarios/helpers {
  ListedHold, ListedShare, add_machine, add_member, add_members, change_limit, create_show, give,
  listed_lines, log_in, pending_of, pending_reads, plan_in, scale_to, settle, sign_up, start_show,
  start_with_a_machine, start_with_a_swap, under_key, upload, with_server,
}

test "a keyed upload runs again after a refusal, and never once it's accepted" with scenarios {
  with_server(() => {
    (ann, show) = start_show(1000, [("ann", 100)])
    keyed = ann.with_header("idempotency-key", "nightly")
    for number in 1..=2 {
      expect upload(keyed, show, anns_piece(300)).int_at("pending") == number
    }

    expect give(ann, show, "ann", 200).int_at("pending") == 2
    accepted = upload(keyed, show, anns_piece(300))
    expect accepted.int_at("build") == 1

    // Her build no longer fits, but its repeat isn't judged again.
    expect upload(ann, show, anns_piece(10)).status() == 201
    expect ann.post("{show}/transfers", `{"from":"ann","bytes":200}`).status() == 200
    expect upload(keyed, show, anns_piece(300)).body == accepted.body
    expect upload(keyed, show, anns_piece(301)).text_at("error") == "key_reused"
    expect pending_of(ann, show) is none
  })
}

test "only the organizer settles, and only members see a pending build" with scenarios {
  with_server(() => {
    (ann, show) = start_show()
    bo = log_in("bo")
    (cy, (machine, _)) = (sign_up("cy"), add_machine(ann, show))
    if each(false, true) {
      expect upload(machine, show, sample_build(70, 101)).status() == 409
    }

    for path in pending_reads {
      expect machine.get("{show}/pending{path}").status() == 401
      hidden = cy.get("{show}/pending{path}")
      expect hidden.status() == 404 and hidden.body == cy.get("/shows/none/pending{path}").body
    }

    for transfers in ["[]", "7"] {
      expect settle(bo, show, 1, transfers).status() == 403
      expect settle(machine, show, 1, transfers).status() == 401
      hidden = settle(cy, show, 1, transfers)
      expect hidden.status() == 404 and hidden.body == settle(cy, "/shows/none", 1, transfers).body
    }
  })
}

test "only the organizer changes the limit" with scenarios {
  with_server(() => {
    (ann, show) = start_show()
    bo = log_in("bo")
    (cy, (machine, _)) = (sign_up("cy"), add_machine(ann, show))
    for limit in [2000, 0] {
      expect change_limit(bo, show, limit).status() == 403
      expect change_limit(machine, show, limit).status() == 401
      hidden = change_limit(cy, show, limit)
      expect hidden.status() == 404 and hidden.body == change_limit(cy, "/shows/none", limit).body
    }

    expect ann.get(show).int_at("limit") == 1000
  })
}

// Settles with this many bytes from the reserve for Ann.
fn settle_for_ann(ann: TestClient, show: Str, pending: Int, bytes: Int) -> Reply {
  settle(ann, show, pending, "[{json.object().put("to", "ann").put("bytes", bytes).finish()}]")
}

test "a late repeat of a settled upload gets the settlement's report, and changes nothing"
    with scenarios {
  with_server(() => {
    (ann, machine, show) = start_with_a_machine()
    k1 = under_key(machine, "k1")
    expect upload(k1, show, anns_piece(300)).int_at("pending") == 1
    settled = settle_for_ann(ann, show, 1, 200)
    expect settled.int_at("build") == 1 and settled.int_at("reachable") == 300
    expect upload(under_key(machine, "k2"), show, anns_piece(250)).int_at("build") == 2

    for since in ["a newer build", "a restart", "a transfer"] {
      if since == "a restart" {
        kill()
        start([])
      } else if since == "a transfer" {
        expect ann.post("{show}/transfers", `{"from":"ann","bytes":50}`).status() == 200
      }

      repeat = upload(k1, show, anns_piece(300))
      expect repeat.status() == 201 and repeat.body == settled.body
      expect repeat.header("x-already-done") == "1"
      expect ann.get(show).int_at("build") == 2 and ann.get(show).int_at("reachable") == 250
      expect pending_of(ann, show) is none
    }

    other = upload(k1, show, anns_piece(90))
    expect other.status() == 409 and other.text_at("error") == "key_reused"
    expect other.header("x-key-conflict") == "key_reused"
  })
}

test "a pending build keeps its upload's key through a retry and a restart" with scenarios {
  with_server(() => {
    (ann, machine, show) = start_with_a_machine()
    k1 = under_key(machine, "k1")
    for number in 1..=2 {
      expect upload(k1, show, anns_piece(300)).int_at("pending") == number
    }

    kill()
    start([])
    expect settle_for_ann(ann, show, 2, 200).status() == 201
    third = upload(k1, show, anns_piece(300))
    expect third.status() == 201 and third.int_at("build") == 1
    expect ann.get(show).int_at("build") == 1
  })
}

test "a refused upload runs again if another's pending build was settled" with scenarios {
  with_server(() => {
    (ann, machine, show) = start_with_a_machine()
    k1 = under_key(machine, "k1")
    expect upload(k1, show, anns_piece(300)).int_at("pending") == 1
    expect upload(under_key(machine, "k2"), show, anns_piece(280)).int_at("pending") == 2
    expect settle_for_ann(ann, show, 2, 180).status() == 201

    again = upload(k1, show, anns_piece(300))
    expect again.int_at("pending") == 3
    expect again.json_at("problems")
      == `[{"kind":"over_allowance","member":"ann","needed":300,"allowed":280}]`
    expect give(ann, show, "ann", 20).status() == 200
    expect upload(k1, show, anns_piece(300)).int_at("build") == 2
  })
}

test "a repeat runs again from another build machine's key, or after a day" with scenarios {
  with_server(() => {
    (ann, machine, show) = start_with_a_machine()
    (farm, rack) = (under_key(machine, "k1"), under_key(add_machine(ann, show, "rack").0, "k1"))
    expect upload(farm, show, anns_piece(50)).int_at("build") == 1
    expect upload(rack, show, anns_piece(50)).int_at("build") == 2
    wait(24h - 1m)
    expect upload(farm, show, anns_piece(50)).int_at("build") == 1
    wait(2m)
    expect upload(farm, show, anns_piece(50)).int_at("build") == 3
  })
}

test "a settled upload's day starts at the settlement, and its receipt is then removed"
    with scenarios {
  with_server(() => {
    (ann, machine, show) = start_with_a_machine()
    k1 = under_key(machine, "k1")
    expect upload(k1, show, anns_piece(300)).int_at("pending") == 1
    wait(30h)
    expect settle_for_ann(ann, show, 1, 200).status() == 201
    wait(24h - 1m)
    expect upload(k1, show, anns_piece(300)).int_at("build") == 1
    wait(2m)
    expect scenarios.stored_rows("receipts").is_empty()
    expect upload(k1, show, anns_piece(300)).int_at("build") == 2
  })
}

test "an organizer who settles her upload under its own key can repeat either" with scenarios {
  with_server(() => {
    (ann, show) = start_show(1000, [("ann", 100)])
    k1 = under_key(ann, "k1")
    expect upload(k1, show, anns_piece(300)).int_at("pending") == 1
    settled = settle_for_ann(k1, show, 1, 200)
    expect upload(k1, show, anns_piece(300)).body == settled.body
    expect settle_for_ann(k1, show, 1, 200).body == settled.body
    expect ann.get(show).body == settled.body
  })
}

// Sends the request, and expects it to leave the show as it was.
fn send_for_nothing(call: Call, member: TestClient, show: Str) -> Reply {
  before = member.get(show).body
  reply = call.send()
  expect member.get(show).body == before
  reply
}

test "in any series of writes, a key stands for its sender's first request for a day" (seed: u64)
    with scenarios {
  with_server(() => {
    (ann, machine, show) = start_with_a_machine()
    senders = [ann, machine, add_machine(ann, show, "rack").0]
    var rng = random.new(seed), keys = Keys {}, pending: Sent? = none
    for _ in 0..60 {
      report = ann.get(show)
      (allowance, spare) = (report.int_at("members.0.allowance"), report.int_at("members.0.spare"))
      size = 100 + 100 * rng.below(3)
      (sender, route, body) = match rng.below(12) {
        0..=5 => (rng.below(3), "builds", json.encode(anns_piece(size)))
        6..=8 if pending_of(ann, show) is some(number) => {
          plan = ann.get("{show}/pending").json_at("plan")
          (0, "pending/accept", "\{\"pending\":{number},\"transfers\":{plan}}")
        }
        6..=9 if spare > 0 =>
          (0, "transfers", json.object().put("from", "ann").put("bytes", spare).finish())
        10 => {
          wait(13h, jumps: 1)
          keys.hour += 13
          continue
        }
        else => (rng.below(3), "builds", json.encode(anns_piece(size)))
      }

      sent = Sent { sender, key: rng.below(5), request: "{route} {body}" }
      client = if sent.key == 0 {
        senders[sender]
      } else {
        under_key(senders[sender], "k{sent.key}")
      }

      call = client.new_request("POST", "{show}/{route}", body)
      if keys.first_reply(sent) is some(first) {
        repeat = send_for_nothing(call, ann, show)
        expect repeat.body == first
          and repeat.status() == if route == "transfers" { 200 } else { 201 }
      } else if keys.is_used(sent) {
        expect send_for_nothing(call, ann, show).text_at("error") == "key_reused"
      } else if route == "builds" and size > allowance {
        expect call.send().text_at("error") == "over_budget"
        pending = sent
      } else {
        reply = call.send()
        expect reply.body == ann.get(show).body
        expect reply.int_at("build")
          == report.int_at("build") + if route == "transfers" { 0 } else { 1 }
        keys.add(sent, reply.body)
        if route == "pending/accept" { keys.add(pending else panic("one was refused"), reply.body) }
      }
    }
  })
}

test "no other write can have a settled upload's key" with scenarios {
  with_server(() => {
    (ann, show) = start_show(1000, [("ann", 100), ("bo", 0)])
    (_, (_, machine_key)) = (sign_up("cy"), add_machine(ann, show))
    (k1, other_show) = (under_key(ann, "k1"), create_show(ann, 1000))
    expect upload(k1, show, anns_piece(300)).status() == 409
    expect settle_for_ann(ann, show, 1, 200).status() == 201
    expect upload(ann, show, anns_piece(400)).status() == 409

    saved = scenarios.stored_rows("shows")
    replies = [
      k1.post("/shows", `{"name":"Quasar","limit":256}`),
      upload(k1, other_show, manifest([], [])),
      upload(k1, show, anns_piece(500)),
      settle_for_ann(k1, show, 2, 100),
      add_member(k1, show, "cy"),
      k1.delete("{show}/members/bo"),
      give(k1, show, "bo", 1),
      change_limit(k1, show, 2000),
      k1.post("{show}/keys", `{"label":"rack"}`),
      k1.delete(machine_key),
      k1.delete(show),
    ]

    for reply in replies {
      expect reply.status() == 409 and reply.text_at("error") == "key_reused"
    }

    expect scenarios.stored_rows("shows") == saved
      and ann.get("{show}/keys").int_at("keys.size") == 1
  })
}

test "whatever fails, a repeat that arrives with the settlement isn't accepted as well"
    with scenarios {
  with_server(() => {
    (ann, machine, show) = start_with_a_machine()
    k1 = under_key(machine, "k1")
    expect upload(k1, show, anns_piece(300)).int_at("pending") == 1
    replies = simulate(() => tasks.map_index(2, i => {
      if i == 0 { upload(k1, show, anns_piece(300)) } else { settle_for_ann(ann, show, 1, 200) }
    }))

    // The repeat may have come first, and taken the next pending number.
    if pending_of(ann, show) is some(number) {
      expect replies.all(reply => reply.end is not :status(201))
      expect settle_for_ann(ann, show, number, 200).status() == 201
    }

    settled = ann.get(show)
    expect settled.int_at("build") == 1 and upload(k1, show, anns_piece(300)).body == settled.body
    expect replies.all(reply => reply.end is not :status(201) or reply.body == settled.body)
    expect ann.get(show).body == settled.body
  })
}

test "an upload isn't left pending once its twin has been accepted" with scenarios {
  with_server(() => {
    (ann, machine, show) = start_with_a_machine()
    k1 = under_key(machine, "k1")

    // The build fits only between the two transfers.
    replies = simulate(only: [], () => tasks.map_index(2, i => {
      if i == 0 { return upload(k1, show, anns_piece(300)) }
      expect give(ann, show, "ann", 200).status() == 200
      twin = upload(k1, show, anns_piece(300))
      expect upload(machine, show, anns_piece(100)).int_at("build") == 2
      expect ann.post("{show}/transfers", `{"from":"ann","bytes":200}`).status() == 200
      twin
    }))

    expect replies[1].int_at("build") == 1 and pending_of(ann, show) is none
    expect replies[0].body == replies[1].body or replies[0].int_at("pending") == 1
  })
}

test "a repeat gets its first reply after an owner of its scenes is removed" with scenarios {
  with_server(() => {
    (ann, show) = start_show(1000, [("ann", 300), ("bo", 300)])
    (machine, _) = add_machine(ann, show)
    (k1, both) = (under_key(machine, "k1"), used([("n", 600, "ann bo")]))
    first = upload(k1, show, both)
    expect upload(machine, show, used([("n", 600, "ann")])).status() == 201
    expect ann.delete("{show}/members/bo").status() == 200

    repeat = upload(k1, show, both)
    expect repeat.status() == 201 and repeat.body == first.body and first.int_at("build") == 1
    refused = upload(under_key(machine, "k2"), show, both)
    expect refused.status() == 409 and refused.text_at("error") == "not_a_member"
    expect ann.get(show).int_at("build") == 2
  })
}

type Event = lose_bo | lose_allowance | cut_limit | refuse_build | restart

test "whatever has happened to a show, an upload's key comes before any refusal of its build" (
  is_settled: Bool,
  events: List<Event>,
) with scenarios {
  with_server(() => {
    (ann, show) = start_show(1000, [("ann", if is_settled { 100 } else { 300 }), ("bo", 300)])
    (machine, machine_key) = add_machine(ann, show)
    (k1, both) = (under_key(machine, "k1"), used([("n", 600, "ann bo")]))
    var first = upload(k1, show, both)
    if is_settled { first = settle_for_ann(ann, show, 1, 200) }
    expect upload(machine, show, manifest([], [])).int_at("build") == 2

    for event in events.first_items(6) {
      match event {
        :lose_bo => _ = ann.delete("{show}/members/bo")
        :lose_allowance => _ = ann.post("{show}/transfers", `{"from":"ann","bytes":1}`)
        :cut_limit => _ = scale_to(ann, show, 500)
        :refuse_build => _ = upload(machine, show, anns_piece(2000))
        :restart => {
          kill()
          start([])
        }
      }

      before = ann.get(show).body
      repeat = upload(k1, show, both)
      expect repeat.status() == 201 and repeat.body == first.body
      expect upload(k1, show, used([("n", 601, "ann bo")])).text_at("error") == "key_reused"
      expect ann.get(show).body == before
    }

    expect ann.delete(machine_key).status() == 204 and upload(k1, show, both).status() == 401
  })
}

test "a repeat is refused once its show is deleted" with scenarios {
  with_server(() => {
    (ann, machine, show) = start_with_a_machine()
    (by_ann, by_machine) = (under_key(ann, "k1"), under_key(machine, "k1"))
    for at, sender in [by_ann, by_machine] {
      expect upload(sender, show, anns_piece(101 + at)).status() == 409
      expect settle_for_ann(ann, show, at + 1, 1).status() == 201
    }

    expect ann.delete(show).status() == 204
    expect upload(by_ann, show, anns_piece(101)).status() == 404
    expect upload(by_machine, show, anns_piece(102)).status() == 401
  })
}

// This was saved before there were receipts. The machine's upload of Bo's song was accepted under
// k1, the next build had no scenes, and Bo was removed.
const old_files = embed "../test/old_keys/"

test "an upload from before receipts gets its first reply after an owner is removed"
    with scenarios {
  paths = old_files.map(((name, _)) => "data/{name}")
  files = List.filled_by(paths.size, at => (paths[at][..], old_files[at].1))
  scenarios.run(main, autostart: false, files: files, () => {
    scenarios.move_clock(Moment.from_seconds(1_799_358_000) - Clock.now())  // just after the save
    start([])
    machine =
      as_user("farm").with_header("authorization", "Bearer [REDACTED]")
    song = `{"pieces":[],"scenes":[{"name":"song","owner":"bo","roots":[]}]}`
    repeat = under_key(machine, "k1").post("/shows/066481a1ffca70e8a7fdfa1a97be02dd/builds", song)
    expect repeat.status() == 201 and repeat.int_at("build") == 1
  })
}

// Returns the name that the reply refuses as unknown.
fn unknown_name(reply: Reply) -> Text {
  expect reply.status() == 400 and reply.text_at("error") == "unknown_name"
  reply.text_at("field")
}

test "a read refuses a mistaken name in its query" with scenarios {
  with_server(() => {
    (ann, machine, show) = start_with_a_machine()
    tunnel = manifest([piece("art", 300)], [scene("tunnel", "ann", "art")])
    expect upload(machine, show, tunnel).status() == 409
    expect ann.get("{show}/pending?drop=tunnel").int_at("reachable") == 0
    expect unknown_name(ann.get("{show}/pending?scene=tunnel")) == "scene"
    expect unknown_name(ann.get("{show}/pending/pieces?drop=tunnel")) == "drop"
    expect unknown_name(ann.get("{show}/pending/saving?scene=tunnel&scenes=logo")) == "scenes"
    expect unknown_name(ann.get("{show}/pieces?limt=1")) == "limt"
    expect ann.call("HEAD", "{show}/pieces?limt=1", "").status() == 400
    expect ann.call("HEAD", "{show}/pieces?%6cimit=1&", "").status() == 200
  })
}

test "a write with a mistaken name in its query changes nothing" with scenarios {
  with_server(() => {
    (ann, machine, show) = start_with_a_machine()
    expect unknown_name(ann.post("{show}/limit?scale=true", `{"limit":2000}`)) == "scale"
    expect unknown_name(machine.post("{show}/builds?dry=1", json.encode(anns_piece(30)))) == "dry"
    expect ann.get(show).int_at("limit") == 1000 and ann.get(show).int_at("build") == 0
  })
}

const query_names: List<Text> = [
  "from", "limit", "scene", "drop", "scale", "show", "Limit", "drop[]", "scene ",
]

// A route that reads a name refuses a value that isn't UTF-8. So whichever names a route takes, it
// has to blame the one that's sent.
test "no route about shows ignores a name in its query, or tells an outsider more for one"
    with scenarios {
  with_server(() => {
    (ann, show) = start_with_a_swap()
    (outsider, (machine, machine_key)) = (sign_up("cy"), add_machine(ann, show))
    saved = ann.get(show).body
    for (method, pattern) in scenarios.served_routes() {
      if not pattern.starts_with("/shows") { continue }
      path = pattern
        .replace("/shows/:show/keys/:key", machine_key)
        .replace("/shows/:show", show)
        .replace(":name", "bo")
      for name in query_names {
        target = "{path}?{name.percent_encode()}=%ff"
        refused = ann.call(method, target, "")
        expect refused.status() == 400 and refused.text_at("field") == name
        expect outsider.call(method, target, "").body
          == outsider.call(method, target.replace(show, "/shows/none"), "").body
      }

      expect anonymous().call(method, "{path}?x", "").status() == 401
      expect machine.call(method, "{path}?x", "").status()
        == if path.ends_with("/builds") { 400 } else { 401 }
    }

    expect ann.get(show).body == saved and ann.get("{show}/keys").int_at("keys.size") == 1
  })
}

// Up to `most` of the six pieces that `edited_at_random` uses.
fn random_names(edit rng: random.Rng, most: Size) -> Text {
  List.filled_by(rng.below(most + 1), _ => "p{rng.below(6)}").join(" ")
}

// Changes a few parts of a build. Some sizes are so small that they're nothing but odd bytes.
fn edited_at_random(edit rng: random.Rng, sent: Manifest) -> Manifest {
  var pieces = sent.pieces.sorted_by(piece => piece.name[..])
  var scenes = sent.scenes.sorted_by(scene => scene.name[..]), common = sent.common.join(" ")
  for _ in 0..=rng.below(3) {
    at = rng.below(11)
    match at {
      0..=5 => {
        size = rng.below(if rng.below(4) == 0 { 4 } else { 56 })
        pieces[at] = piece("p{at}", size, random_names(edit rng, 2))
      }
      6..=9 =>
        scenes[at - 6] = scene("s{at - 6}", model.names[rng.below(3)], random_names(edit rng, 2))
      else => common = random_names(edit rng, 1)
    }
  }

  // Pieces and scenes are known by their names, so their order must make no difference.
  rng.shuffle(edit pieces)
  rng.shuffle(edit scenes)
  manifest(pieces, scenes, common)
}

fn each_with(allowance: Int) -> List<(Str, Int)> { model.names.map(name => (name[..], allowance)) }

// Finds who takes each piece's first and second odd byte, in a show of its own where everyone
// shares every piece. The model then holds the server to that order, whatever the size and the
// users are.
fn find_turns(organizer: TestClient) -> Map<Text, List<Text>> {
  show = create_show(organizer, 100)
  add_members(organizer, show, each_with(10))
  scenes = model.names.map(name => scene(name, name, "p0 p1 p2 p3 p4 p5"))
  var turns = Map<Text, List<Text>>()
  for size in 1..=3 {
    _ = upload(organizer, show, manifest(List.filled_by(6, at => piece("p{at}", size)), scenes))
    for line in listed_lines(organizer, show) {
      edit order = turns.get_or_insert(line.name, [])
      for share in line.shares {
        if share.charged > 0 { order.push_unique(share.member) }
      }

      expect order.size == size
    }
  }

  turns
}

// Compares the report, the piece list and the quotes with the model.
fn expect_to_match(member: TestClient, show: Str, expected: Model) {
  sent = expected.last
  total = model.size_with(sent, sent.scenes)
  report = member.get(show)
  expect report.int_at("reachable") == total
  expect report.int_at("reserve.overhead") == model.size_with(sent, [])
  expect report.int_at("reserve.held") == expected.held_against("reserve")
  expect report.int_at("reserve.spare")
    == report.int_at("reserve.allowance") - expected.needed("reserve")
  for at, name in model.names {
    expect report.int_at("members.{at}.charged") == expected.charged(name)
    expect report.int_at("members.{at}.excused") == expected.excused_to(name)
    expect report.int_at("members.{at}.held") == expected.held_against(name)
    expect report.int_at("members.{at}.spare")
      == report.int_at("members.{at}.allowance") - expected.needed(name)
  }

  lines = listed_lines(member, show)
  expect lines.size == sent.pieces.size
  for at, line in lines {
    expect line.name == sent.pieces[at].name and line.size == sent.pieces[at].size
    expect line.shares.sorted_by(share => share.member[..]) == model.names.filter_map(name => {
      charged = try expected.price(name, line.name, line.size)
      ListedShare { member: name, charged, excused: expected.excused_of(name, line.name) }
    })

    holds = model.holders.map(holder => ListedHold {
      member: if holder == "reserve" { none } else { holder },
      bytes: expected.held_of(holder, line.name),
    })

    expect line.held == holds.filter(hold => hold.bytes > 0)
  }

  quotes = member.get("{show}/scenes")
  for at, dropped in sent.scenes {
    rest = sent.scenes.filter(kept => kept.name != dropped.name)
    expect quotes.int_at("scenes.{at}.frees") == total - model.size_with(sent, rest)
  }

  pair = member.get("{show}/saving?scene={sent.scenes[0].name}&scene={sent.scenes[1].name}")
  expect pair.int_at("frees") == total - model.size_with(sent, sent.scenes[2..])
}

// Starts a show of the model's members, and uploads six pieces of this size, which no scene uses
// yet. This returns the organizer, the show's path and its model.
fn start_series(limit: Int, allowance: Int, size: Int) -> (TestClient, Text, Model) {
  (ann, show) = start_show(limit, each_with(allowance))
  first = manifest(
    List.filled_by(6, at => piece("p{at}", size)),
    List.filled_by(4, at => scene("s{at}", "ann", "")),
  )

  expect upload(ann, show, first).status() == 201
  (ann, show, Model { turns: find_turns(ann), last: first })
}

test "a series of builds is charged, quoted and refused as the model says" (seed: u64)
    with scenarios {
  with_server(() => {
    (limit, allowance, reserve) = (200, 48, 56)
    (ann, show, first) = start_series(limit, allowance, size: 35)
    var rng = random.new(seed), current = first
    for _ in 0..40 {
      sent = edited_at_random(edit rng, current.last)
      next = current.after(sent)
      blamed = model.names.filter(name => next.needed(name) > allowance)
      fits = model.size_with(sent, sent.scenes) <= limit
        and next.needed("reserve") <= reserve
        and blamed.is_empty()
      reply = upload(ann, show, sent)
      if fits {
        expect reply.status() == 201 and reply.body == ann.get(show).body
        current = next
      } else {
        expect reply.status() == 409
        expect model.names.filter(name => reply.contains("\"member\":\"{name}\"")) == blamed
      }

      // After a refusal, this shows that the accepted build's figures haven't changed.
      expect_to_match(ann, show, current)
    }
  })
}

fn allowances_in(report: Reply) -> Map<Text, Int> {
  var allowances: Map<Text, Int> = Map.of_pairs([("reserve", report.int_at("reserve.allowance"))])
  for at, name in model.names { allowances[name] = report.int_at("members.{at}.allowance") }
  allowances
}

// Compares a forecast with the reply to the upload that it foretold.
fn expect_to_come_true(forecast: Reply, reply: Reply) {
  if forecast.int_at("problems.size") > 0 {
    expect reply.status() == 409 and reply.json_at("problems") == forecast.json_at("problems")
  } else {
    for field in ["limit", "reachable", "reserve", "members"] {
      expect reply.json_at(field) == forecast.json_at(field)
    }
  }
}

test "a series of refused builds is forecast, planned and settled as the model says" (seed: u64)
    with scenarios {
  with_server(() => {
    (ann, show, first) = start_series(limit: 140, allowance: 35, size: 30)
    var rng = random.new(seed), current = first, sent = first.last
    var allowances = allowances_in(ann.get(show)), refusals = 0
    for _ in 0..25 {
      sent = edited_at_random(edit rng, sent)
      next = current.after(sent)
      reply = upload(ann, show, sent)
      if next.plan(allowances) == [] {
        expect reply.status() == 201
        current = next
        continue
      }

      refusals += 1
      forecast = ann.get("{show}/pending")
      expect reply.int_at("pending") == refusals and plan_in(forecast) == next.plan(allowances)
      expect_to_come_true(forecast, reply)
      expect_to_match(ann, "{show}/pending", next)
      if plan_in(forecast) is some(moves) and rng.below(3) > 0 {
        expect settle(ann, show, refusals, forecast.json_at("plan")).status() == 201
        for move in moves {
          allowances[move.from else "reserve"] -= move.bytes
          allowances[move.to else "reserve"] += move.bytes
        }

        current = next
      } else {
        less = current.after(Manifest { ..sent, scenes: sent.scenes[2..] })
        without = ann.get("{show}/pending?drop={sent.scenes[0].name}&drop={sent.scenes[1].name}")
        expect plan_in(without) == less.plan(allowances)
        expect_to_come_true(without, upload(ann, show, less.last))
        if plan_in(without) == [] { current = less } else { refusals += 1 }
      }

      expect allowances_in(ann.get(show)) == allowances
      expect_to_match(ann, show, current)
    }
  })
}

data Refused is Json { problems: List<Shortfall> = [] }

// The members are put in order of name, since the model has no other.
fn shortfalls_in(refusal: Reply) -> List<Shortfall> {
  json.decode<Refused>(refusal.body).problems.sorted_by(problem => problem.member else "")
}

test "among a series of builds, the limit changes as the model says" (seed: u64) with scenarios {
  with_server(() => {
    (ann, show, first) = start_series(limit: 200, allowance: 48, size: 30)
    var rng = random.new(seed), current = first, allowances = allowances_in(ann.get(show))
    for _ in 0..20 {
      next = current.after(edited_at_random(edit rng, current.last))
      fits = next.plan(allowances) == []
      expect upload(ann, show, next.last).status() == if fits { 201 } else { 409 }
      if fits { current = next }

      (limit, scale) = (100 + rng.below(200), rng.below(2) == 0)
      reply = if scale { scale_to(ann, show, limit) } else { change_limit(ann, show, limit) }
      changed = model.under_limit(allowances, limit, scale)
      short = current.shortfalls(changed)
      if short.is_empty() {
        expect reply.int_at("limit") == limit and reply.body == ann.get(show).body
        allowances = changed
      } else {
        expect reply.status() == 409 and reply.text_at("error") == "too_few_spare"
        expect shortfalls_in(reply) == if scale { short } else { [] }
      }

      expect allowances_in(ann.get(show)) == allowances
      expect_to_match(ann, show, current)
      if not fits {
        expect plan_in(ann.get("{show}/pending")) == next.plan(allowances)
        expect_to_match(ann, "{show}/pending", next)
      }
    }
  })
}

fn set_up_group(name: Str) -> Customer {
  (organizer, member, leaver) = (sign_up(name), sign_up("{name}-artist"), sign_up("{name}-leaver"))
  show = create_show(organizer, 1000, "{name} show")
  for role in ["artist", "leaver"] { _ = add_member(organizer, show, "{name}-{role}") }
  _ = give(organizer, show, "{name}-artist", 400)
  back = json.object().put("from", "{name}-artist").put("bytes", 10).finish()
  _ = organizer.post("{show}/transfers", back)
  (machine, _) = add_machine(organizer, show, "{name}-farm")
  (sine, noise) = ("{name}-sine", "{name}-noise")
  pieces = [piece(sine, 10), piece(noise, 10), piece("{name}-art", 100, "{sine} {noise}")]
  scenes = [scene("{name}-intro", "{name}-artist", "{name}-art {sine}")]
  _ = upload(organizer, show, manifest(pieces, scenes, "{sine} {noise}"))
  _ = member.get("{show}/saving?scene={name}-intro")

  // One refused build is settled, and another is left pending.
  more = scenes[..] + [scene("{name}-outro", "{name}-artist", "{name}-logo")]
  _ = upload(
    organizer,
    show,
    manifest(pieces[..] + [piece("{name}-logo", 300)], more, "{sine} {noise}"),
  )
  expect settle(organizer, show, 1, member.get("{show}/pending").json_at("plan")).status() == 201
  _ = upload(
    organizer,
    show,
    manifest(pieces[..] + [piece("{name}-logo", 350)], more, "{sine} {noise}"),
  )
  expect change_limit(organizer, show, 1100).status() == 200
  expect scale_to(organizer, show, 1150).status() == 200
  _ = member.get("{show}/pending?drop={name}-outro")
  _ = member.get("{show}/pending/saving?scene={name}-outro")
  Customer {
    people: [organizer, member, machine],
    leavers: [(leaver, organizer.new_request("DELETE", "{show}/members/{name}-leaver", ""))],
    refused: [
      (member, "POST DELETE /shows/:show/*"),
      (member, "GET /shows/:show/keys"),
      (machine, "/shows/* except /shows/:show/builds"),
    ],
  }
}

test "each route keeps groups apart" with scenarios {
  set_time_limit(5m)

  // Account names belong to no group, since one person may work on several groups' shows.
  access_test.run(with_server, set_up_group, [:shared_input("POST /shows/:show/members", "name")])
}

test "an outsider can't tell that a show exists, or what's in it" with scenarios {
  set_time_limit(5m)
  two_worlds.run(with_server, worlds => {
    (ann, bo, cy) = (sign_up("ann"), sign_up("bo"), sign_up("cy"))
    own = create_show(cy, 1000, "Quasar")
    _ = add_member(cy, own, "ann")
    (machine, _) = add_machine(cy, own)
    _ = worlds.secretly(owner: ann, outsiders: [cy, machine, anonymous()], () => {
      show = create_show(ann, 1000)
      _ = add_member(ann, show, "bo")
      for name in ["ann", "bo"] { _ = give(ann, show, name, 400) }
      _ = add_machine(ann, show, "rack")
      expect upload(ann, show, sample_build(70, 20)).status() == 201
      expect upload(ann, show, sample_build(70, 101)).status() == 409
      bo.get(show)
    })

    worlds.also_get(["/shows?limit=1"])
  })
}

test "a removed member learns nothing of later builds" with scenarios {
  set_time_limit(5m)
  two_worlds.run(with_server, worlds => {
    (ann, show) = start_show()
    bo = log_in("bo")
    expect ann.delete("{show}/members/bo").status() == 200
    _ = worlds.secretly(owner: ann, outsiders: [bo], () => {
      scenes = [scene("tunnel", "ann", "art")]
      accepted = upload(ann, show, manifest([piece("art", 70)], scenes))
      expect upload(ann, show, manifest([piece("art", 700)], scenes)).status() == 409
      accepted
    })

    worlds.also_get(["{show}/saving?scene=tunnel", "{show}/pending?drop=tunnel"])
  })
}

test "no sequence of requests breaks a rule" (seed: request_search.Seed) with scenarios {
  request_search.run(with_server, seed, set_up_group)
}
