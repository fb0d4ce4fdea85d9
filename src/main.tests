// These tests run the real server on a simulated network, disk and clock.
import json { Json }
import random
import server/access_test { Customer }
import server/request_search
import server/scenarios { Reply, TestClient, anonymous, as_user, start }
import server/two_worlds
import ./build { Manifest }
import ./model { Model, Shortfall }
import ./samples { anns_piece, manifest, piece, sample_build, scene }
import ./scenarios/helpers {
  ListedHold, ListedShare, add_machine, add_member, add_members, change_limit, create_show, give,
  listed_lines, log_in, pending_reads, plan_in, scale_to, settle, sign_up, start_show,
  start_with_a_machine, start_with_a_swap, under_key, upload, with_server,
}

test "only the organizer settles, and only members see a pending build" with scenarios {
  with_server(() => {
    (ann, show) = start_show()
    bo = log_in("bo")
    (cy, (machine, _)) = (sign_up("cy"), add_machine(ann, show))
    if each(false, true) {
      expect upload(machine, show, sample_build(70, 101)).status() == 409
    }

    for path in pending_reads {
      expect machine.get("{show}/pending{path}").status() == 401
      hidden = cy.get("{show}/pending{path}")
      expect hidden.status() == 404 and hidden.body == cy.get("/shows/none/pending{path}").body
    }

    for transfers in ["[]", "7"] {
      expect settle(bo, show, 1, transfers).status() == 403
      expect settle(machine, show, 1, transfers).status() == 401
      hidden = settle(cy, show, 1, transfers)
      expect hidden.status() == 404 and hidden.body == settle(cy, "/shows/none", 1, transfers).body
    }
  })
}

test "only the organizer changes the limit" with scenarios {
  with_server(() => {
    (ann, show) = start_show()
    bo = log_in("bo")
    (cy, (machine, _)) = (sign_up("cy"), add_machine(ann, show))
    for limit in [2000, 0] {
      expect change_limit(bo, show, limit).status() == 403
      expect change_limit(machine, show, limit).status() == 401
      hidden = change_limit(cy, show, limit)
      expect hidden.status() == 404 and hidden.body == change_limit(cy, "/shows/none", limit).body
    }

    expect ann.get(show).int_at("limit") == 1000
  })
}

// This was saved before there were receipts. The machine's upload of Bo's song was accepted under
// k1, the next build had no scenes, and Bo was removed.
const old_files = embed "../test/old_keys/"

test "an upload from before receipts gets its first reply after an owner is removed"
    with scenarios {
  paths = old_files.map(((name, _)) => "data/{name}")
  files = List.filled_by(paths.size, at => (paths[at][..], old_files[at].1))
  scenarios.run(main, autostart: false, files: files, () => {
    scenarios.move_clock(Moment.from_seconds(1_799_358_000) - Clock.now())  // just after the save
    start([])
    machine =
      as_user("farm").with_header("authorization", "Bearer [REDACTED]")
    song = `{"pieces":[],"scenes":[{"name":"song","owner":"bo","roots":[]}]}`
    repeat = under_key(machine, "k1").post("/shows/066481a1ffca70e8a7fdfa1a97be02dd/builds", song)
    expect repeat.status() == 201 and repeat.int_at("build") == 1
  })
}

// Returns the name that the reply refuses as unknown.
fn unknown_name(reply: Reply) -> Text {
  expect reply.status() == 400 and reply.text_at("error") == "unknown_name"
  reply.text_at("field")
}

test "a read refuses a mistaken name in its query" with scenarios {
  with_server(() => {
    (ann, machine, show) = start_with_a_machine()
    tunnel = manifest([piece("art", 300)], [scene("tunnel", "ann", "art")])
    expect upload(machine, show, tunnel).status() == 409
    expect ann.get("{show}/pending?drop=tunnel").int_at("reachable") == 0
    expect unknown_name(ann.get("{show}/pending?scene=tunnel")) == "scene"
    expect unknown_name(ann.get("{show}/pending/pieces?drop=tunnel")) == "drop"
    expect unknown_name(ann.get("{show}/pending/saving?scene=tunnel&scenes=logo")) == "scenes"
    expect unknown_name(ann.get("{show}/pieces?limt=1")) == "limt"
    expect ann.call("HEAD", "{show}/pieces?limt=1", "").status() == 400
    expect ann.call("HEAD", "{show}/pieces?%6cimit=1&", "").status() == 200
  })
}

test "a write with a mistaken name in its query changes nothing" with scenarios {
  with_server(() => {
    (ann, machine, show) = start_with_a_machine()
    expect unknown_name(ann.post("{show}/limit?scale=true", `{"limit":2000}`)) == "scale"
    expect unknown_name(machine.post("{show}/builds?dry=1", json.encode(anns_piece(30)))) == "dry"
    expect ann.get(show).int_at("limit") == 1000 and ann.get(show).int_at("build") == 0
  })
}

const query_names: List<Text> = [
  "from", "limit", "scene", "drop", "scale", "show", "Limit", "drop[]", "scene ",
]

// A route that reads a name refuses a value that isn't UTF-8. So whichever names a route takes, it
// has to blame the one that's sent.
test "no route about shows ignores a name in its query, or tells an outsider more for one"
    with scenarios {
  with_server(() => {
    (ann, show) = start_with_a_swap()
    (outsider, (machine, machine_key)) = (sign_up("cy"), add_machine(ann, show))
    saved = ann.get(show).body
    for (method, pattern) in scenarios.served_routes() {
      if not pattern.starts_with("/shows") { continue }
      path = pattern
        .replace("/shows/:show/keys/:key", machine_key)
        .replace("/shows/:show", show)
        .replace(":name", "bo")
      for name in query_names {
        target = "{path}?{name.percent_encode()}=%ff"
        refused = ann.call(method, target, "")
        expect refused.status() == 400 and refused.text_at("field") == name
        expect outsider.call(method, target, "").body
          == outsider.call(method, target.replace(show, "/shows/none"), "").body
      }

      expect anonymous().call(method, "{path}?x", "").status() == 401
      expect machine.call(method, "{path}?x", "").status()
        == if path.ends_with("/builds") { 400 } else { 401 }
    }

    expect ann.get(show).body == saved and ann.get("{show}/keys").int_at("keys.size") == 1
  })
}

// Up to `most` of the six pieces that `edited_at_random` uses.
fn random_names(edit rng: random.Rng, most: Size) -> Text {
  List.filled_by(rng.below(most + 1), _ => "p{rng.below(6)}").join(" ")
}

// Changes a few parts of a build. Some sizes are so small that they're nothing but odd bytes.
fn edited_at_random(edit rng: random.Rng, sent: Manifest) -> Manifest {
  var pieces = sent.pieces.sorted_by(piece => piece.name[..])
  var scenes = sent.scenes.sorted_by(scene => scene.name[..]), common = sent.common.join(" ")
  for _ in 0..=rng.below(3) {
    at = rng.below(11)
    match at {
      0..=5 => {
        size = rng.below(if rng.below(4) == 0 { 4 } else { 56 })
        pieces[at] = piece("p{at}", size, random_names(edit rng, 2))
      }
      6..=9 =>
        scenes[at - 6] = scene("s{at - 6}", model.names[rng.below(3)], random_names(edit rng, 2))
      else => common = random_names(edit rng, 1)
    }
  }

  // Pieces and scenes are known by their names, so their order must make no difference.
  rng.shuffle(edit pieces)
  rng.shuffle(edit scenes)
  manifest(pieces, scenes, common)
}

fn each_with(allowance: Int) -> List<(Str, Int)> { model.names.map(name => (name[..], allowance)) }

// Finds who takes each piece's first and second odd byte, in a show of its own where everyone
// shares every piece. The model then holds the server to that order, whatever the size and the
// users are.
fn find_turns(organizer: TestClient) -> Map<Text, List<Text>> {
  show = create_show(organizer, 100)
  add_members(organizer, show, each_with(10))
  scenes = model.names.map(name => scene(name, name, "p0 p1 p2 p3 p4 p5"))
  var turns = Map<Text, List<Text>>()
  for size in 1..=3 {
    _ = upload(organizer, show, manifest(List.filled_by(6, at => piece("p{at}", size)), scenes))
    for line in listed_lines(organizer, show) {
      edit order = turns.get_or_insert(line.name, [])
      for share in line.shares {
        if share.charged > 0 { order.push_unique(share.member) }
      }

      expect order.size == size
    }
  }

  turns
}

// Compares the report, the piece list and the quotes with the model.
fn expect_to_match(member: TestClient, show: Str, expected: Model) {
  sent = expected.last
  total = model.size_with(sent, sent.scenes)
  report = member.get(show)
  expect report.int_at("reachable") == total
  expect report.int_at("reserve.overhead") == model.size_with(sent, [])
  expect report.int_at("reserve.held") == expected.held_against("reserve")
  expect report.int_at("reserve.spare")
    == report.int_at("reserve.allowance") - expected.needed("reserve")
  for at, name in model.names {
    expect report.int_at("members.{at}.charged") == expected.charged(name)
    expect report.int_at("members.{at}.excused") == expected.excused_to(name)
    expect report.int_at("members.{at}.held") == expected.held_against(name)
    expect report.int_at("members.{at}.spare")
      == report.int_at("members.{at}.allowance") - expected.needed(name)
  }

  lines = listed_lines(member, show)
  expect lines.size == sent.pieces.size
  for at, line in lines {
    expect line.name == sent.pieces[at].name and line.size == sent.pieces[at].size
    expect line.shares.sorted_by(share => share.member[..]) == model.names.filter_map(name => {
      charged = try expected.price(name, line.name, line.size)
      ListedShare { member: name, charged, excused: expected.excused_of(name, line.name) }
    })

    holds = model.holders.map(holder => ListedHold {
      member: if holder == "reserve" { none } else { holder },
      bytes: expected.held_of(holder, line.name),
    })

    expect line.held == holds.filter(hold => hold.bytes > 0)
  }

  quotes = member.get("{show}/scenes")
  for at, dropped in sent.scenes {
    rest = sent.scenes.filter(kept => kept.name != dropped.name)
    expect quotes.int_at("scenes.{at}.frees") == total - model.size_with(sent, rest)
  }

  pair = member.get("{show}/saving?scene={sent.scenes[0].name}&scene={sent.scenes[1].name}")
  expect pair.int_at("frees") == total - model.size_with(sent, sent.scenes[2..])
}

// Starts a show of the model's members, and uploads six pieces of this size, which no scene uses
// yet. This returns the organizer, the show's path and its model.
fn start_series(limit: Int, allowance: Int, size: Int) -> (TestClient, Text, Model) {
  (ann, show) = start_show(limit, each_with(allowance))
  first = manifest(
    List.filled_by(6, at => piece("p{at}", size)),
    List.filled_by(4, at => scene("s{at}", "ann", "")),
  )

  expect upload(ann, show, first).status() == 201
  (ann, show, Model { turns: find_turns(ann), last: first })
}

test "a series of builds is charged, quoted and refused as the model says" (seed: u64)
    with scenarios {
  with_server(() => {
    (limit, allowance, reserve) = (200, 48, 56)
    (ann, show, first) = start_series(limit, allowance, size: 35)
    var rng = random.new(seed), current = first
    for _ in 0..40 {
      sent = edited_at_random(edit rng, current.last)
      next = current.after(sent)
      blamed = model.names.filter(name => next.needed(name) > allowance)
      fits = model.size_with(sent, sent.scenes) <= limit
        and next.needed("reserve") <= reserve
        and blamed.is_empty()
      reply = upload(ann, show, sent)
      if fits {
        expect reply.status() == 201 and reply.body == ann.get(show).body
        current = next
      } else {
        expect reply.status() == 409
        expect model.names.filter(name => reply.contains("\"member\":\"{name}\"")) == blamed
      }

      // After a refusal, this shows that the accepted build's figures haven't changed.
      expect_to_match(ann, show, current)
    }
  })
}

fn allowances_in(report: Reply) -> Map<Text, Int> {
  var allowances: Map<Text, Int> = Map.of_pairs([("reserve", report.int_at("reserve.allowance"))])
  for at, name in model.names { allowances[name] = report.int_at("members.{at}.allowance") }
  allowances
}

// Compares a forecast with the reply to the upload that it foretold.
fn expect_to_come_true(forecast: Reply, reply: Reply) {
  if forecast.int_at("problems.size") > 0 {
    expect reply.status() == 409 and reply.json_at("problems") == forecast.json_at("problems")
  } else {
    for field in ["limit", "reachable", "reserve", "members"] {
      expect reply.json_at(field) == forecast.json_at(field)
    }
  }
}

test "a series of refused builds is forecast, planned and settled as the model says" (seed: u64)
    with scenarios {
  with_server(() => {
    (ann, show, first) = start_series(limit: 140, allowance: 35, size: 30)
    var rng = random.new(seed), current = first, sent = first.last
    var allowances = allowances_in(ann.get(show)), refusals = 0
    for _ in 0..25 {
      sent = edited_at_random(edit rng, sent)
      next = current.after(sent)
      reply = upload(ann, show, sent)
      if next.plan(allowances) == [] {
        expect reply.status() == 201
        current = next
        continue
      }

      refusals += 1
      forecast = ann.get("{show}/pending")
      expect reply.int_at("pending") == refusals and plan_in(forecast) == next.plan(allowances)
      expect_to_come_true(forecast, reply)
      expect_to_match(ann, "{show}/pending", next)
      if plan_in(forecast) is some(moves) and rng.below(3) > 0 {
        expect settle(ann, show, refusals, forecast.json_at("plan")).status() == 201
        for move in moves {
          allowances[move.from else "reserve"] -= move.bytes
          allowances[move.to else "reserve"] += move.bytes
        }

        current = next
      } else {
        less = current.after(Manifest { ..sent, scenes: sent.scenes[2..] })
        without = ann.get("{show}/pending?drop={sent.scenes[0].name}&drop={sent.scenes[1].name}")
        expect plan_in(without) == less.plan(allowances)
        expect_to_come_true(without, upload(ann, show, less.last))
        if plan_in(without) == [] { current = less } else { refusals += 1 }
      }

      expect allowances_in(ann.get(show)) == allowances
      expect_to_match(ann, show, current)
    }
  })
}

data Refused is Json { problems: List<Shortfall> = [] }

// The members are put in order of name, since the model has no other.
fn shortfalls_in(refusal: Reply) -> List<Shortfall> {
  json.decode<Refused>(refusal.body).problems.sorted_by(problem => problem.member else "")
}

test "among a series of builds, the limit changes as the model says" (seed: u64) with scenarios {
  with_server(() => {
    (ann, show, first) = start_series(limit: 200, allowance: 48, size: 30)
    var rng = random.new(seed), current = first, allowances = allowances_in(ann.get(show))
    for _ in 0..20 {
      next = current.after(edited_at_random(edit rng, current.last))
      fits = next.plan(allowances) == []
      expect upload(ann, show, next.last).status() == if fits { 201 } else { 409 }
      if fits { current = next }

      (limit, scale) = (100 + rng.below(200), rng.below(2) == 0)
      reply = if scale { scale_to(ann, show, limit) } else { change_limit(ann, show, limit) }
      changed = model.under_limit(allowances, limit, scale)
      short = current.shortfalls(changed)
      if short.is_empty() {
        expect reply.int_at("limit") == limit and reply.body == ann.get(show).body
        allowances = changed
      } else {
        expect reply.status() == 409 and reply.text_at("error") == "too_few_spare"
        expect shortfalls_in(reply) == if scale { short } else { [] }
      }

      expect allowances_in(ann.get(show)) == allowances
      expect_to_match(ann, show, current)
      if not fits {
        expect plan_in(ann.get("{show}/pending")) == next.plan(allowances)
        expect_to_match(ann, "{show}/pending", next)
      }
    }
  })
}

fn set_up_group(name: Str) -> Customer {
  (organizer, member, leaver) = (sign_up(name), sign_up("{name}-artist"), sign_up("{name}-leaver"))
  show = create_show(organizer, 1000, "{name} show")
  for role in ["artist", "leaver"] { _ = add_member(organizer, show, "{name}-{role}") }
  _ = give(organizer, show, "{name}-artist", 400)
  back = json.object().put("from", "{name}-artist").put("bytes", 10).finish()
  _ = organizer.post("{show}/transfers", back)
  (machine, _) = add_machine(organizer, show, "{name}-farm")
  (sine, noise) = ("{name}-sine", "{name}-noise")
  pieces = [piece(sine, 10), piece(noise, 10), piece("{name}-art", 100, "{sine} {noise}")]
  scenes = [scene("{name}-intro", "{name}-artist", "{name}-art {sine}")]
  _ = upload(organizer, show, manifest(pieces, scenes, "{sine} {noise}"))
  _ = member.get("{show}/saving?scene={name}-intro")

  // One refused build is settled, and another is left pending.
  more = scenes[..] + [scene("{name}-outro", "{name}-artist", "{name}-logo")]
  _ = upload(
    organizer,
    show,
    manifest(pieces[..] + [piece("{name}-logo", 300)], more, "{sine} {noise}"),
  )
  expect settle(organizer, show, 1, member.get("{show}/pending").json_at("plan")).status() == 201
  _ = upload(
    organizer,
    show,
    manifest(pieces[..] + [piece("{name}-logo", 350)], more, "{sine} {noise}"),
  )
  expect change_limit(organizer, show, 1100).status() == 200
  expect scale_to(organizer, show, 1150).status() == 200
  _ = member.get("{show}/pending?drop={name}-outro")
  _ = member.get("{show}/pending/saving?scene={name}-outro")
  Customer {
    people: [organizer, member, machine],
    leavers: [(leaver, organizer.new_request("DELETE", "{show}/members/{name}-leaver", ""))],
    refused: [
      (member, "POST DELETE /shows/:show/*"),
      (member, "GET /shows/:show/keys"),
      (machine, "/shows/* except /shows/:show/builds"),
    ],
  }
}

test "each route keeps groups apart" with scenarios {
  set_time_limit(5m)

  // Account names belong to no group, since one person may work on several groups' shows.
  access_test.run(with_server, set_up_group, [:shared_input("POST /shows/:show/members", "name")])
}

test "an outsider can't tell that a show exists, or what's in it" with scenarios {
  set_time_limit(5m)
  two_worlds.run(with_server, worlds => {
    (ann, bo, cy) = (sign_up("ann"), sign_up("bo"), sign_up("cy"))
    own = create_show(cy, 1000, "Quasar")
    _ = add_member(cy, own, "ann")
    (machine, _) = add_machine(cy, own)
    _ = worlds.secretly(owner: ann, outsiders: [cy, machine, anonymous()], () => {
      show = create_show(ann, 1000)
      _ = add_member(ann, show, "bo")
      for name in ["ann", "bo"] { _ = give(ann, show, name, 400) }
      _ = add_machine(ann, show, "rack")
      expect upload(ann, show, sample_build(70, 20)).status() == 201
      expect upload(ann, show, sample_build(70, 101)).status() == 409
      bo.get(show)
    })

    worlds.also_get(["/shows?limit=1"])
  })
}

test "a removed member learns nothing of later builds" with scenarios {
  set_time_limit(5m)
  two_worlds.run(with_server, worlds => {
    (ann, show) = start_show()
    bo = log_in("bo")
    expect ann.delete("{show}/members/bo").status() == 200
    _ = worlds.secretly(owner: ann, outsiders: [bo], () => {
      scenes = [scene("tunnel", "ann", "art")]
      accepted = upload(ann, show, manifest([piece("art", 70)], scenes))
      expect upload(ann, show, manifest([piece("art", 700)], scenes)).status() == 409
      accepted
    })

    worlds.also_get(["{show}/saving?scene=tunnel", "{show}/pending?drop=tunnel"])
  })
}

test "no sequence of requests breaks a rule" (seed: request_search.Seed) with scenarios {
  request_search.run(with_server, seed, set_up_group)
}
