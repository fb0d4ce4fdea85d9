// Random series of builds, settlements and limits, compared with the model in src/model.tests.
import json { Json }
import random
import server/scenarios { Reply, TestClient }
import ../build { Manifest }
import ../model { Model, Shortfall }
import ../samples { manifest, piece, scene }
import ./helpers {
  ListedHold, ListedShare, add_members, change_limit, create_show, listed_lines, plan_in, scale_to,
  settle, start_show, upload, with_server,
}

with scenarios

// Up to `most` of the six pieces that `edited_at_random` uses.
fn random_names(edit rng: random.Rng, most: Size) -> Text {
  List.filled_by(rng.below(most + 1), _ => "p{rng.below(6)}").join(" ")
}

// Changes a few parts of a build. Some sizes are so small that they're nothing but odd bytes.
fn edited_at_random(edit rng: random.Rng, sent: Manifest) -> Manifest {
  var pieces = sent.pieces.sorted_by(piece => piece.name[..])
  var scenes = sent.scenes.sorted_by(scene => scene.name[..]), common = sent.common.join(" ")
  for _ in 0..=rng.below(3) {
    at = rng.below(11)
    match at {
      0..=5 => {
        size = rng.below(if rng.below(4) == 0 { 4 } else { 56 })
        pieces[at] = piece("p{at}", size, random_names(edit rng, 2))
      }
      6..=9 =>
        scenes[at - 6] = scene("s{at - 6}", model.names[rng.below(3)], random_names(edit rng, 2))
      else => common = random_names(edit rng, 1)
    }
  }

  // Pieces and scenes are known by their names, so their order must make no difference.
  rng.shuffle(edit pieces)
  rng.shuffle(edit scenes)
  manifest(pieces, scenes, common)
}

fn each_with(allowance: Int) -> List<(Str, Int)> { model.names.map(name => (name[..], allowance)) }

// Finds who takes each piece's first and second odd byte, in a show of its own where everyone
// shares every piece. The model then holds the server to that order, whatever the size and the
// users are.
fn find_turns(organizer: TestClient) -> Map<Text, List<Text>> {
  show = create_show(organizer, 100)
  add_members(organizer, show, each_with(10))
  scenes = model.names.map(name => scene(name, name, "p0 p1 p2 p3 p4 p5"))
  var turns = Map<Text, List<Text>>()
  for size in 1..=3 {
    _ = upload(organizer, show, manifest(List.filled_by(6, at => piece("p{at}", size)), scenes))
    for line in listed_lines(organizer, show) {
      edit order = turns.get_or_insert(line.name, [])
      for share in line.shares {
        if share.charged > 0 { order.push_unique(share.member) }
      }

      expect order.size == size
    }
  }

  turns
}

// Compares the report, the piece list and the quotes with the model.
fn expect_to_match(member: TestClient, show: Str, expected: Model) {
  sent = expected.last
  total = model.size_with(sent, sent.scenes)
  report = member.get(show)
  expect report.int_at("reachable") == total
  expect report.int_at("reserve.overhead") == model.size_with(sent, [])
  expect report.int_at("reserve.held") == expected.held_against("reserve")
  expect report.int_at("reserve.spare")
    == report.int_at("reserve.allowance") - expected.needed("reserve")
  for at, name in model.names {
    expect report.int_at("members.{at}.charged") == expected.charged(name)
    expect report.int_at("members.{at}.excused") == expected.excused_to(name)
    expect report.int_at("members.{at}.held") == expected.held_against(name)
    expect report.int_at("members.{at}.spare")
      == report.int_at("members.{at}.allowance") - expected.needed(name)
  }

  lines = listed_lines(member, show)
  expect lines.size == sent.pieces.size
  for at, line in lines {
    expect line.name == sent.pieces[at].name and line.size == sent.pieces[at].size
    expect line.shares.sorted_by(share => share.member[..]) == model.names.filter_map(name => {
      charged = try expected.price(name, line.name, line.size)
      ListedShare { member: name, charged, excused: expected.excused_of(name, line.name) }
    })

    holds = model.holders.map(holder => ListedHold {
      member: if holder == "reserve" { none } else { holder },
      bytes: expected.held_of(holder, line.name),
    })

    expect line.held == holds.filter(hold => hold.bytes > 0)
  }

  quotes = member.get("{show}/scenes")
  for at, dropped in sent.scenes {
    rest = sent.scenes.filter(kept => kept.name != dropped.name)
    expect quotes.int_at("scenes.{at}.frees") == total - model.size_with(sent, rest)
  }

  pair = member.get("{show}/saving?scene={sent.scenes[0].name}&scene={sent.scenes[1].name}")
  expect pair.int_at("frees") == total - model.size_with(sent, sent.scenes[2..])
}

// Starts a show of the model's members, and uploads six pieces of this size, which no scene uses
// yet. This returns the organizer, the show's path and its model.
fn start_series(limit: Int, allowance: Int, size: Int) -> (TestClient, Text, Model) {
  (ann, show) = start_show(limit, each_with(allowance))
  first = manifest(
    List.filled_by(6, at => piece("p{at}", size)),
    List.filled_by(4, at => scene("s{at}", "ann", "")),
  )

  expect upload(ann, show, first).status() == 201
  (ann, show, Model { turns: find_turns(ann), last: first })
}

test "a series of builds is charged, quoted and refused as the model says" (seed: u64) {
  with_server(() => {
    (limit, allowance, reserve) = (200, 48, 56)
    (ann, show, first) = start_series(limit, allowance, size: 35)
    var rng = random.new(seed), current = first
    for _ in 0..40 {
      sent = edited_at_random(edit rng, current.last)
      next = current.after(sent)
      blamed = model.names.filter(name => next.needed(name) > allowance)
      fits = model.size_with(sent, sent.scenes) <= limit
        and next.needed("reserve") <= reserve
        and blamed.is_empty()
      reply = upload(ann, show, sent)
      if fits {
        expect reply.status() == 201 and reply.body == ann.get(show).body
        current = next
      } else {
        expect reply.status() == 409
        expect model.names.filter(name => reply.contains("\"member\":\"{name}\"")) == blamed
      }

      // After a refusal, this shows that the accepted build's figures haven't changed.
      expect_to_match(ann, show, current)
    }
  })
}

fn allowances_in(report: Reply) -> Map<Text, Int> {
  var allowances: Map<Text, Int> = Map.of_pairs([("reserve", report.int_at("reserve.allowance"))])
  for at, name in model.names { allowances[name] = report.int_at("members.{at}.allowance") }
  allowances
}

// Compares a forecast with the reply to the upload that it foretold.
fn expect_to_come_true(forecast: Reply, reply: Reply) {
  if forecast.int_at("problems.size") > 0 {
    expect reply.status() == 409 and reply.json_at("problems") == forecast.json_at("problems")
  } else {
    for field in ["limit", "reachable", "reserve", "members"] {
      expect reply.json_at(field) == forecast.json_at(field)
    }
  }
}

test "a series of refused builds is forecast, planned and settled as the model says" (seed: u64) {
  with_server(() => {
    (ann, show, first) = start_series(limit: 140, allowance: 35, size: 30)
    var rng = random.new(seed), current = first, sent = first.last
    var allowances = allowances_in(ann.get(show)), refusals = 0
    for _ in 0..25 {
      sent = edited_at_random(edit rng, sent)
      next = current.after(sent)
      reply = upload(ann, show, sent)
      if next.plan(allowances) == [] {
        expect reply.status() == 201
        current = next
        continue
      }

      refusals += 1
      forecast = ann.get("{show}/pending")
      expect reply.int_at("pending") == refusals and plan_in(forecast) == next.plan(allowances)
      expect_to_come_true(forecast, reply)
      expect_to_match(ann, "{show}/pending", next)
      if plan_in(forecast) is some(moves) and rng.below(3) > 0 {
        expect settle(ann, show, refusals, forecast.json_at("plan")).status() == 201
        for move in moves {
          allowances[move.from else "reserve"] -= move.bytes
          allowances[move.to else "reserve"] += move.bytes
        }

        current = next
      } else {
        less = current.after(Manifest { ..sent, scenes: sent.scenes[2..] })
        without = ann.get("{show}/pending?drop={sent.scenes[0].name}&drop={sent.scenes[1].name}")
        expect plan_in(without) == less.plan(allowances)
        expect_to_come_true(without, upload(ann, show, less.last))
        if plan_in(without) == [] { current = less } else { refusals += 1 }
      }

      expect allowances_in(ann.get(show)) == allowances
      expect_to_match(ann, show, current)
    }
  })
}

data Refused is Json { problems: List<Shortfall> = [] }

// The members are put in order of name, since the model has no other.
fn shortfalls_in(refusal: Reply) -> List<Shortfall> {
  json.decode<Refused>(refusal.body).problems.sorted_by(problem => problem.member else "")
}

test "among a series of builds, the limit changes as the model says" (seed: u64) {
  with_server(() => {
    (ann, show, first) = start_series(limit: 200, allowance: 48, size: 30)
    var rng = random.new(seed), current = first, allowances = allowances_in(ann.get(show))
    for _ in 0..20 {
      next = current.after(edited_at_random(edit rng, current.last))
      fits = next.plan(allowances) == []
      expect upload(ann, show, next.last).status() == if fits { 201 } else { 409 }
      if fits { current = next }

      (limit, scale) = (100 + rng.below(200), rng.below(2) == 0)
      reply = if scale { scale_to(ann, show, limit) } else { change_limit(ann, show, limit) }
      changed = model.under_limit(allowances, limit, scale)
      short = current.shortfalls(changed)
      if short.is_empty() {
        expect reply.int_at("limit") == limit and reply.body == ann.get(show).body
        allowances = changed
      } else {
        expect reply.status() == 409 and reply.text_at("error") == "too_few_spare"
        expect shortfalls_in(reply) == if scale { short } else { [] }
      }

      expect allowances_in(ann.get(show)) == allowances
      expect_to_match(ann, show, current)
      if not fits {
        expect plan_in(ann.get("{show}/pending")) == next.plan(allowances)
        expect_to_match(ann, "{show}/pending", next)
      }
    }
  })
}
