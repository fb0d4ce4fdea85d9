// Writes that are sent again under an `idempotency-key`.
import json
import random
import tasks
import server/scenarios { Call, Reply, TestClient, kill, start, wait }
import ../model { Keys, Sent }
import ../samples { anns_piece, manifest, piece, used }
import ./helpers {
  add_machine, add_member, change_limit, create_show, give, pending_of, scale_to, settle, sign_up,
  start_show, start_with_a_machine, under_key, upload, with_server,
}

with scenarios

test "a keyed upload runs again after a refusal, and never once it's accepted" {
  with_server(() => {
    (ann, show) = start_show(1000, [("ann", 100)])
    keyed = ann.with_header("idempotency-key", "nightly")
    for number in 1..=2 {
      expect upload(keyed, show, anns_piece(300)).int_at("pending") == number
    }

    expect give(ann, show, "ann", 200).int_at("pending") == 2
    accepted = upload(keyed, show, anns_piece(300))
    expect accepted.int_at("build") == 1

    // Her build no longer fits, but its repeat isn't judged again.
    expect upload(ann, show, anns_piece(10)).status() == 201
    expect ann.post("{show}/transfers", `{"from":"ann","bytes":200}`).status() == 200
    expect upload(keyed, show, anns_piece(300)).body == accepted.body
    expect upload(keyed, show, anns_piece(301)).text_at("error") == "key_reused"
    expect pending_of(ann, show) is none
  })
}

// Settles with this many bytes from the reserve for Ann.
fn settle_for_ann(ann: TestClient, show: Str, pending: Int, bytes: Int) -> Reply {
  settle(ann, show, pending, "[{json.object().put("to", "ann").put("bytes", bytes).finish()}]")
}

test "a late repeat of a settled upload gets the settlement's report, and changes nothing" {
  with_server(() => {
    (ann, machine, show) = start_with_a_machine()
    k1 = under_key(machine, "k1")
    expect upload(k1, show, anns_piece(300)).int_at("pending") == 1
    settled = settle_for_ann(ann, show, 1, 200)
    expect settled.int_at("build") == 1 and settled.int_at("reachable") == 300
    expect upload(under_key(machine, "k2"), show, anns_piece(250)).int_at("build") == 2

    for since in ["a newer build", "a restart", "a transfer"] {
      if since == "a restart" {
        kill()
        start([])
      } else if since == "a transfer" {
        expect ann.post("{show}/transfers", `{"from":"ann","bytes":50}`).status() == 200
      }

      repeat = upload(k1, show, anns_piece(300))
      expect repeat.status() == 201 and repeat.body == settled.body
      expect repeat.header("x-already-done") == "1"
      expect ann.get(show).int_at("build") == 2 and ann.get(show).int_at("reachable") == 250
      expect pending_of(ann, show) is none
    }

    other = upload(k1, show, anns_piece(90))
    expect other.status() == 409 and other.text_at("error") == "key_reused"
    expect other.header("x-key-conflict") == "key_reused"
  })
}

test "a pending build keeps its upload's key through a retry and a restart" {
  with_server(() => {
    (ann, machine, show) = start_with_a_machine()
    k1 = under_key(machine, "k1")
    for number in 1..=2 {
      expect upload(k1, show, anns_piece(300)).int_at("pending") == number
    }

    kill()
    start([])
    expect settle_for_ann(ann, show, 2, 200).status() == 201
    third = upload(k1, show, anns_piece(300))
    expect third.status() == 201 and third.int_at("build") == 1
    expect ann.get(show).int_at("build") == 1
  })
}

test "a refused upload runs again if another's pending build was settled" {
  with_server(() => {
    (ann, machine, show) = start_with_a_machine()
    k1 = under_key(machine, "k1")
    expect upload(k1, show, anns_piece(300)).int_at("pending") == 1
    expect upload(under_key(machine, "k2"), show, anns_piece(280)).int_at("pending") == 2
    expect settle_for_ann(ann, show, 2, 180).status() == 201

    again = upload(k1, show, anns_piece(300))
    expect again.int_at("pending") == 3
    expect again.json_at("problems")
      == `[{"kind":"over_allowance","member":"ann","needed":300,"allowed":280}]`
    expect give(ann, show, "ann", 20).status() == 200
    expect upload(k1, show, anns_piece(300)).int_at("build") == 2
  })
}

test "a refused upload runs again if its settlement was refused too" {
  with_server(() => {
    (ann, show) = start_show(1000, [("ann", 100)])
    k1 = under_key(ann, "k1")
    expect upload(k1, show, anns_piece(300)).int_at("pending") == 1
    short = settle_for_ann(ann, show, 1, 199)
    expect short.status() == 409 and short.text_at("error") == "over_budget"
    expect short.int_at("pending") == 1

    again = upload(k1, show, anns_piece(300))
    expect again.status() == 409 and again.int_at("pending") == 2
  })
}

test "a repeat runs again from another build machine's key, or after a day" {
  with_server(() => {
    (ann, machine, show) = start_with_a_machine()
    (farm, rack) = (under_key(machine, "k1"), under_key(add_machine(ann, show, "rack").0, "k1"))
    expect upload(farm, show, anns_piece(50)).int_at("build") == 1
    expect upload(rack, show, anns_piece(50)).int_at("build") == 2
    wait(24h - 1m)
    expect upload(farm, show, anns_piece(50)).int_at("build") == 1
    wait(2m)
    expect upload(farm, show, anns_piece(50)).int_at("build") == 3
  })
}

test "a settled upload's day starts at the settlement, and its receipt is then removed" {
  with_server(() => {
    (ann, machine, show) = start_with_a_machine()
    k1 = under_key(machine, "k1")
    expect upload(k1, show, anns_piece(300)).int_at("pending") == 1
    wait(30h)
    expect settle_for_ann(ann, show, 1, 200).status() == 201
    wait(24h - 1m)
    expect upload(k1, show, anns_piece(300)).int_at("build") == 1
    wait(2m)
    expect scenarios.stored_rows("receipts").is_empty()
    expect upload(k1, show, anns_piece(300)).int_at("build") == 2
  })
}

test "an organizer who settles her upload under its own key can repeat either" {
  with_server(() => {
    (ann, show) = start_show(1000, [("ann", 100)])
    k1 = under_key(ann, "k1")
    expect upload(k1, show, anns_piece(300)).int_at("pending") == 1
    settled = settle_for_ann(k1, show, 1, 200)
    expect upload(k1, show, anns_piece(300)).body == settled.body
    expect settle_for_ann(k1, show, 1, 200).body == settled.body
    expect ann.get(show).body == settled.body
  })
}

// Sends the request, and expects it to leave the show as it was.
fn send_for_nothing(call: Call, member: TestClient, show: Str) -> Reply {
  before = member.get(show).body
  reply = call.send()
  expect member.get(show).body == before
  reply
}

test "in any series of writes, a key stands for its sender's first request for a day" (seed: u64) {
  with_server(() => {
    (ann, machine, show) = start_with_a_machine()
    senders = [ann, machine, add_machine(ann, show, "rack").0]
    var rng = random.new(seed), keys = Keys {}, pending: Sent? = none
    for _ in 0..60 {
      report = ann.get(show)
      (allowance, spare) = (report.int_at("members.0.allowance"), report.int_at("members.0.spare"))
      size = 100 + 100 * rng.below(3)
      (sender, route, body) = match rng.below(12) {
        0..=5 => (rng.below(3), "builds", json.encode(anns_piece(size)))
        6..=8 if pending_of(ann, show) is some(number) => {
          plan = ann.get("{show}/pending").json_at("plan")
          (0, "pending/accept", "\{\"pending\":{number},\"transfers\":{plan}}")
        }
        6..=9 if spare > 0 =>
          (0, "transfers", json.object().put("from", "ann").put("bytes", spare).finish())
        10 => {
          wait(13h, jumps: 1)
          keys.hour += 13
          continue
        }
        else => (rng.below(3), "builds", json.encode(anns_piece(size)))
      }

      sent = Sent { sender, key: rng.below(5), request: "{route} {body}" }
      client = if sent.key == 0 {
        senders[sender]
      } else {
        under_key(senders[sender], "k{sent.key}")
      }

      call = client.new_request("POST", "{show}/{route}", body)
      if keys.first_reply(sent) is some(first) {
        repeat = send_for_nothing(call, ann, show)
        expect repeat.body == first
          and repeat.status() == if route == "transfers" { 200 } else { 201 }
      } else if keys.is_used(sent) {
        expect send_for_nothing(call, ann, show).text_at("error") == "key_reused"
      } else if route == "builds" and size > allowance {
        expect call.send().text_at("error") == "over_budget"
        pending = sent
      } else {
        reply = call.send()
        expect reply.body == ann.get(show).body
        expect reply.int_at("build")
          == report.int_at("build") + if route == "transfers" { 0 } else { 1 }
        keys.add(sent, reply.body)
        if route == "pending/accept" { keys.add(pending else panic("one was refused"), reply.body) }
      }
    }
  })
}

test "no other write can have a settled upload's key" {
  with_server(() => {
    (ann, show) = start_show(1000, [("ann", 100), ("bo", 0)])
    (_, (_, machine_key)) = (sign_up("cy"), add_machine(ann, show))
    (k1, other_show) = (under_key(ann, "k1"), create_show(ann, 1000))
    expect upload(k1, show, anns_piece(300)).status() == 409
    expect settle_for_ann(ann, show, 1, 200).status() == 201
    expect upload(ann, show, anns_piece(400)).status() == 409

    saved = scenarios.stored_rows("shows")
    replies = [
      k1.post("/shows", `{"name":"Quasar","limit":256}`),
      upload(k1, other_show, manifest([], [])),
      upload(k1, show, anns_piece(500)),
      settle_for_ann(k1, show, 2, 100),
      add_member(k1, show, "cy"),
      k1.delete("{show}/members/bo"),
      give(k1, show, "bo", 1),
      change_limit(k1, show, 2000),
      k1.post("{show}/keys", `{"label":"rack"}`),
      k1.delete(machine_key),
      k1.delete(show),
    ]

    for reply in replies {
      expect reply.status() == 409 and reply.text_at("error") == "key_reused"
    }

    expect scenarios.stored_rows("shows") == saved
      and ann.get("{show}/keys").int_at("keys.size") == 1
  })
}

test "a settled upload's key is checked between a build's form and its owners, and outlasts its show" {
  with_server(() => {
    (ann, show) = start_show(1000, [("ann", 100)])
    k2 = under_key(ann, "k2")
    expect upload(k2, show, anns_piece(300)).status() == 409
    expect settle_for_ann(ann, show, 1, 200).status() == 201

    dangling = upload(k2, show, manifest([piece("a", 1, "b")], []))
    expect dangling.status() == 400 and dangling.text_at("error") == "unknown_piece"
    strangers = upload(k2, show, used([("art", 1, "cy")]))
    expect strangers.status() == 409 and strangers.text_at("error") == "key_reused"

    expect ann.delete(show).status() == 204
    new_show = k2.post("/shows", `{"name":"Quasar","limit":256}`)
    expect new_show.status() == 409 and new_show.text_at("error") == "key_reused"
  })
}

test "whatever fails, a repeat that arrives with the settlement isn't accepted as well" {
  with_server(() => {
    (ann, machine, show) = start_with_a_machine()
    k1 = under_key(machine, "k1")
    expect upload(k1, show, anns_piece(300)).int_at("pending") == 1
    replies = simulate(() => tasks.map_index(2, i => {
      if i == 0 { upload(k1, show, anns_piece(300)) } else { settle_for_ann(ann, show, 1, 200) }
    }))

    // The repeat may have come first, and taken the next pending number.
    if pending_of(ann, show) is some(number) {
      expect replies.all(reply => reply.end is not :status(201))
      expect settle_for_ann(ann, show, number, 200).status() == 201
    }

    settled = ann.get(show)
    expect settled.int_at("build") == 1 and upload(k1, show, anns_piece(300)).body == settled.body
    expect replies.all(reply => reply.end is not :status(201) or reply.body == settled.body)
    expect ann.get(show).body == settled.body
  })
}

test "an upload and a transfer at once under one key aren't both done" {
  with_server(() => {
    (ann, show) = start_show(1000, [("ann", 100)])
    k1 = under_key(ann, "k1")

    // Only the transfer would make the build fit, and it uses up the key.
    replies = simulate(only: [], () => tasks.map_index(2, i => {
      if i == 0 { upload(k1, show, anns_piece(300)) } else { give(k1, show, "ann", 200) }
    }))

    expect replies[0].text_at("error") is "over_budget" | "key_reused"
    expect replies[1].status() == 200 and ann.get(show).int_at("build") == 0
  })
}

test "an upload isn't left pending once its twin has been accepted" {
  with_server(() => {
    (ann, machine, show) = start_with_a_machine()
    k1 = under_key(machine, "k1")

    // The build fits only between the two transfers.
    replies = simulate(only: [], () => tasks.map_index(2, i => {
      if i == 0 { return upload(k1, show, anns_piece(300)) }
      expect give(ann, show, "ann", 200).status() == 200
      twin = upload(k1, show, anns_piece(300))
      expect upload(machine, show, anns_piece(100)).int_at("build") == 2
      expect ann.post("{show}/transfers", `{"from":"ann","bytes":200}`).status() == 200
      twin
    }))

    expect replies[1].int_at("build") == 1 and pending_of(ann, show) is none
    expect replies[0].body == replies[1].body or replies[0].int_at("pending") == 1
  })
}

test "a repeat gets its first reply after an owner of its scenes is removed" {
  with_server(() => {
    (ann, show) = start_show(1000, [("ann", 300), ("bo", 300)])
    (machine, _) = add_machine(ann, show)
    (k1, both) = (under_key(machine, "k1"), used([("n", 600, "ann bo")]))
    first = upload(k1, show, both)
    expect upload(machine, show, used([("n", 600, "ann")])).status() == 201
    expect ann.delete("{show}/members/bo").status() == 200

    repeat = upload(k1, show, both)
    expect repeat.status() == 201 and repeat.body == first.body and first.int_at("build") == 1
    refused = upload(under_key(machine, "k2"), show, both)
    expect refused.status() == 409 and refused.text_at("error") == "not_a_member"
    expect ann.get(show).int_at("build") == 2
  })
}

type Event = lose_bo | lose_allowance | cut_limit | refuse_build | restart

test "whatever has happened to a show, an upload's key comes before any refusal of its build" (
  is_settled: Bool,
  events: List<Event>,
) {
  with_server(() => {
    (ann, show) = start_show(1000, [("ann", if is_settled { 100 } else { 300 }), ("bo", 300)])
    (machine, machine_key) = add_machine(ann, show)
    (k1, both) = (under_key(machine, "k1"), used([("n", 600, "ann bo")]))
    var first = upload(k1, show, both)
    if is_settled { first = settle_for_ann(ann, show, 1, 200) }
    expect upload(machine, show, manifest([], [])).int_at("build") == 2

    for event in events.first_items(6) {
      match event {
        :lose_bo => _ = ann.delete("{show}/members/bo")
        :lose_allowance => _ = ann.post("{show}/transfers", `{"from":"ann","bytes":1}`)
        :cut_limit => _ = scale_to(ann, show, 500)
        :refuse_build => _ = upload(machine, show, anns_piece(2000))
        :restart => {
          kill()
          start([])
        }
      }

      before = ann.get(show).body
      repeat = upload(k1, show, both)
      expect repeat.status() == 201 and repeat.body == first.body
      expect upload(k1, show, used([("n", 601, "ann bo")])).text_at("error") == "key_reused"
      expect ann.get(show).body == before
    }

    expect ann.delete(machine_key).status() == 204 and upload(k1, show, both).status() == 401
  })
}

test "a repeat is refused once its show is deleted" {
  with_server(() => {
    (ann, machine, show) = start_with_a_machine()
    (by_ann, by_machine) = (under_key(ann, "k1"), under_key(machine, "k1"))
    for at, sender in [by_ann, by_machine] {
      expect upload(sender, show, anns_piece(101 + at)).status() == 409
      expect settle_for_ann(ann, show, at + 1, 1).status() == 201
    }

    expect ann.delete(show).status() == 204
    expect upload(by_ann, show, anns_piece(101)).status() == 404
    expect upload(by_machine, show, anns_piece(102)).status() == 401
  })
}
