// These tests run the real server on a simulated network, disk and clock.
import json
import server/access_test { Customer }
import server/request_search
import server/scenarios { Reply, anonymous, as_user, start }
import server/two_worlds
import ./samples { anns_piece, manifest, piece, sample_build, scene }
import ./scenarios/helpers {
  add_machine, add_member, change_limit, create_show, give, log_in, pending_reads, scale_to, settle,
  sign_up, start_show, start_with_a_machine, start_with_a_swap, under_key, upload, with_server,
}

test "only the organizer settles, and only members see a pending build" with scenarios {
  with_server(() => {
    (ann, show) = start_show()
    bo = log_in("bo")
    (cy, (machine, _)) = (sign_up("cy"), add_machine(ann, show))
    if each(false, true) {
      expect upload(machine, show, sample_build(70, 101)).status() == 409
    }

    for path in pending_reads {
      expect machine.get("{show}/pending{path}").status() == 401
      hidden = cy.get("{show}/pending{path}")
      expect hidden.status() == 404 and hidden.body == cy.get("/shows/none/pending{path}").body
    }

    for transfers in ["[]", "7"] {
      expect settle(bo, show, 1, transfers).status() == 403
      expect settle(machine, show, 1, transfers).status() == 401
      hidden = settle(cy, show, 1, transfers)
      expect hidden.status() == 404 and hidden.body == settle(cy, "/shows/none", 1, transfers).body
    }
  })
}

test "only the organizer changes the limit" with scenarios {
  with_server(() => {
    (ann, show) = start_show()
    bo = log_in("bo")
    (cy, (machine, _)) = (sign_up("cy"), add_machine(ann, show))
    for limit in [2000, 0] {
      expect change_limit(bo, show, limit).status() == 403
      expect change_limit(machine, show, limit).status() == 401
      hidden = change_limit(cy, show, limit)
      expect hidden.status() == 404 and hidden.body == change_limit(cy, "/shows/none", limit).body
    }

    expect ann.get(show).int_at("limit") == 1000
  })
}

// This was saved before there were receipts. The machine's upload of Bo's song was accepted under
// k1, the next build had no scenes, and Bo was removed.
const old_files = embed "../test/old_keys/"

test "an upload from before receipts gets its first reply after an owner is removed"
    with scenarios {
  paths = old_files.map(((name, _)) => "data/{name}")
  files = List.filled_by(paths.size, at => (paths[at][..], old_files[at].1))
  scenarios.run(main, autostart: false, files: files, () => {
    scenarios.move_clock(Moment.from_seconds(1_799_358_000) - Clock.now())  // just after the save
    start([])
    machine =
      as_user("farm").with_header("authorization", "Bearer [REDACTED]")
    song = `{"pieces":[],"scenes":[{"name":"song","owner":"bo","roots":[]}]}`
    repeat = under_key(machine, "k1").post("/shows/066481a1ffca70e8a7fdfa1a97be02dd/builds", song)
    expect repeat.status() == 201 and repeat.int_at("build") == 1
  })
}

// Returns the name that the reply refuses as unknown.
fn unknown_name(reply: Reply) -> Text {
  expect reply.status() == 400 and reply.text_at("error") == "unknown_name"
  reply.text_at("field")
}

test "a read refuses a mistaken name in its query" with scenarios {
  with_server(() => {
    (ann, machine, show) = start_with_a_machine()
    tunnel = manifest([piece("art", 300)], [scene("tunnel", "ann", "art")])
    expect upload(machine, show, tunnel).status() == 409
    expect ann.get("{show}/pending?drop=tunnel").int_at("reachable") == 0
    expect unknown_name(ann.get("{show}/pending?scene=tunnel")) == "scene"
    expect unknown_name(ann.get("{show}/pending/pieces?drop=tunnel")) == "drop"
    expect unknown_name(ann.get("{show}/pending/saving?scene=tunnel&scenes=logo")) == "scenes"
    expect unknown_name(ann.get("{show}/pieces?limt=1")) == "limt"
    expect ann.call("HEAD", "{show}/pieces?limt=1", "").status() == 400
    expect ann.call("HEAD", "{show}/pieces?%6cimit=1&", "").status() == 200
  })
}

test "a write with a mistaken name in its query changes nothing" with scenarios {
  with_server(() => {
    (ann, machine, show) = start_with_a_machine()
    expect unknown_name(ann.post("{show}/limit?scale=true", `{"limit":2000}`)) == "scale"
    expect unknown_name(machine.post("{show}/builds?dry=1", json.encode(anns_piece(30)))) == "dry"
    expect ann.get(show).int_at("limit") == 1000 and ann.get(show).int_at("build") == 0
  })
}

const query_names: List<Text> = [
  "from", "limit", "scene", "drop", "scale", "show", "Limit", "drop[]", "scene ",
]

// A route that reads a name refuses a value that isn't UTF-8. So whichever names a route takes, it
// has to blame the one that's sent.
test "no route about shows ignores a name in its query, or tells an outsider more for one"
    with scenarios {
  with_server(() => {
    (ann, show) = start_with_a_swap()
    (outsider, (machine, machine_key)) = (sign_up("cy"), add_machine(ann, show))
    saved = ann.get(show).body
    for (method, pattern) in scenarios.served_routes() {
      if not pattern.starts_with("/shows") { continue }
      path = pattern
        .replace("/shows/:show/keys/:key", machine_key)
        .replace("/shows/:show", show)
        .replace(":name", "bo")
      for name in query_names {
        target = "{path}?{name.percent_encode()}=%ff"
        refused = ann.call(method, target, "")
        expect refused.status() == 400 and refused.text_at("field") == name
        expect outsider.call(method, target, "").body
          == outsider.call(method, target.replace(show, "/shows/none"), "").body
      }

      expect anonymous().call(method, "{path}?x", "").status() == 401
      expect machine.call(method, "{path}?x", "").status()
        == if path.ends_with("/builds") { 400 } else { 401 }
    }

    expect ann.get(show).body == saved and ann.get("{show}/keys").int_at("keys.size") == 1
  })
}

fn set_up_group(name: Str) -> Customer {
  (organizer, member, leaver) = (sign_up(name), sign_up("{name}-artist"), sign_up("{name}-leaver"))
  show = create_show(organizer, 1000, "{name} show")
  for role in ["artist", "leaver"] { _ = add_member(organizer, show, "{name}-{role}") }
  _ = give(organizer, show, "{name}-artist", 400)
  back = json.object().put("from", "{name}-artist").put("bytes", 10).finish()
  _ = organizer.post("{show}/transfers", back)
  (machine, _) = add_machine(organizer, show, "{name}-farm")
  (sine, noise) = ("{name}-sine", "{name}-noise")
  pieces = [piece(sine, 10), piece(noise, 10), piece("{name}-art", 100, "{sine} {noise}")]
  scenes = [scene("{name}-intro", "{name}-artist", "{name}-art {sine}")]
  _ = upload(organizer, show, manifest(pieces, scenes, "{sine} {noise}"))
  _ = member.get("{show}/saving?scene={name}-intro")

  // One refused build is settled, and another is left pending.
  more = scenes[..] + [scene("{name}-outro", "{name}-artist", "{name}-logo")]
  _ = upload(
    organizer,
    show,
    manifest(pieces[..] + [piece("{name}-logo", 300)], more, "{sine} {noise}"),
  )
  expect settle(organizer, show, 1, member.get("{show}/pending").json_at("plan")).status() == 201
  _ = upload(
    organizer,
    show,
    manifest(pieces[..] + [piece("{name}-logo", 350)], more, "{sine} {noise}"),
  )
  expect change_limit(organizer, show, 1100).status() == 200
  expect scale_to(organizer, show, 1150).status() == 200
  _ = member.get("{show}/pending?drop={name}-outro")
  _ = member.get("{show}/pending/saving?scene={name}-outro")
  Customer {
    people: [organizer, member, machine],
    leavers: [(leaver, organizer.new_request("DELETE", "{show}/members/{name}-leaver", ""))],
    refused: [
      (member, "POST DELETE /shows/:show/*"),
      (member, "GET /shows/:show/keys"),
      (machine, "/shows/* except /shows/:show/builds"),
    ],
  }
}

test "each route keeps groups apart" with scenarios {
  set_time_limit(5m)

  // Account names belong to no group, since one person may work on several groups' shows.
  access_test.run(with_server, set_up_group, [:shared_input("POST /shows/:show/members", "name")])
}

test "an outsider can't tell that a show exists, or what's in it" with scenarios {
  set_time_limit(5m)
  two_worlds.run(with_server, worlds => {
    (ann, bo, cy) = (sign_up("ann"), sign_up("bo"), sign_up("cy"))
    own = create_show(cy, 1000, "Quasar")
    _ = add_member(cy, own, "ann")
    (machine, _) = add_machine(cy, own)
    _ = worlds.secretly(owner: ann, outsiders: [cy, machine, anonymous()], () => {
      show = create_show(ann, 1000)
      _ = add_member(ann, show, "bo")
      for name in ["ann", "bo"] { _ = give(ann, show, name, 400) }
      _ = add_machine(ann, show, "rack")
      expect upload(ann, show, sample_build(70, 20)).status() == 201
      expect upload(ann, show, sample_build(70, 101)).status() == 409
      bo.get(show)
    })

    worlds.also_get(["/shows?limit=1"])
  })
}

test "a removed member learns nothing of later builds" with scenarios {
  set_time_limit(5m)
  two_worlds.run(with_server, worlds => {
    (ann, show) = start_show()
    bo = log_in("bo")
    expect ann.delete("{show}/members/bo").status() == 200
    _ = worlds.secretly(owner: ann, outsiders: [bo], () => {
      scenes = [scene("tunnel", "ann", "art")]
      accepted = upload(ann, show, manifest([piece("art", 70)], scenes))
      expect upload(ann, show, manifest([piece("art", 700)], scenes)).status() == 409
      accepted
    })

    worlds.also_get(["{show}/saving?scene=tunnel", "{show}/pending?drop=tunnel"])
  })
}

test "no sequence of requests breaks a rule" (seed: request_search.Seed) with scenarios {
  request_search.run(with_server, seed, set_up_group)
}
