// Who may see or change a show.
import json
import server/access_test { Customer }
import server/request_search
import server/scenarios { anonymous }
import server/two_worlds
import ../samples { manifest, piece, sample_build, scene }
import ./helpers {
  add_machine, add_member, change_limit, create_show, give, log_in, pending_reads, scale_to, settle,
  sign_up, start_show, upload, with_server,
}

with scenarios

test "only the organizer settles, and only members see a pending build" {
  with_server(() => {
    (ann, show) = start_show()
    bo = log_in("bo")
    (cy, (machine, _)) = (sign_up("cy"), add_machine(ann, show))
    if each(false, true) {
      expect upload(machine, show, sample_build(70, 101)).status() == 409
    }

    for path in pending_reads {
      expect machine.get("{show}/pending{path}").status() == 401
      hidden = cy.get("{show}/pending{path}")
      expect hidden.status() == 404 and hidden.body == cy.get("/shows/none/pending{path}").body
    }

    for transfers in ["[]", "7"] {
      expect settle(bo, show, 1, transfers).status() == 403
      expect settle(machine, show, 1, transfers).status() == 401
      hidden = settle(cy, show, 1, transfers)
      expect hidden.status() == 404 and hidden.body == settle(cy, "/shows/none", 1, transfers).body
    }
  })
}

test "only the organizer changes the limit" {
  with_server(() => {
    (ann, show) = start_show()
    bo = log_in("bo")
    (cy, (machine, _)) = (sign_up("cy"), add_machine(ann, show))
    for limit in [2000, 0] {
      expect change_limit(bo, show, limit).status() == 403
      expect change_limit(machine, show, limit).status() == 401
      hidden = change_limit(cy, show, limit)
      expect hidden.status() == 404 and hidden.body == change_limit(cy, "/shows/none", limit).body
    }

    expect ann.get(show).int_at("limit") == 1000
  })
}

fn set_up_group(name: Str) -> Customer {
  (organizer, member, leaver) = (sign_up(name), sign_up("{name}-artist"), sign_up("{name}-leaver"))
  show = create_show(organizer, 1000, "{name} show")
  for role in ["artist", "leaver"] { _ = add_member(organizer, show, "{name}-{role}") }
  _ = give(organizer, show, "{name}-artist", 400)
  back = json.object().put("from", "{name}-artist").put("bytes", 10).finish()
  _ = organizer.post("{show}/transfers", back)
  (machine, _) = add_machine(organizer, show, "{name}-farm")
  (sine, noise) = ("{name}-sine", "{name}-noise")
  pieces = [piece(sine, 10), piece(noise, 10), piece("{name}-art", 100, "{sine} {noise}")]
  scenes = [scene("{name}-intro", "{name}-artist", "{name}-art {sine}")]
  _ = upload(organizer, show, manifest(pieces, scenes, "{sine} {noise}"))
  _ = member.get("{show}/saving?scene={name}-intro")

  // One refused build is settled, and another is left pending.
  more = scenes[..] + [scene("{name}-outro", "{name}-artist", "{name}-logo")]
  _ = upload(
    organizer,
    show,
    manifest(pieces[..] + [piece("{name}-logo", 300)], more, "{sine} {noise}"),
  )
  expect settle(organizer, show, 1, member.get("{show}/pending").json_at("plan")).status() == 201
  _ = upload(
    organizer,
    show,
    manifest(pieces[..] + [piece("{name}-logo", 350)], more, "{sine} {noise}"),
  )
  expect change_limit(organizer, show, 1100).status() == 200
  expect scale_to(organizer, show, 1150).status() == 200
  _ = member.get("{show}/pending?drop={name}-outro")
  _ = member.get("{show}/pending/saving?scene={name}-outro")
  Customer {
    people: [organizer, member, machine],
    leavers: [(leaver, organizer.new_request("DELETE", "{show}/members/{name}-leaver", ""))],
    refused: [
      (member, "POST DELETE /shows/:show/*"),
      (member, "GET /shows/:show/keys"),
      (machine, "/shows/* except /shows/:show/builds"),
    ],
  }
}

test "each route keeps groups apart" {
  set_time_limit(5m)

  // Account names belong to no group, since one person may work on several groups' shows.
  access_test.run(with_server, set_up_group, [:shared_input("POST /shows/:show/members", "name")])
}

test "an outsider can't tell that a show exists, or what's in it" {
  set_time_limit(5m)
  two_worlds.run(with_server, worlds => {
    (ann, bo, cy) = (sign_up("ann"), sign_up("bo"), sign_up("cy"))
    own = create_show(cy, 1000, "Quasar")
    _ = add_member(cy, own, "ann")
    (machine, _) = add_machine(cy, own)
    _ = worlds.secretly(owner: ann, outsiders: [cy, machine, anonymous()], () => {
      show = create_show(ann, 1000)
      _ = add_member(ann, show, "bo")
      for name in ["ann", "bo"] { _ = give(ann, show, name, 400) }
      _ = add_machine(ann, show, "rack")
      expect upload(ann, show, sample_build(70, 20)).status() == 201
      expect upload(ann, show, sample_build(70, 101)).status() == 409
      bo.get(show)
    })

    worlds.also_get(["/shows?limit=1"])
  })
}

test "a removed member learns nothing of later builds" {
  set_time_limit(5m)
  two_worlds.run(with_server, worlds => {
    (ann, show) = start_show()
    bo = log_in("bo")
    expect ann.delete("{show}/members/bo").status() == 200
    _ = worlds.secretly(owner: ann, outsiders: [bo], () => {
      scenes = [scene("tunnel", "ann", "art")]
      accepted = upload(ann, show, manifest([piece("art", 70)], scenes))
      expect upload(ann, show, manifest([piece("art", 700)], scenes)).status() == 409
      accepted
    })

    worlds.also_get(["{show}/saving?scene=tunnel", "{show}/pending?drop=tunnel"])
  })
}

test "no sequence of requests breaks a rule" (seed: request_search.Seed) {
  request_search.run(with_server, seed, set_up_group)
}
