// Adding and removing a show's members.
import json
import tasks
import server/scenarios { anonymous, as_user, wait }
import ../samples { manifest, piece, scene }
import ./helpers { add_member, create_show, give, log_in, sign_up, start_show, upload, with_server }

with scenarios

test "the organizer adds and removes members" {
  with_server(() => {
    (ann, show) = start_show()
    bo = log_in("bo")
    expect bo.get("/shows").text_at("shows.0.name") == "Nebula"
    expect add_member(ann, show, "BO").text_at("error") == "already_a_member"
    expect add_member(ann, show, "nobody").text_at("error") == "no_such_account"
    expect bo.delete("{show}/members/bo").status() == 403
    expect ann.delete("{show}/members/ann").text_at("error") == "is_organizer"

    expect ann.delete("{show}/members/bo").int_at("reserve.allowance") == 600
    expect bo.get(show).status() == 404 and bo.get("/shows").int_at("shows.size") == 0
    expect ann.delete("{show}/members/bo").status() == 404
  })
}

test "any name that can join can be added, given bytes, charged and removed" {
  with_server(() => {
    ann = sign_up("ann")
    show = create_show(ann, 1000)
    for name in ["Sc@rab", "bo@example.com", "kb^fr", "Åke", "the dude", "a%2Fb", "4+4?"] {
      login = json.object().put("name", name).put("password", "a long password").finish()
      member = as_user(name).with_login(anonymous().post("/join", login))
      expect add_member(ann, show, name).status() == 201
      expect give(ann, show, name, 70).status() == 200
      _ = upload(ann, show, manifest([piece("art", 70)], [scene("logo", name, "art")]))
      expect member.get(show).int_at("members.1.charged") == 70

      _ = upload(ann, show, manifest([], []))
      expect ann.delete("{show}/members/{name.percent_encode()}").status() == 200
      expect member.get(show).status() == 404
    }
  })
}

test "capitals don't matter in adding a member, but do from then on" {
  with_server(() => {
    (ann, show) = start_show(1000, [])
    _ = sign_up("bo")
    expect add_member(ann, show, "BO").text_at("members.1.name") == "bo"

    transfer = give(ann, show, "BO", 1)
    expect transfer.status() == 409 and transfer.text_at("error") == "not_a_member"
    build = upload(ann, show, manifest([], [scene("song", "BO", "")]))
    expect build.status() == 409 and build.text_at("error") == "not_a_member"
    expect build.text_at("field") == "scenes[0].owner"
    expect ann.delete("{show}/members/BO").status() == 404
  })
}

test "a show may have 32 members, and no more" {
  with_server(() => {
    ann = sign_up("ann")
    show = create_show(ann, 1000)
    for number in 2..=33 {
      wait(10m)  // Sign-ups from one address are limited.
      _ = sign_up("artist{number}")
    }

    for number in 2..=32 {
      expect add_member(ann, show, "artist{number}").status() == 201
    }

    expect add_member(ann, show, "artist33").text_at("error") == "too_many_members"
    expect ann.get(show).int_at("members.size") == 32
  })
}

test "a member isn't removed while a build with their scene is accepted" {
  with_server(() => {
    (ann, show) = start_show()
    statuses = simulate(only: [], () => tasks.map_index(2, i => {
      reply = if i == 0 {
        upload(ann, show, manifest([], [scene("blank", "bo", "")]))
      } else {
        ann.delete("{show}/members/bo")
      }

      reply.status()
    }))

    expect statuses == [201, 409] or statuses == [409, 200]
  })
}
