// The keys that a show's build machine signs in with.
import server/scenarios { wait }
import ../samples { manifest, sample_build }
import ./helpers {
  add_machine, create_show, give, log_in, sign_up, start_show, upload, with_server,
}

with scenarios

test "a build machine's key only uploads, only to its show, and only until it's revoked" {
  with_server(() => {
    (ann, show) = start_show()
    bo = log_in("bo")
    (machine, key) = add_machine(ann, show)
    expect upload(machine, show, sample_build(70, 20)).status() == 201
    expect upload(machine, create_show(ann, 1000), manifest([], [])).status() == 404
    expect give(machine, show, "bo", 1).status() == 401 and machine.get(show).status() == 401
    expect bo.post("{show}/keys", `{"label":"mine"}`).status() == 403
    expect ann.get("{show}/keys").int_at("keys.size") == 1

    expect ann.delete(key).status() == 204
    expect upload(machine, show, sample_build(70, 20)).status() == 401
  })
}

test "an old session needs the password to make a key" {
  with_server(() => {
    (ann, show) = start_show()
    wait(11m)
    expect ann.post("{show}/keys", `{"label":"farm"}`).status() == 403
    expect ann.post("{show}/keys", `{"label":"farm","password":"ann password"}`).status() == 201
  })
}

test "only the organizer is told that a show has too many keys" {
  with_server(() => {
    (ann, show) = start_show()
    bo = log_in("bo")
    cy = sign_up("cy")
    for _ in 0..100 { _ = add_machine(ann, show) }
    body = `{"label":"one more"}`
    expect ann.post("{show}/keys", body).text_at("error") == "too_many_keys"
    expect cy.post("{show}/keys", body).body == cy.post("/shows/none/keys", body).body
    expect bo.post("{show}/keys", body).text_at("error") == "not_organizer"
  })
}
