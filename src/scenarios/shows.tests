// Making, listing and deleting shows.
import server/scenarios { anonymous }
import ../samples { sample_build }
import ./helpers { add_machine, create_show, log_in, sign_up, start_show, upload, with_server }

with scenarios

test "a show needs an account, a name and a positive limit" {
  with_server(() => {
    ann = sign_up("ann")
    expect ann.post("/shows", `{"name":"Nebula","limit":4096}`).int_at("limit") == 4096
    expect ann.post("/shows", `{"name":"","limit":4096}`).status() == 400
    expect ann.post("/shows", `{"name":"Nebula","limit":0}`).status() == 400
    expect anonymous().post("/shows", `{"name":"Nebula","limit":4096}`).status() == 401
  })
}

test "a new show's bytes are all in reserve, and only its organizer sees it" {
  with_server(() => {
    (ann, bo) = (sign_up("ann"), sign_up("bo"))
    show = create_show(ann, 4096)
    expect ann.get(show).json_at("reserve")
      == `{"allowance":4096,"overhead":0,"held":0,"spare":4096}`
    expect ann.get(show).json_at("members")
      == `[{"name":"ann","is_organizer":true,"allowance":0,"charged":0,"excused":0,"held":0,"spare":0}]`
    expect bo.get(show).status() == 404 and bo.get("/shows").int_at("shows.size") == 0
  })
}

test "shows are listed a page at a time" {
  with_server(() => {
    ann = sign_up("ann")
    for name in ["a", "b", "c"] { _ = create_show(ann, 256, name) }
    first = ann.get("/shows?limit=2")
    expect first.int_at("shows.size") == 2
    expect ann.get("/shows?from={first.text_at("next")}").text_at("shows.0.name") == "c"
  })
}

test "deleting a show ends its keys, and makes room for another show" {
  with_server(() => {
    (ann, show) = start_show()
    bo = log_in("bo")
    (machine, _) = add_machine(ann, show)
    expect upload(machine, show, sample_build(70, 20)).status() == 201
    for _ in 1..20 { _ = create_show(ann, 256) }
    expect ann.post("/shows", `{"name":"One more","limit":256}`).status() == 409

    expect bo.delete(show).status() == 403
    expect ann.delete(show).status() == 204
    expect bo.get(show).status() == 404
    expect upload(machine, show, sample_build(70, 20)).status() == 401
    expect ann.post("/shows", `{"name":"One more","limit":256}`).status() == 201
  })
}
