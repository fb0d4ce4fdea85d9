// What a query may have in it.
import json
import server/scenarios { Reply, anonymous }
import ../samples { anns_piece, manifest, piece, scene }
import ./helpers {
  add_machine, sign_up, start_show, start_with_a_machine, start_with_a_swap, upload, with_server,
}

with scenarios

// Returns the name that the reply refuses as unknown.
fn unknown_name(reply: Reply) -> Text {
  expect reply.status() == 400 and reply.text_at("error") == "unknown_name"
  reply.text_at("field")
}

test "a read refuses a mistaken name in its query" {
  with_server(() => {
    (ann, machine, show) = start_with_a_machine()
    tunnel = manifest([piece("art", 300)], [scene("tunnel", "ann", "art")])
    expect upload(machine, show, tunnel).status() == 409
    expect ann.get("{show}/pending?drop=tunnel").int_at("reachable") == 0
    expect unknown_name(ann.get("{show}/pending?scene=tunnel")) == "scene"
    expect unknown_name(ann.get("{show}/pending/pieces?drop=tunnel")) == "drop"
    expect unknown_name(ann.get("{show}/pending/saving?scene=tunnel&scenes=logo")) == "scenes"
    expect unknown_name(ann.get("{show}/pieces?limt=1")) == "limt"
    expect ann.call("HEAD", "{show}/pieces?limt=1", "").status() == 400
    expect ann.call("HEAD", "{show}/pieces?%6cimit=1&", "").status() == 200
  })
}

test "a page's limit has a range, which is checked after the names" {
  with_server(() => {
    (ann, show) = start_show(1000, [])
    for target in ["{show}/pieces?limit=0", "{show}/pieces?limit=1001", "/shows?limit=201"] {
      refused = ann.get(target)
      expect refused.status() == 400 and refused.text_at("error") == "bad_request"
      expect refused.text_at("field") == "limit"
    }

    expect ann.get("/shows?limit=200").status() == 200
    expect unknown_name(ann.get("{show}/pieces?limit=0&b=1&a=1")) == "b"
  })
}

test "a write with a mistaken name in its query changes nothing" {
  with_server(() => {
    (ann, machine, show) = start_with_a_machine()
    expect unknown_name(ann.post("{show}/limit?scale=true", `{"limit":2000}`)) == "scale"
    expect unknown_name(machine.post("{show}/builds?dry=1", json.encode(anns_piece(30)))) == "dry"
    expect ann.get(show).int_at("limit") == 1000 and ann.get(show).int_at("build") == 0
  })
}

const query_names: List<Text> = [
  "from", "limit", "scene", "drop", "scale", "show", "Limit", "drop[]", "scene ",
]

// A route that reads a name refuses a value that isn't UTF-8. So whichever names a route takes, it
// has to blame the one that's sent.
test "no route about shows ignores a name in its query, or tells an outsider more for one" {
  with_server(() => {
    (ann, show) = start_with_a_swap()
    (outsider, (machine, machine_key)) = (sign_up("cy"), add_machine(ann, show))
    saved = ann.get(show).body
    for (method, pattern) in scenarios.served_routes() {
      if not pattern.starts_with("/shows") { continue }
      path = pattern
        .replace("/shows/:show/keys/:key", machine_key)
        .replace("/shows/:show", show)
        .replace(":name", "bo")
      for name in query_names {
        target = "{path}?{name.percent_encode()}=%ff"
        refused = ann.call(method, target, "")
        expect refused.status() == 400 and refused.text_at("field") == name
        expect outsider.call(method, target, "").body
          == outsider.call(method, target.replace(show, "/shows/none"), "").body
      }

      expect anonymous().call(method, "{path}?x", "").status() == 401
      expect machine.call(method, "{path}?x", "").status()
        == if path.ends_with("/builds") { 400 } else { 401 }
    }

    expect ann.get(show).body == saved and ann.get("{show}/keys").int_at("keys.size") == 1
  })
}
