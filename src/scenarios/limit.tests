// Changing a show's limit, with or without scaling.
import tasks
import server/scenarios { Reply, TestClient, kill, start }
import ../build { Manifest }
import ../samples { anns_piece, used }
import ./helpers {
  change_limit, create_show, each_member, give, move_bytes, plan_in, scale_to, settle, standing,
  start_show, start_with_a_leaver, upload, with_server,
}

with scenarios

fn own_pieces(tune: Int) -> Manifest {
  used([("main", 100, "common"), ("art", 300, "ann"), ("tune", tune, "bo")])
}

// Ann and Bo have 400 each of 1,000. She uses 300, he uses 350, and the overhead is 100.
fn start_with_own_pieces() -> (TestClient, Text) {
  (ann, show) = start_show()
  expect upload(ann, show, own_pieces(350)).status() == 201
  (ann, show)
}

test "the reserve gains or loses a change of limit, which outlasts a restart" {
  with_server(() => {
    (ann, show) = start_with_own_pieces()
    members = ann.get(show).json_at("members")
    raised = change_limit(ann, show, 1500)
    expect raised.status() == 200 and raised.int_at("limit") == 1500 and raised.int_at("build") == 1
    expect raised.json_at("reserve") == `{"allowance":700,"overhead":100,"held":0,"spare":600}`
    expect raised.json_at("members") == members

    cut = change_limit(ann, show, 950)
    expect cut.json_at("reserve") == `{"allowance":150,"overhead":100,"held":0,"spare":50}`
    expect cut.int_at("limit") == 950 and cut.json_at("members") == members
    kill()
    start([])
    expect ann.get(show).body == cut.body
  })
}

test "a cut can't take the bytes that pay for the overhead" {
  with_server(() => {
    (ann, show) = start_with_own_pieces()
    before = ann.get(show)
    for limit in [1, 799, 800, 899] {
      refused = change_limit(ann, show, limit)
      expect refused.status() == 409 and refused.text_at("error") == "too_few_spare"
      expect refused.text_at("message") == "only 100 bytes are spare"
    }

    expect ann.get(show).body == before.body
    expect change_limit(ann, show, 900).int_at("reserve.spare") == 0
    expect upload(ann, show, own_pieces(350)).status() == 201
  })
}

test "a cut can't take the bytes that are held against the reserve" {
  with_server(() => {
    (ann, show) = start_with_a_leaver()
    expect ann.delete("{show}/members/bo").int_at("reserve.held") == 300
    expect change_limit(ann, show, 599).text_at("error") == "too_few_spare"
    expect change_limit(ann, show, 600).json_at("reserve")
      == `{"allowance":300,"overhead":0,"held":300,"spare":0}`
  })
}

test "a pending build's forecast and plan follow the limit" {
  with_server(() => {
    (ann, show) = start_show(1000, [("ann", 500), ("bo", 500)])
    expect upload(ann, show, used([("art", 400, "ann"), ("tune", 700, "bo")])).status() == 409
    expect plan_in(ann.get("{show}/pending")) is none

    raised = change_limit(ann, show, 1200)
    expect raised.int_at("build") == 0 and raised.int_at("pending") == 1
    forecast = ann.get("{show}/pending")
    expect forecast.int_at("limit") == 1200
    expect forecast.json_at("problems")
      == `[{"kind":"over_allowance","member":"bo","needed":700,"allowed":500}]`
    expect forecast.json_at("plan") == `[{"to":"bo","bytes":200}]`

    // The pending build doesn't stop a cut, though that spoils its plan.
    expect change_limit(ann, show, 1099).int_at("pending") == 1
    expect plan_in(ann.get("{show}/pending")) is none
    expect settle(ann, show, 1, forecast.json_at("plan")).text_at("error") == "too_few_spare"
    expect change_limit(ann, show, 1200).status() == 200
    expect settle(ann, show, 1, forecast.json_at("plan")).status() == 201
  })
}

test "a new limit has the range of a new show's, and may be the present one" {
  with_server(() => {
    (ann, show) = start_with_own_pieces()
    before = ann.get(show)
    for body in [`{"limit":0}`, `{"limit":4294967297}`, `{}`] {
      refused = ann.post("{show}/limit", body)
      expect refused.status() == 400 and refused.text_at("field") == "limit"
    }

    expect change_limit(ann, show, 1000).body == before.body
    expect change_limit(ann, show, 1 << 32).int_at("limit") == 1 << 32
    expect change_limit(ann, create_show(ann, 1000), 1).int_at("limit") == 1
  })
}

// Each member's allowance, and then the reserve's.
fn division(report: Reply) -> List<Int> {
  each_member(report, "allowance") + [report.int_at("reserve.allowance")]
}

test "scaling keeps everyone's fraction, and later uploads are judged by it" {
  with_server(() => {
    (ann, show) = start_with_own_pieces()
    before = ann.get(show)
    same = scale_to(ann, show, 1000)
    expect same.status() == 200 and same.body == before.body
    expect ann.post("{show}/limit", `{"limit":2000,"scale":1}`).text_at("field") == "scale"

    expect division(scale_to(ann, show, 2000)) == [800, 800, 400]
    lowered = scale_to(ann, show, 900)
    expect division(lowered) == [360, 360, 180]
    expect each_member(lowered, "spare") == [60, 10] and lowered.int_at("reserve.spare") == 80
    expect upload(ann, show, own_pieces(361)).json_at("problems")
      == `[{"kind":"over_allowance","member":"bo","needed":361,"allowed":360}]`
    expect division(ann.post("{show}/limit", `{"limit":901,"scale":false}`)) == [360, 360, 181]
  })
}

test "scaling rounds members down, and the reserve gets the rest" {
  with_server(() => {
    (ann, show) = start_show(1000, [("ann", 333), ("bo", 333), ("cy", 334)])
    expect division(scale_to(ann, show, 4096)) == [1363, 1363, 1368, 2]
    expect change_limit(ann, show, 4093).text_at("error") == "too_few_spare"
    expect ann.get(show).int_at("limit") == 4096
    expect division(change_limit(ann, show, 4094)) == [1363, 1363, 1368, 0]
    expect division(scale_to(ann, show, 1)) == [0, 0, 0, 1]
  })
}

test "scaling is exact at the largest limit" {
  with_server(() => {
    (ann, show) = start_show(4_294_967_296, [("ann", 4_294_967_295)])
    expect division(scale_to(ann, show, 4_294_967_295)) == [4_294_967_294, 1]
  })
}

test "scaling leaves charges, excuses, holds and quotes alone" {
  with_server(() => {
    (ann, show) = start_show(1000, [("ann", 300), ("bo", 300)])
    expect upload(ann, show, used([("n", 600, "ann bo")])).status() == 201
    expect upload(ann, show, used([("n", 600, "ann")])).status() == 201
    reads = ["pieces", "scenes", "saving?scene=ann-n"]
    before = reads.map(path => ann.get("{show}/{path}").body)

    doubled = scale_to(ann, show, 2000)
    expect standing(doubled, 0) == [600, 600, 300, 0, 300]
    expect standing(doubled, 1) == [600, 0, 0, 300, 300]
    expect doubled.int_at("reserve.allowance") == 800
    expect reads.map(path => ann.get("{show}/{path}").body) == before

    // Ann's excused bytes aren't in use, so there's a way back.
    expect each_member(scale_to(ann, show, 1000), "spare") == [0, 0]
  })
}

test "scaling can't take a member's bytes in use, though the build is within the limit" {
  with_server(() => {
    (ann, show) = start_with_own_pieces()
    before = ann.get(show)
    refused = scale_to(ann, show, 874)
    expect refused.status() == 409 and refused.text_at("error") == "too_few_spare"
    expect ann.get(show).body == before.body
    expect each_member(scale_to(ann, show, 875), "spare") == [50, 0]
    expect upload(ann, show, own_pieces(350)).status() == 201
  })
}

test "scaling can't take the bytes that are held against a member" {
  with_server(() => {
    (ann, show) = start_with_a_leaver()
    expect move_bytes(ann, show, "bo", "ann", 100).status() == 200
    expect division(give(ann, show, "ann", 200)) == [600, 400, 0]
    expect scale_to(ann, show, 749).text_at("error") == "too_few_spare"
    expect standing(scale_to(ann, show, 750), 1) == [300, 0, 0, 300, 0]
  })
}

test "scaling can't take the reserve's bytes in use, but the odd bytes count toward them" {
  with_server(() => {
    (ann, show) = start_show()
    expect upload(ann, show, used([("main", 100, "common")])).status() == 201
    expect scale_to(ann, show, 495).text_at("error") == "too_few_spare"
    expect division(scale_to(ann, show, 494)) == [197, 197, 100]
  })
}

test "a refused scaling says who would be short" {
  with_server(() => {
    (ann, show) = start_with_own_pieces()
    refused = scale_to(ann, show, 874)
    expect refused.status() == 409
    expect refused.body
      == `{"error":"too_few_spare","message":"scaling would take bytes that are in use","problems":[{"kind":"over_allowance","member":"bo","needed":350,"allowed":349}]}`
    expect scale_to(ann, show, 700).json_at("problems")
      == `[{"kind":"over_limit","needed":750,"allowed":700},{"kind":"over_allowance","member":"ann","needed":300,"allowed":280},{"kind":"over_allowance","member":"bo","needed":350,"allowed":280}]`
    expect change_limit(ann, show, 899).body
      == `{"error":"too_few_spare","message":"only 100 bytes are spare"}`
    expect scale_to(ann, show, 875).status() == 200
  })
}

test "a refused scaling counts holds, and the reserve" {
  with_server(() => {
    (ann, show) = start_show(1000, [("ann", 300), ("bo", 300)])
    expect upload(ann, show, used([("n", 600, "ann bo")])).status() == 201
    expect upload(ann, show, used([("n", 600, "ann"), ("main", 400, "common")])).status() == 201
    expect scale_to(ann, show, 990).json_at("problems")
      == `[{"kind":"over_limit","needed":1000,"allowed":990},{"kind":"over_reserve","needed":400,"allowed":396},{"kind":"over_allowance","member":"ann","needed":300,"allowed":297},{"kind":"over_allowance","member":"bo","needed":300,"allowed":297}]`
  })
}

test "a refused scaling lists members as a refused build does, even after a removal" {
  with_server(() => {
    (ann, show) = start_show(1000, [("ann", 100), ("bo", 100), ("cy", 100), ("di", 100)])
    own = [("d", 100, "di"), ("c", 100, "cy")]
    expect upload(ann, show, used([("n", 200, "ann bo")] + own)).status() == 201
    expect upload(ann, show, used([("n", 200, "ann")] + own)).status() == 201
    expect ann.delete("{show}/members/bo").status() == 200

    grown = upload(ann, show, used([("n", 201, "ann"), ("d", 101, "di"), ("c", 101, "cy")]))
    for refused in [grown, scale_to(ann, show, 999)] {
      expect List.filled_by(3, at => refused.text_at("problems.{at}.member")) == ["ann", "di", "cy"]
    }
  })
}

test "a cut can't take the same spare bytes as an upload or a transfer" {
  with_server(() => {
    (ann, show) = start_with_own_pieces()
    rival = each("upload", "transfer")
    statuses = simulate(only: [], () => tasks.map_index(2, i => {
      reply = match (i, rival) {
        (0, "upload") => scale_to(ann, show, 875)
        (0, _) => change_limit(ann, show, 900)
        (_, "upload") => upload(ann, show, own_pieces(351))
        else => give(ann, show, "bo", 1)
      }

      reply.status()
    }))

    expect statuses is [200, 409] | [409, 200 | 201]
    expect (ann.get(show).int_at("limit") == 1000) == (statuses[0] == 409)
  })
}

test "a settlement that races a cut is judged by the limit that it finds" {
  with_server(() => {
    (ann, show) = start_show(1000, [("ann", 100)])
    expect upload(ann, show, anns_piece(900)).status() == 409
    statuses = simulate(only: [], () => tasks.map_index(2, i => {
      reply = if i == 0 {
        change_limit(ann, show, 899)
      } else {
        settle(ann, show, 1, `[{"to":"ann","bytes":800}]`)
      }

      reply.status()
    }))

    expect (statuses, division(ann.get(show))) is ([200, 409], [100, 799])
      | ([409, 201], [900, 100])
  })
}

test "whatever fails, a new limit is saved whole, and a late retry doesn't bring it back" {
  with_server(() => {
    (ann, show) = start_with_own_pieces()
    keyed = ann.with_header("idempotency-key", "8k")
    reply = simulate(() => scale_to(keyed, show, 2000))
    is_scaled = ann.get(show).int_at("limit") == 2000
    if reply.end is :status(200) { expect is_scaled }
    expect division(ann.get(show)) == if is_scaled { [800, 800, 400] } else { [400, 400, 200] }

    retried = scale_to(keyed, show, 2000)
    expect division(change_limit(ann, show, 2100)) == [800, 800, 500]
    expect scale_to(keyed, show, 2000).body == retried.body
    expect ann.get(show).int_at("limit") == 2100
  })
}
