// Moving spare bytes between the members and the reserve.
import tasks
import server/scenarios
import ../samples { sample_build }
import ./helpers { give, log_in, start_show, upload, with_server }

with scenarios

test "only the organizer reassigns bytes, and only those that are there" {
  with_server(() => {
    (ann, show) = start_show()
    bo = log_in("bo")
    moved = ann.post("{show}/transfers", `{"from":"bo","to":"ann","bytes":150}`)
    expect moved.int_at("members.0.allowance") == 550 and moved.int_at("members.1.allowance") == 250
    expect ann.post("{show}/transfers", `{"from":"ann","bytes":50}`).int_at("reserve.spare") == 250

    expect give(bo, show, "bo", 1).status() == 403
    expect give(ann, show, "bo", 251).text_at("message") == "only 250 bytes are spare"
    expect give(ann, show, "bo", -1).status() == 400
    expect give(ann, show, "cy", 1).text_at("error") == "not_a_member"
    expect ann.post("{show}/transfers", `{"from":"bo","to":"bo","bytes":1}`).status() == 400
  })
}

test "two transfers can't both take the same spare bytes" {
  with_server(() => {
    (ann, show) = start_show()
    statuses = simulate(
      only: [],
      () => tasks.map_index(2, i => give(ann, show, ["ann", "bo"][i], 150).status()),
    )
    expect statuses.has(200) and statuses.has(409)
    expect ann.get(show).int_at("reserve.spare") == 50
  })
}

test "an upload and a transfer can't both take the same spare bytes" {
  with_server(() => {
    (ann, show) = start_show()
    statuses = simulate(only: [], () => tasks.map_index(2, i => {
      reply = if i == 0 {
        upload(ann, show, sample_build(100, 0))
      } else {
        ann.post("{show}/transfers", `{"from":"ann","bytes":1}`)
      }

      reply.status()
    }))

    expect statuses == [201, 409] or statuses == [409, 200]
  })
}
