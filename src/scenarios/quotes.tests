// The accepted build's quotes and piece list.
import server/scenarios
import ../samples { sample_build }
import ./helpers { log_in, start_show, upload, with_server }

with scenarios

test "members see what dropping scenes would free" {
  with_server(() => {
    (ann, show) = start_show()
    bo = log_in("bo")
    expect bo.get("{show}/scenes").body == `{"build":0,"scenes":[]}`
    _ = upload(ann, show, sample_build(70, 20))
    expect bo.get("{show}/scenes").json_at("scenes")
      == `[{"name":"tunnel","owner":"ann","frees":70},{"name":"song","owner":"bo","frees":20}]`
    expect bo.get("{show}/saving?scene=song").body
      == `{"build":1,"frees":20,"pieces":[{"name":"tune","size":20}]}`
    expect bo.get("{show}/saving?scene=song&scene=tunnel").int_at("frees") == 690
    expect bo.get("{show}/saving?scene=credits").status() == 404
    expect bo.get("{show}/saving").status() == 400
  })
}

test "members see who pays for each piece, a page at a time" {
  with_server(() => {
    (ann, show) = start_show()
    bo = log_in("bo")
    _ = upload(ann, show, sample_build(70, 20))
    _ = upload(ann, show, sample_build(70, 20, bo_shares: false))
    first = bo.get("{show}/pieces?limit=5")
    expect first.text_at("pieces.0.status") == "common" and first.int_at("next") == 5
    expect first.json_at("pieces.1")
      == `{"name":"synth","size":500,"status":"charged","shares":[{"member":"ann","charged":500,"excused":250}],"held":[{"member":"bo","bytes":250}]}`
    expect bo.get("{show}/pieces?from=5").body
      == `{"build":2,"pieces":[{"name":"sketch","size":9000,"status":"unreachable","shares":[],"held":[]}]}`
    expect bo.get("{show}/pieces?from=99").int_at("pieces.size") == 0
  })
}
