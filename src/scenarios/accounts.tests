// Logging in and out.
import server/scenarios { anonymous }
import ./helpers { log_in, start_show, with_server }

with scenarios

test "logging out ends just that token, and a wrong password gets none" {
  with_server(() => {
    (first, show) = start_show()
    second = log_in("ann")
    expect second.get(show).status() == 200
    expect second.post("/logout", "").status() == 204
    expect second.get(show).status() == 401 and first.get(show).status() == 200
    expect anonymous().post("/login", `{"name":"ann","password":"not her password"}`).status()
      == 401
  })
}
