import server/scenarios { anonymous, kill, start }
import ./scenes { post_agent, agent, logged_in, staff, with_server }

with scenarios

test "only staff add agents" {
  with_server(() => {
    ann = agent("ann", "MAEU")
    expect post_agent(ann, "bo", "MAEU").status() == 403
    expect post_agent(anonymous(), "bo", "MAEU").status() == 401
  })
}

test "an agent needs a name of their own and a line's code" {
  with_server(() => {
    _ = agent("ann", "MAEU")
    expect post_agent(staff(), "ann", "MSCU").status() == 409
    expect post_agent(staff(), "bo", each("", "maeu", "M U")).status() == 400
  })
}

test "an agent's account outlasts a crash" {
  with_server(() => {
    _ = agent("ann", "MAEU")
    kill()
    start([])
    expect logged_in("ann").post("/logout", "").status() == 204
  })
}

test "staff list agents a page at a time" {
  with_server(() => {
    _ = (agent("ann", "MAEU"), agent("bo", "MSCU"))
    first = staff().get("/agents?limit=1")
    second = staff().get("/agents?limit=1&from={first.text_at("next")}")
    lines = [first, second].map(page => page.text_at("items.0.line"))
    expect lines.sorted() == ["MAEU", "MSCU"] and second.json_at("next") == "null"
  })
}

test "an agent who is removed is logged out" {
  with_server(() => {
    id = post_agent(staff(), "ann", "MAEU").text_at("id")
    ann = logged_in("ann")
    expect ann.delete("/agents/{id}").status() == 403
    expect staff().delete("/agents/{id}").status() == 204
    expect ann.post("/logout", "").status() == 401
    expect staff().delete("/agents/{id}").status() == 404
  })
}

test "an agent can replace the password that staff gave them" {
  with_server(() => {
    change = `{"password":"ann password","new_password":"known only to me"}`
    expect agent("ann", "MAEU").post("/password", change).status() == 200
    expect anonymous().post("/login", `{"name":"ann","password":"ann password"}`).status() == 401
    expect anonymous().post("/login", `{"name":"ann","password":"known only to me"}`).status()
      == 200
  })
}
