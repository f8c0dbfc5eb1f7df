import json
import server/scenarios { anonymous, kill, start }
import ./scenes { agent, logged_in, open_call, post_agent, staff, with_server }

with scenarios

test "only staff add agents" {
  with_server(() => {
    ann = agent("ann", "MAEU")
    expect post_agent(ann, "bo", "MAEU").status() == 403
    expect post_agent(anonymous(), "bo", "MAEU").status() == 401
  })
}

test "an agent needs a name of their own and a line's code" {
  with_server(() => {
    _ = agent("ann", "MAEU")
    expect post_agent(staff(), "ann", "MSCU").status() == 409
    expect post_agent(staff(), "bo", each("", "maeu", "M U")).status() == 400
  })
}

test "an agent's account outlasts a crash" {
  with_server(() => {
    _ = agent("ann", "MAEU")
    kill()
    start([])
    expect logged_in("ann").post("/logout", "").status() == 204
  })
}

test "staff list agents a page at a time" {
  with_server(() => {
    _ = (agent("ann", "MAEU"), agent("bo", "MSCU"))
    first = staff().get("/agents?limit=1")
    second = staff().get("/agents?limit=1&from={first.text_at("next")}")
    lines = [first, second].map(page => page.text_at("items.0.line"))
    expect lines.sorted() == ["MAEU", "MSCU"] and second.json_at("next") == "null"
  })
}

test "an agent who is removed is logged out" {
  with_server(() => {
    id = post_agent(staff(), "ann", "MAEU").text_at("id")
    ann = logged_in("ann")
    expect ann.delete("/agents/{id}").status() == 403
    expect staff().delete("/agents/{id}").status() == 204
    expect ann.post("/logout", "").status() == 401
    expect staff().delete("/agents/{id}").status() == 404
  })
}

test "an agent can replace the password that staff gave them" {
  with_server(() => {
    change = `{"password":"ann password","new_password":"known only to me"}`
    expect agent("ann", "MAEU").post("/password", change).status() == 200
    expect anonymous().post("/login", `{"name":"ann","password":"ann password"}`).status() == 401
    expect anonymous().post("/login", `{"name":"ann","password":"known only to me"}`).status()
      == 200
  })
}

fn login_status(name: Str) -> Int {
  login = json.object().put("name", name).put("password", "{name} password")
  anonymous().post("/login", login.finish()).status()
}

// An empty value stands for a variable that isn't set.
fn start_with(added: Str, removed: Str) {
  start(["ADMIN_NAME={added}", "ADMIN_PASSWORD={added} password", "ADMIN_REMOVE={removed}"])
}

test "a staff account can be replaced, and what it made keeps working" {
  with_server(() => {
    (port, call) = (staff(), open_call())
    start_with(added: "port2", removed: "ann")
    expect ["port", "port2", "ann"].map(login_status) == [200, 200, 200]

    for _ in 0..2 {
      start_with(added: "port2", removed: "port")
      expect ["port", "port2", "ann"].map(login_status) == [401, 200, 200]
      expect port.delete(call.path).status() == 401
    }

    expect call.upload("tally/h", "container,packages\nC1,10\n").status() == 201
    start_with(added: "port", removed: "")
    expect login_status("port") == 401
  })
}
