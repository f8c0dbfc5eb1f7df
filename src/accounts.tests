import server/scenarios { anonymous, kill, start }
import ./scenes { post_agent, agent, logged_in, staff, with_server }

with scenarios

test "only staff add agents" {
  with_server(() => {
    ann = agent("ann", "MAEU")
    expect post_agent(ann, "bo", "MAEU").status() == 403
    expect post_agent(anonymous(), "bo", "MAEU").status() == 401
  })
}

test "an agent needs a name of their own and a line's code" {
  with_server(() => {
    _ = agent("ann", "MAEU")
    expect post_agent(staff(), "ann", "MSCU").status() == 409
    expect post_agent(staff(), "bo", each("", "maeu", "M U")).status() == 400
  })
}

test "an agent's account outlasts a crash" {
  with_server(() => {
    _ = agent("ann", "MAEU")
    kill()
    start([])
    expect logged_in("ann").post("/logout", "").status() == 204
  })
}
