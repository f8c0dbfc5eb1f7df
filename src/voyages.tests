import server/scenarios
import ./scenes { agent, post_voyage, staff, terminal, with_server }

with scenarios

test "a voyage is seen by its line, its terminal and staff, and nobody else" {
  with_server(() => {
    (ann, t1) = (agent("ann", "MAEU"), terminal("T1"))
    id = post_voyage(ann, "701E", "T1").text_at("id")
    for client in [ann, agent("al", "MAEU"), t1, staff()] {
      expect client.get("/voyages").text_at("items.0.id") == id
      expect client.get("/voyages/{id}").text_at("line") == "MAEU"
    }

    for client in [agent("bo", "MSCU"), terminal("T2"), agent("cy", "T1"), terminal("MAEU")] {
      expect client.get("/voyages").int_at("items.size") == 0
      expect client.get("/voyages/{id}").status() == 404
    }
  })
}

test "only an agent opens a voyage, once, at a known terminal" {
  with_server(() => {
    (ann, t1) = (agent("ann", "MAEU"), terminal("T1"))
    expect post_voyage(staff(), "701E", "T1").status() == 403
    expect post_voyage(t1, "701E", "T1").status() == 401
    expect post_voyage(ann, "701E", "T2").text_at("error") == "unknown_terminal"
    expect post_voyage(ann, " ", "T1").status() == 400
    expect post_voyage(ann, "701E", "T1").status() == 201
    expect post_voyage(ann, "701e", "T1").text_at("error") == "voyage_exists"
    expect post_voyage(agent("bo", "MSCU"), "701E", "T1").status() == 201
  })
}

test "only staff delete a voyage" {
  with_server(() => {
    (ann, _) = (agent("ann", "MAEU"), terminal("T1"))
    path = "/voyages/{post_voyage(ann, "701E", "T1").text_at("id")}"
    expect ann.delete(path).status() == 403
    expect staff().delete(path).status() == 204
    expect ann.get(path).status() == 404
  })
}
