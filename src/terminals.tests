import server/scenarios
import ./scenes { agent, post_key, staff, with_server }

with scenarios

test "a key is shown once, and is listed until it's revoked" {
  with_server(() => {
    issued = post_key("T1")
    expect issued.status() == 201 and issued.text_at("key").starts_with("tally_")
    listed = staff().get("/terminals/T1/keys")
    expect listed.text_at("items.0.id") == issued.text_at("id")
    expect not listed.contains(issued.text_at("key"))

    expect staff().delete("/terminals/T2/keys/{issued.text_at("id")}").status() == 404
    expect staff().delete("/terminals/T1/keys/{issued.text_at("id")}").status() == 204
    expect staff().get("/terminals/T1/keys").int_at("items.size") == 0
  })
}

test "issuing a key takes a staff member and their password" {
  with_server(() => {
    ann = agent("ann", "MAEU")
    expect ann.post("/terminals/T1/keys", `{"label":"a","password":"ann password"}`).status() == 403
    expect staff().post("/terminals/T1/keys", `{"label":"a","password":"a wrong one"}`).status()
      == 403
    expect staff().get("/terminals/T1/keys").int_at("items.size") == 0
  })
}
