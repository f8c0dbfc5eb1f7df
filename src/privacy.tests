// Each scene asks the real routes the same things with a secret and without it. That covers what
// privacy.stet can't: lists, and that each handler passes on its real caller. server/two_worlds
// doesn't finish here, since it tries every three words in a document's path.
import server/scenarios { Reply, TestClient }
import ./scenes {
  Call, agent, correction, manifest, merge, mixed_tally, open_call, post_voyage, staff, terminal,
  with_server,
}

with scenarios

fn shown(reply: Reply) -> Text { "{reply.status()} {reply.body}" }

// Tries every route that names the voyage, and the list of voyages.
fn answers_to(client: TestClient, path: Str, kinds: [Str]) -> List<Text> {
  var replies = [
    "/voyages",
    "/voyages?limit=1",
    "{path}",
    "{path}/documents",
    "{path}/report",
    "{path}/discrepancies.csv",
    "{path}/corrections.csv",
  ].map(each => client.get(each))
  replies.push(client.delete(path))
  for kind in kinds {
    file = "{path}/documents/{kind}/1"
    replies.extend([client.get(file), client.put(file, "faulty", :text), client.delete(file)])
  }

  replies.map(shown)
}

fn upload_paperwork(call: Call) {
  expect call.upload("manifest/1", manifest).status() == 201
  expect call.upload("amendment/1", merge("A", "M")).status() == 201
  expect call.upload("correction/1", correction(["strike,C2,,,,x"])).status() == 201
  _ = call.report()
}

test "no other line or terminal can tell that a voyage exists" {
  with_server(() => {
    (bo, other_gate) = (agent("bo", "MSCU"), terminal("T2"))
    expect post_voyage(bo, "700W", "T2").status() == 201
    call = open_call()
    upload_paperwork(call)
    expect call.upload("tally/1", mixed_tally).status() == 201
    _ = call.report()

    (outsider, kinds) = (each(bo, other_gate), ["manifest", "amendment", "correction", "tally"])
    with_voyage = answers_to(outsider, call.path, kinds)
    expect staff().delete(call.path).status() == 204
    expect answers_to(outsider, call.path, kinds) == with_voyage
  })
}

test "a terminal can't tell whether its voyage has any paperwork" {
  with_server(() => {
    call = open_call()
    expect call.upload("tally/1", mixed_tally).status() == 201
    kinds = ["manifest", "amendment", "correction"]
    without_paperwork = answers_to(call.gate, call.path, kinds)
    upload_paperwork(call)
    expect answers_to(call.gate, call.path, kinds) == without_paperwork
  })
}
