import json
import random
import server/scenarios { move_clock, power_loss, start, wait }
import ./scenes {
  Call, agent, correction, is_refused, manifest, mixed_tally, open_call, post_voyage, staff,
  terminal, with_server,
}

with scenarios

test "a voyage is seen by its line, its terminal and staff, and nobody else" {
  with_server(() => {
    (ann, t1) = (agent("ann", "MAEU"), terminal("T1"))
    id = post_voyage(ann, "701E", "T1").text_at("id")
    for client in [ann, agent("al", "MAEU"), t1, staff()] {
      expect client.get("/voyages").text_at("items.0.id") == id
      expect client.get("/voyages/{id}").text_at("line") == "MAEU"
    }

    for client in [agent("bo", "MSCU"), terminal("T2"), agent("cy", "T1"), terminal("MAEU")] {
      expect client.get("/voyages").int_at("items.size") == 0
      expect client.get("/voyages/{id}").status() == 404
    }
  })
}

test "only an agent opens a voyage, once, at a known terminal" {
  with_server(() => {
    (ann, t1) = (agent("ann", "MAEU"), terminal("T1"))
    expect post_voyage(staff(), "701E", "T1").status() == 403
    expect post_voyage(t1, "701E", "T1").status() == 401
    expect post_voyage(ann, "701E", "T2").text_at("error") == "unknown_terminal"
    expect post_voyage(ann, " ", "T1").status() == 400
    expect post_voyage(ann, "701E", "T1").status() == 201
    expect post_voyage(ann, "701e", "T1").text_at("error") == "voyage_exists"
    expect post_voyage(agent("bo", "MSCU"), "701E", "T1").status() == 201
  })
}

test "only staff delete a voyage" {
  with_server(() => {
    (ann, _) = (agent("ann", "MAEU"), terminal("T1"))
    path = "/voyages/{post_voyage(ann, "701E", "T1").text_at("id")}"
    expect ann.delete(path).status() == 403
    expect staff().delete(path).status() == 204
    expect ann.get(path).status() == 404
  })
}

const outcomes: [Str] = ["matched", "short", "over", "unmanifested", "packages_missing"]

// A reconciled voyage with the manifest m, the amendment a and the tally h, sent a second apart.
fn worked_call() -> Call {
  call = open_call()
  expect call.upload("manifest/m", manifest).status() == 201
  wait(1s)
  merged = `{"steps":[{"type":"merge","bills":["A","B"],"into":"C"}]}`
  expect call.upload("amendment/a", merged).status() == 201
  wait(1s)
  expect call.upload("tally/h", mixed_tally).status() == 201
  _ = call.report()
  call
}

// The JSON of a voyage's totals, from counts in the order of `outcomes`.
fn totals(counts: [Int]) -> Text {
  var object = json.object()
  for at, outcome in outcomes { object = object.put(outcome, counts[at]) }
  object.finish()
}

// A time from the voyage's list of documents, where they're in the order that they arrived.
fn time_of(call: Call, document: Int, field: Str) -> Text {
  call.agent.get("{call.path}/documents").text_at("items.{document}.{field}")
}

test "a voyage shows its report's totals and its last upload to its line and to staff" {
  with_server(() => {
    call = worked_call()
    expect call.report().json_at("totals") == totals([1, 1, 1, 1, 0])
    for client in [call.agent, staff()] {
      shown = call.shown_to(client)
      expect shown.json_at("totals") == totals([1, 1, 1, 1, 0])
      expect shown.text_at("changed_at") == time_of(call, 2, "uploaded_at")
    }
  })
}

test "a terminal never gets totals, with paperwork or without" {
  with_server(() => {
    call = if each(false, true) { worked_call() } else { open_call() }
    _ = call.report()
    expect not call.shown_to(call.gate).contains("totals")
  })
}

test "for a terminal, a voyage changes only with its tallies" {
  with_server(() => {
    call = open_call()
    expect call.upload("manifest/m", manifest).status() == 201
    expect not call.shown_to(call.gate).contains("changed_at")

    expect call.upload("tally/h", mixed_tally).status() == 201
    wait(1s)
    expect call.withdraw("manifest/m").status() == 204
    expect call.shown_to(call.gate).text_at("changed_at") == time_of(call, 1, "uploaded_at")

    wait(1s)
    expect call.withdraw("tally/h").status() == 204
    expect call.shown_to(call.gate).text_at("changed_at") == time_of(call, 1, "withdrawn_at")
  })
}

test "a voyage keeps its latest time when the clock is set back" {
  with_server(() => {
    call = worked_call()
    move_clock(-1h)  // The store's time stands still through a step of a minute or less.
    expect call.withdraw("tally/h").status() == 204
    expect call.upload("tally/h2", mixed_tally).status() == 201
    expect time_of(call, 2, "withdrawn_at") < time_of(call, 2, "uploaded_at")
    expect call.shown_to(call.agent).text_at("changed_at") == time_of(call, 2, "uploaded_at")
  })
}

test "a new voyage is opened with only its names, and then has zero totals and no time" {
  with_server(() => {
    (ann, gate) = (agent("ann", "MAEU"), terminal("T1"))
    opened = post_voyage(ann, "701E", "T1")
    id = opened.text_at("id")
    names = `"id":"` + id + `","line":"MAEU","terminal":"T1","vessel":"Emma","number":"701E"`
    expect opened.status() == 201 and opened.body == "\{{names}}"

    call = Call.opened(ann, gate, opened)
    _ = call.report()
    expect call.shown_to(ann).body == "\{{names},\"totals\":{totals([0, 0, 0, 0, 0])}}"
  })
}

test "a correction changes how a voyage stands, until it's withdrawn" {
  with_server(() => {
    call = worked_call()
    fixes = correction(["recount,C3,,31,,x", "add,C9,C,5,,x", "strike,C2,,,,x"])
    expect call.upload("correction/k", fixes).status() == 201
    _ = call.report()
    corrected = call.shown_to(call.agent)
    expect corrected.json_at("totals") == totals([3, 0, 0, 0, 0])
    expect corrected.text_at("changed_at") == time_of(call, 3, "uploaded_at")

    expect call.withdraw("correction/k").status() == 204
    _ = call.report()
    withdrawn = call.shown_to(call.agent)
    expect withdrawn.json_at("totals") == totals([1, 1, 1, 1, 0])
    expect withdrawn.text_at("changed_at") == time_of(call, 3, "withdrawn_at")
    expect withdrawn.text_at("changed_at") != corrected.text_at("changed_at")

    wait(1s)
    expect call.withdraw("correction/k").status() == 204
    expect call.shown_to(call.agent).body == withdrawn.body
  })
}

test "a file that's sent again or refused leaves a voyage as it stood" {
  with_server(() => {
    call = worked_call()
    before = call.shown_to(call.agent).body
    wait(1s)
    expect call.upload("manifest/m", manifest).status() == 200
    expect call.upload("manifest/n", "bill,container,packages\nD,C1,1\n").status() == 409
    expect call.upload("tally/copy", mixed_tally).status() == 409
    expect call.upload("tally/faulty", "faulty").status() == 400
    expect call.withdraw("manifest/m").status() == 409
    expect call.shown_to(call.agent).body == before

    // Neither field is saved, so this start is also one on the data of a version that had neither.
    start(["LINE_ENTRIES=1"])
    expect call.upload("manifest/n", "bill,container,packages\nD,C4,1\n").status() == 403
    expect call.shown_to(call.agent).body == before
  })
}

test "a voyage has no totals while it's being reconciled, and keeps the new ones after a restart" {
  with_server(() => {
    call = worked_call()
    expect call.upload("tally/h2", "container,packages\nC2,19\n").status() == 201
    waiting = call.shown_to(call.agent)
    expect not waiting.contains("totals")
    expect waiting.text_at("changed_at") == time_of(call, 3, "uploaded_at")
    expect call.agent.get("{call.path}/report").status() == 409

    _ = call.report()
    reconciled = call.shown_to(call.agent)
    expect reconciled.json_at("totals") == totals([1, 0, 1, 1, 1])
    expect reconciled.text_at("changed_at") == waiting.text_at("changed_at")
    power_loss()
    start([])
    expect call.shown_to(call.agent).body == reconciled.body
  })
}

test "a page of voyages or of agents has 1 to 200" {
  with_server(() => {
    (port, list) = (staff(), each("voyages", "agents"))
    expect [0, 1, 200, 201].map(limit => port.get("/{list}?limit={limit}").status())
      == [400, 200, 200, 400]
  })
}

test "each voyage of a page has its own totals" {
  with_server(() => {
    first = worked_call()
    (second, third) = (first.next("702W"), first.next("703E"))
    expect second.upload("manifest/m", manifest).status() == 201
    expect third.upload("tally/h", mixed_tally).status() == 201
    for call in [second, third] { _ = call.report() }

    page = first.agent.get("/voyages?limit=2")
    expect page.int_at("items.size") == 2
    expect page.json_at("items.0.totals") == totals([0, 0, 0, 3, 0])
    expect page.json_at("items.1.totals") == totals([0, 3, 0, 0, 0])
    rest = first.agent.get("/voyages?limit=2&from={page.text_at("next")}")
    expect rest.int_at("items.size") == 1 and rest.json_at("next") == "null"
    expect rest.json_at("items.0.totals") == totals([1, 1, 1, 1, 0])
  })
}

test "a call can't be opened again with other spacing" {
  with_server(() => {
    (ann, _) = (agent("ann", "MAEU"), terminal("T1"))
    expect post_voyage(ann, "701E", "T1", vessel: "Emma Maersk").status() == 201
    for gap in ["  ", "\u{a0}", "\t"] {
      expect is_refused(
        post_voyage(ann, "701E", "T1", vessel: "Emma{gap}Maersk"),
        409,
        "voyage_exists",
      )
    }

    expect is_refused(post_voyage(ann, "701 e", "T1", vessel: "EMMAMAERSK"), 409, "voyage_exists")
    expect post_voyage(ann, "01E", "T1", vessel: "Emma Maersk 7").status() == 201
    next = post_voyage(ann, "702E", "T1", vessel: "Emma  Maersk")
    expect next.status() == 201
    expect ann.get("/voyages/{next.text_at("id")}").text_at("vessel") == "Emma  Maersk"
  })
}

const white_space =
  " \t\r\n\u{b}\u{85}\u{a0}\u{1680}\u{2003}\u{200b}\u{2028}\u{202f}\u{3000}\u{feff}"

// With few letters, drawn names are often the same, or only run together alike.
type Letter = plain | accented
type Name = List<Letter> where 1 <= it.size <= 3
type Calls = List<(Name, Name)> where 1 <= it.size <= 6

// Types the name in any case, with any white space around each letter.
fn typed(name: Name, edit rng: random.Rng) -> Text {
  var text = gap(edit rng)
  for letter in name {
    forms = if letter is :plain { ["e", "E", "e"] } else { ["é", "É", "e\u{301}"] }
    text.add("{forms[rng.below(forms.size)]}{gap(edit rng)}")
  }

  text
}

fn gap(edit rng: random.Rng) -> Text {
  spaces = white_space.char_list()
  "{spaces[rng.below(spaces.size)]}".repeat(rng.below(3))
}

test "a call is refused just when one that differs only in spacing and case is open" (
  calls: Calls,
  seed: u32,
) {
  set_time_limit(5m)
  with_server(() => {
    (ann, _) = (agent("ann", "MAEU"), terminal("T1"))
    var open = Set<(Name, Name)>(), rng = random.new(seed)
    for call in calls + calls {
      (vessel, number) = (typed(call.0, edit rng), typed(call.1, edit rng))
      reply = post_voyage(ann, number, "T1", vessel)
      if open.add(call) {
        expect reply.status() == 201
        expect reply.text_at("vessel") == vessel and reply.text_at("number") == number
      } else {
        expect is_refused(reply, 409, "voyage_exists")
      }
    }
  })
}
