import tasks
import server/scenarios
import ./scenes {
  agent, blames_line, correction, is_refused, logged_in, manifest, merge, mixed_tally, open_call,
  post_agent, staff, tally_of_c1, terminal, with_server,
}

with scenarios

test "each upload is kept as it was sent, and they're listed in order" {
  with_server(() => {
    call = open_call()
    files = [
      ("tally/z.csv", tally_of_c1),
      ("manifest/m.csv", manifest),
      ("amendment/a.json", merge("A", "M")),
    ]
    for (path, text) in files { expect call.upload(path, text).status() == 201 }

    listed = call.agent.get("{call.path}/documents")
    for at, (path, text) in files {
      expect "{listed.text_at("items.{at}.kind")}/{listed.text_at("items.{at}.name")}" == path
      expect call.agent.get("{call.path}/documents/{path}").body == text
    }
  })
}

test "files and sheets are downloaded as attachments, each with its type and name" {
  with_server(() => {
    (call, sheet) = (open_call(), "text/csv; charset=utf-8")
    expect call.upload("manifest/m", manifest).status() == 201
    expect call.upload("amendment/a", merge("A", "M")).status() == 201
    expect call.upload("correction/k", correction(["strike,C1,,,,x"])).status() == 201
    expect call.upload("tally/h.txt", mixed_tally).status() == 201
    _ = call.report()
    for (path, media_type, name) in [
      ("discrepancies.csv", sheet, "discrepancies.csv"),
      ("corrections.csv", sheet, "corrections.csv"),
      ("documents/manifest/m", sheet, "m"),
      ("documents/amendment/a", "application/json", "a"),
      ("documents/correction/k", sheet, "k"),
      ("documents/tally/h.txt", sheet, "h.txt"),
    ] {
      reply = call.agent.get("{call.path}/{path}")
      expect reply.header("content-type") == media_type
      expect reply.header("content-disposition")
        == "attachment; filename=\"{name}\"; filename*=UTF-8''{name}"
    }
  })
}

test "a file that's sent again counts once, and can't be overwritten" {
  with_server(() => {
    call = open_call()
    expect call.upload("tally/1", tally_of_c1).status() == 201
    expect call.upload("tally/1", tally_of_c1).status() == 200
    expect call.upload("tally/1", "{tally_of_c1}C2,20\n").text_at("error") == "name_taken"
    expect call.agent.get("{call.path}/documents").int_at("items.size") == 1
  })
}

test "a tally that's sent again under another name is refused, until the first is withdrawn" {
  with_server(() => {
    call = open_call()
    _ = call.upload("manifest/1", manifest)
    expect call.upload("tally/h1", tally_of_c1).status() == 201
    again = call.upload("tally/h2", tally_of_c1)
    expect is_refused(again, 409, "duplicate_file")
    expect again.text_at("message") == "The voyage already has this tally, as h1."
    expect call.upload("tally/h1", tally_of_c1).status() == 200
    expect call.report().text_at("bills.0.containers.0.outcome") == "matched"
    expect call.next("702W").upload("tally/h2", tally_of_c1).status() == 201

    _ = call.withdraw("tally/h1")
    expect call.upload("tally/h2", tally_of_c1).status() == 201
    expect call.report().text_at("bills.0.containers.0.outcome") == "matched"

    // The answer for a name that's been used comes first.
    expect call.upload("tally/h1", tally_of_c1).text_at("error") == "name_taken"
  })
}

test "tallies that only overlap both count" {
  with_server(() => {
    call = open_call()
    _ = call.upload("manifest/1", manifest)
    expect call.upload("tally/h1", tally_of_c1).status() == 201
    expect call.upload("tally/h2", "{tally_of_c1}C2,20\n").status() == 201
    report = call.report()
    expect report.text_at("bills.0.containers.0.outcome") == "over"
    expect report.int_at("bills.0.containers.0.times_tallied") == 2
    expect report.int_at("bills.0.containers.0.packages_tallied") == 20
    expect report.text_at("bills.0.containers.1.outcome") == "matched"
    expect report.text_at("bills.1.containers.0.outcome") == "short"
  })
}

test "of two copies of a tally that arrive together, one is refused" {
  with_server(() => {
    call = open_call()
    statuses = simulate(
      only: [],
      () => tasks.map_index(2, i => call.upload("tally/h{i}", tally_of_c1).status()),
    )
    expect statuses.sorted() == [201, 409]
  })
}

test "only the line writes its paperwork, and only the terminal its tallies" {
  with_server(() => {
    call = open_call()
    (tally_path, manifest_path) =
      ("{call.path}/documents/tally/1", "{call.path}/documents/manifest/1")
    for client in [call.agent, staff()] {
      expect client.put(tally_path, tally_of_c1, :text).status() == 403
    }

    for client in [call.gate, staff()] {
      expect client.put(manifest_path, manifest, :text).status() == 403
    }

    expect terminal("T2").put(tally_path, tally_of_c1, :text).status() == 404
    expect agent("bo", "MSCU").put(manifest_path, manifest, :text).status() == 404

    key_id = staff().get("/terminals/T1/keys").text_at("items.0.id")
    _ = staff().delete("/terminals/T1/keys/{key_id}")
    expect call.gate.put(tally_path, tally_of_c1, :text).status() == 401
  })
}

test "only the line amends its bills, or withdraws its paperwork" {
  with_server(() => {
    call = open_call()
    _ = call.upload("manifest/1", manifest)
    for (client, status) in [(agent("bo", "MSCU"), 404), (call.gate, 403), (staff(), 403)] {
      expect client.put("{call.path}/documents/amendment/1", merge("A", "M")).status() == status
      expect client.delete("{call.path}/documents/manifest/1").status() == status
    }
  })
}

// The access test in main.tests can't try this route, since its new voyages have no manifest.
test "a stranger or an agent who has left can't amend a line's bills" {
  with_server(() => {
    call = open_call()
    _ = call.upload("manifest/1", manifest)
    id = post_agent(staff(), "al", "MAEU").text_at("id")
    leaver = logged_in("al")
    expect leaver.put("{call.path}/documents/amendment/1", merge("A", "M")).status() == 201
    expect staff().delete("/agents/{id}").status() == 204

    for client in [leaver, scenarios.anonymous()] {
      expect client.put("{call.path}/documents/amendment/2", merge("M", "N")).status() == 401
      expect client.delete("{call.path}/documents/amendment/1").status() == 401
    }

    expect call.report().text_at("bills.1.bill") == "M"
  })
}

test "a terminal sees only the tallies" {
  with_server(() => {
    call = open_call()
    _ = (call.upload("manifest/1", manifest), call.upload("tally/1", tally_of_c1))
    expect call.gate.get("{call.path}/documents").int_at("items.size") == 1
    expect call.gate.get("{call.path}/documents/tally/1").body == tally_of_c1
    expect call.gate.get("{call.path}/documents/manifest/1").status() == 403
  })
}

test "an amendment that closes a loop is rejected, and isn't kept" {
  with_server(() => {
    call = open_call()
    _ = call.upload("manifest/1", manifest)
    expect call.upload("amendment/1", merge("A", "M")).status() == 201
    expect call.upload("amendment/2", merge("M", "N")).status() == 201
    looped = call.upload("amendment/3", merge("N", "A"))
    expect is_refused(looped, 409, "amendment_loops")
    expect looped.text_at("message") == "The amendments loop back to bill A."
    expect call.upload("amendment/3", merge("N", "P")).status() == 201
  })
}

test "of two amendments that arrive together and would loop, one is rejected" {
  with_server(() => {
    call = open_call()
    _ = call.upload("manifest/1", manifest)
    merges = [merge("A", "B"), merge("B", "A")]
    statuses = simulate(
      only: [],
      () => tasks.map_index(2, i => call.upload("amendment/{i}", merges[i]).status()),
    )
    expect statuses.sorted() == [201, 409]
  })
}

test "a faulty file is refused with the reason" {
  with_server(() => {
    call = open_call()
    expect call.upload("tally/1", "container,packages\nC1,many\n").text_at("message")
      == "Line 2: the packages cell isn't valid."
    expect call.upload("amendment/1", `{"steps":[{"type":"merge","bills":7}]}`)
      .text_at("message")
      .contains("steps[0].bills")
    expect call.upload("manifest/1", "{manifest}C,C1,1\n").text_at("error") == "container_repeated"
    expect call.agent.get("{call.path}/documents").int_at("items.size") == 0
  })
}

test "a tally is refused if a cell spans lines, as it does between two ditto marks" {
  with_server(() => {
    call = open_call()
    _ = call.upload("manifest/1", manifest)
    header = "container,packages,remarks"
    expect blames_line(call.upload("tally/h1", "{header}\nC1,10,\"\nC2,20,\nC3,30,\"\n"), 2)
    expect blames_line(call.upload("tally/h1", "{header}\nC1,10,\"dented\nleft door\"\n"), 2)
    expect call.file_names() == ["1"]

    quoted = [header, `C1,10,""""`, "C2,20,", `C3,30,"dent, 6"" long"`].join("\n")
    expect call.upload("tally/h1", quoted).status() == 201
    expect call.report().int_at("totals.matched") == 3
  })
}

test "a manifest's goods may span lines, but not from a ditto mark" {
  with_server(() => {
    call = open_call()
    for dittoed in [
      "bill,container,packages,goods\nA,C1,10,tea\nA,C2,20,\"\nB,C3,30,\"\n",
      "bill,goods,container,packages\nA,tea,C1,10\nA,\",C2,20\nB,\",C3,30\n",
    ] {
      expect blames_line(call.upload("manifest/1", dittoed), 3)
    }

    described = "bill,container,packages,goods\nA,C1,10,\"tea\nin chests\"\nB,C3,30,rice\n"
    expect call.upload("manifest/1", described).status() == 201
    report = call.report()
    expect report.int_at("totals.short") == 2
    expect report.text_at("bills.0.containers.0.container") == "C1"
    expect report.text_at("bills.1.containers.0.container") == "C3"
  })
}

test "a tally that ends with a total is refused" {
  with_server(() => {
    call = open_call()
    _ = call.upload("manifest/1", manifest)
    expect blames_line(call.upload("tally/h1", "{tally_of_c1}C2,20\nC3,30\nTOTAL,60\n"), 5)
    report = call.report()
    expect report.int_at("totals.short") == 3 and report.int_at("unmanifested.size") == 0
  })
}

test "a withdrawn file stays on record, and keeps its name" {
  with_server(() => {
    call = open_call()
    _ = call.upload("tally/1", tally_of_c1)
    expect call.agent.delete("{call.path}/documents/tally/1").status() == 403
    for _ in 0..2 { expect call.withdraw("tally/1").status() == 204 }
    expect call.withdraw("tally/2").status() == 404

    expect call.agent.get("{call.path}/documents").contains("withdrawn_at")
    expect call.agent.get("{call.path}/documents/tally/1").body == tally_of_c1
    expect call.upload("tally/1", tally_of_c1).text_at("error") == "name_taken"
  })
}

test "a manifest can be replaced once no amendment depends on it" {
  with_server(() => {
    call = open_call()
    _ = (call.upload("manifest/1", manifest), call.upload("amendment/1", merge("A", "M")))
    expect call.withdraw("manifest/1").text_at("error") == "unknown_bill"
    expect call.upload("manifest/2", manifest).text_at("error") == "bill_exists"

    expect call.withdraw("amendment/1").status() == 204
    expect call.withdraw("manifest/1").status() == 204
    expect call.upload("manifest/2", manifest).status() == 201
  })
}

test "a piece of a file isn't taken for all of it" {
  with_server(() => {
    call = open_call()
    for (client, path, text, range) in [
      (call.gate, "tally/h", mixed_tally[..29], "bytes 0-28/36"),
      (call.gate, "tally/h", mixed_tally[..], "bytes 0-35/36"),
      (call.agent, "manifest/m", manifest[..32], "bytes 0-31/48"),
    ] {
      ranged = client.with_header("content-range", range)
      expect is_refused(
        ranged.put("{call.path}/documents/{path}", text, :text),
        400,
        "partial_file",
      )
    }

    expect call.file_names().is_empty()
    expect call.upload("manifest/m", manifest).status() == 201
    expect call.upload("tally/h", mixed_tally).status() == 201
    expect call.report().json_at("totals")
      == `{"matched":1,"short":1,"over":1,"unmanifested":1,"packages_missing":0}`
  })
}

test "a file with two ranges is refused as a piece too" {
  with_server(() => {
    call = open_call()
    range: (Text, Text) = ("content-range", "bytes 0-35/36")
    ranged = scenarios.TestClient { ..call.gate, headers: call.gate.headers + [range, range] }
    reply = ranged.put("{call.path}/documents/tally/h", mixed_tally, :text)
    expect is_refused(reply, 400, "partial_file") and call.file_names().is_empty()
  })
}

test "a whole file that isn't UTF-8 is refused before its sender is checked" {
  with_server(() => {
    call = open_call()
    for client in [call.gate, call.agent, agent("bo", "MSCU")] {
      expect client.call_with_bytes("PUT", "{call.path}/documents/tally/h", [0xff]).status() == 400
    }
  })
}

test "any piece of any file is refused, if the caller may upload it, and nothing is stored" (
  from: u8,
  size: u8,
) {
  set_time_limit(5m)
  with_server(() => {
    (call, rival) = (open_call(), agent("bo", "MSCU"))
    expect call.upload("manifest/stored", manifest).status() == 201
    _ = call.report()
    before = scenarios.stored_rows()

    // A piece may begin or end inside one of these characters.
    ships = "🚢".repeat(20)
    for (path, text) in [
      ("manifest/stored", manifest[..]),
      ("manifest/new", "bill,container,packages,goods\nD,C4,10,{ships}\n"),
      ("amendment/new", merge("A", "M")),
      ("tally/new", "container,packages,note\nC1,10,{ships}\n"),
      ("correction/new", correction(["strike,C1,,,,{ships}"])),
    ] {
      (author, other) = if path.starts_with("tally") {
        (call.gate, call.agent)
      } else {
        (call.agent, call.gate)
      }

      piece = text.bytes[from % text.size..].first_items(size)
      range = "bytes {from % text.size}-{from % text.size + piece.size - 1}/{text.size}"
      for (bytes, header) in [(piece, range[..]), (text.bytes, "nonsense"), (text.bytes, " ")] {
        replies = [author, other, rival].map(client => {
          client.with_header("Content-Range", header)
            .call_with_bytes("PUT", "{call.path}/documents/{path}", bytes)
        })

        expect is_refused(replies[0], 400, "partial_file")
        expect replies[1].status() == 403 and replies[2].status() == 404
      }
    }

    expect scenarios.stored_rows() == before
  })
}
