// Takes a voyage to each of its limits. The numbers are NOTES.md's, and not the code's constants.
import tasks
import server/scenarios
import ./scenes { correction, is_refused, manifest, merge, mixed_tally, open_call, with_server }

with scenarios

// Sheets with different numbers have different bytes.
fn tally_of(lines: Int, number: Int = 0) -> Text {
  "container,packages,sheet {number}\n{"C1,1,\n".repeat(lines)}"
}

test "a voyage has room for 2,000 files of a kind, withdrawn or not" {
  set_time_limit(5m)
  with_server(() => {
    call = open_call()
    for name in 1..2_000 {
      expect call.upload("tally/{name}", tally_of(1, name)).status() == 201
    }

    // Of two that arrive together, only one gets the last place.
    last = tasks.map_index(2, i => call.upload("tally/last-{i}", tally_of(1, 2_000 + i)).status())
    expect last.sorted() == [201, 409]

    expect call.withdraw("tally/1").status() == 204
    expect call.upload("tally/more", tally_of(1)).text_at("error") == "voyage_full"
    expect call.report().int_at("unmanifested.0.times_tallied") == 1_999

    // A file can still be sent again, and other kinds and voyages have their own room.
    expect call.upload("tally/2", tally_of(1, 2)).status() == 200
    expect call.upload("manifest/1", manifest).status() == 201
    expect call.next("702W").upload("tally/1", tally_of(1)).status() == 201
  })
}

test "a voyage has room for 100,000 entries of a kind, and a withdrawal frees its own" {
  set_time_limit(5m)
  with_server(() => {
    call = open_call()
    expect call.upload("tally/large", tally_of(99_998)).status() == 201
    expect call.upload("tally/three", tally_of(3)).text_at("error") == "voyage_full"
    expect call.upload("tally/two", tally_of(2)).status() == 201
    expect call.upload("tally/one", tally_of(1)).text_at("error") == "voyage_full"
    expect call.upload("manifest/1", manifest).status() == 201

    // Withdrawing a file twice frees its entries once.
    for _ in 0..2 { expect call.withdraw("tally/two").status() == 204 }
    expect call.upload("tally/three", tally_of(3)).text_at("error") == "voyage_full"
    expect call.upload("tally/corrected", tally_of(2)).status() == 201
    expect call.report().int_at("bills.0.containers.0.times_tallied") == 100_000
  })
}

test "a copy of a tally is refused as a copy, even if the voyage is full" {
  set_time_limit(5m)
  with_server(() => {
    (call, largest) = (open_call(), "container,packages\n{"C1,1\n".repeat(100_000)}")
    expect call.upload("tally/a", largest).status() == 201
    expect is_refused(call.upload("tally/b", largest), 409, "duplicate_file")
    expect is_refused(call.upload("tally/h", mixed_tally), 409, "voyage_full")
  })
}

fn recounts(lines: Int) -> Text { correction(["recount,C1,,1,,x\n".repeat(lines)]) }

test "corrections have their own room in a voyage" {
  set_time_limit(5m)
  with_server(() => {
    call = open_call()
    expect call.upload("manifest/1", manifest).status() == 201
    expect call.upload("correction/large", recounts(100_001)).status() == 413
    expect call.upload("correction/large", recounts(100_000)).status() == 201
    expect call.upload("correction/one", recounts(1)).text_at("error") == "voyage_full"
    expect call.upload("amendment/1", merge("A", "M")).status() == 201
    expect call.upload("tally/1", tally_of(1)).status() == 201

    expect call.withdraw("correction/large").status() == 204
    expect call.upload("correction/one", recounts(1)).status() == 201
  })
}

test "a sheet may have 16 MiB, and an amendment 4 MiB" {
  set_time_limit(5m)
  with_server(() => {
    call = open_call()
    files = [
      ("manifest", manifest, 16),
      ("amendment", merge("A", "M"), 4),
      ("tally", tally_of(1), 16),
      ("correction", correction(["strike,C1,,,,x"]), 16),
    ]
    for (kind, text, mebibytes) in files {
      // Spaces after the last value are ignored.
      largest = "{text.trim()}".pad_end(mebibytes << 20)
      expect call.upload("{kind}/1", "{largest} ").status() == 413
      expect call.upload("{kind}/1", largest).status() == 201
    }
  })
}
