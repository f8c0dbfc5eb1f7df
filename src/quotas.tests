// What a line or a terminal may hold, over all of its voyages.
import tasks
import server/attachments
import server/scenarios { start }
import ./main
import ./scenes {
  Call, agent, correction, is_refused, manifest, merge, open_call, sheet_of, staff, terminal,
  with_quotas, with_server,
}

with scenarios

fn restart_with_limit(entries: Int) { start(["LINE_ENTRIES={entries}"]) }

test "each line and each terminal has its own quota of files" {
  sheet = sheet_of(1)
  with_quotas(attachments.Options { max_bytes_per_owner: sheet.size }, () => {
    maeu = open_call()
    expect maeu.upload("manifest/1", sheet).status() == 201
    expect maeu.upload("tally/1", sheet).status() == 201

    // Both quotas are used up, even for another agent, key and voyage.
    next = Call(agent("al", "MAEU"), terminal("T1"), "702W")
    expect is_refused(next.upload("manifest/1", sheet), 403, "over_quota")
    expect is_refused(next.upload("tally/1", sheet), 403, "over_quota")

    // Others still have theirs, even if a line's code is a terminal's too.
    for (name, line, code) in [("cy", "CMDU", "T2"), ("di", "T1", "MAEU")] {
      other = Call(agent(name, line), terminal(code))
      expect other.upload("manifest/1", sheet).status() == 201
      expect other.upload("tally/1", sheet).status() == 201
    }
  })
}

test "a line that has too many files is told so, before its limit of entries" {
  with_quotas(attachments.Options { max_files_per_owner: 1 }, () => {
    restart_with_limit(2)
    call = open_call()
    expect call.upload("manifest/1", sheet_of(1)).status() == 201
    refused = call.upload("manifest/2", sheet_of(each(1, 2), first: 2))
    expect is_refused(refused, 507, "too_many_files")
  })
}

test "a line's entries are limited over all of its voyages" {
  with_server(() => {
    restart_with_limit(5)
    first = open_call()
    second = first.next("702W")
    expect first.upload("manifest/three", sheet_of(3)).status() == 201
    expect second.upload("manifest/two", sheet_of(2)).status() == 201
    one = sheet_of(1, first: 4)
    expect is_refused(first.upload("manifest/one", one), 403, "over_quota")
    restart_with_limit(5)
    expect is_refused(first.upload("manifest/one", one), 403, "over_quota")
    expect first.upload("manifest/three", sheet_of(3)).status() == 200
    expect first.upload("tally/six", sheet_of(6)).status() == 201
    expect first.rival().upload("manifest/five", sheet_of(5)).status() == 201
    expect second.withdraw("manifest/two").status() == 204
    expect first.upload("manifest/one", one).status() == 201

    // The line now holds four entries, and a merge has two. Any other refusal comes first.
    expect is_refused(first.upload("amendment/1", merge("B1", "M")), 403, "over_quota")
    unknown = first.upload("amendment/1", merge("X", "M"))
    expect is_refused(unknown, 409, "unknown_bill")

    // A line that's past the limit keeps what it has.
    reports = [first.report().body, second.report().body]
    restart_with_limit(2)
    expect [first.report().body, second.report().body] == reports
    expect first.upload("manifest/three", sheet_of(3)).status() == 200
    expect first.withdraw("manifest/one").status() == 204
  })
}

test "a line's limit comes after an upload's other refusals" {
  with_server(() => {
    restart_with_limit(3)
    call = open_call()
    expect call.upload("manifest/m", manifest).status() == 201

    (m, header) = ("{call.path}/documents/manifest/m", "bill,container,packages")
    faulty = "{header}\nA,C4,x\n"
    expect agent("bo", "MSCU").put(m, faulty, :text).status() == 404
    expect is_refused(call.gate.put(m, faulty, :text), 403, "not_allowed")
    expect is_refused(call.upload("manifest/m", faulty), 400, "bad_file")
    expect is_refused(call.upload("manifest/m", "{header}\nA,C4,1\n"), 409, "name_taken")
    expect is_refused(call.upload("manifest/n", "{header}\nA,C4,1\n"), 409, "bill_exists")
    expect is_refused(call.upload("manifest/n", "{header}\nD,C4,1\n"), 403, "over_quota")
    expect call.file_names() == ["m"]
  })
}

test "of two manifests that arrive together, only one gets a line's last entries" {
  with_server(() => {
    restart_with_limit(5)
    first = open_call()
    calls = [first, first.next("702W")]
    statuses = simulate(
      only: [],
      () => tasks.map_index(2, i => calls[i].upload("manifest/1", sheet_of(3)).status()),
    )
    expect statuses.sorted() == [201, 403]
  })
}

test "a refused file changes nothing, and isn't left on the disk" {
  with_server(() => {
    restart_with_limit(5)
    call = open_call()
    _ = (call.upload("manifest/1", sheet_of(4)), call.upload("tally/1", sheet_of(1)), call.report())
    before = scenarios.stored_rows()
    for (path, text, status) in [
      ("manifest/2", sheet_of(2, first: 777), 403),
      ("amendment/2", merge("B1", "B777"), 403),
      ("tally/2", sheet_of(1), 409),
      ("tally/2", "{sheet_of(1, first: 777)},TOTAL,1\n", 400),
    ] {
      expect call.upload(path, text).status() == status
      expect scenarios.stored_rows() == before
      expect scenarios.count_files_containing("B777") == 0
    }
  })
}

test "whatever fails, a manifest that's retried takes up its entries once" {
  set_time_limit(5m)
  with_server(() => {
    restart_with_limit(5)
    call = open_call()
    _ = call.upload("manifest/1", sheet_of(1))
    _ = simulate(() => call.upload("manifest/2", sheet_of(2, first: 2)))
    expect call.upload("manifest/2", sheet_of(2, first: 2)).status() is 200 | 201
    expect is_refused(call.upload("manifest/3", sheet_of(3, first: 4)), 403, "over_quota")
    expect call.upload("manifest/3", sheet_of(2, first: 4)).status() == 201
  })
}

test "the server doesn't start unless LINE_ENTRIES is a positive whole number" {
  value = each("0", "-1", "1.5", "many", "5k", "")
  scenarios.run(main.main, autostart: false, () => {
    ended = scenarios.run_command("LINE_ENTRIES={value}")
    expect ended.exit_code == 2 and ended.stderr.contains("LINE_ENTRIES")
  })
}

// A plain model of the limit, written from README.md and NOTES.md. Voyages 0 and 1 are one line's,
// and 2 and 3 another's.
type Lines = Int where 1 <= it <= 4
type Limit = Int where 1 <= it <= 9

type Action =
  | declare(Lines)
  | amend
  | recount(Lines)
  | tally(Lines)
  | resend
  | withdraw
  | delete
  | restart(Limit)

data Turn { voyage: Int where 0 <= it < 4, action: Action, choice: u8 }
type Turns = List<Turn> where it.size <= 20

// A file that counts. A manifest `offers` its first bill, an amendment `merges` it, and a
// correction `recounts` its container.
data File {
  path: Text,
  text: Text,
  entries: Int,
  offers: Text? = none,
  merges: Text? = none,
  recounts: Text? = none,
}

type Port { calls: List<Call>, files: [List<File>; 4], limit: Int }

fn Port.upload(edit self, voyage: Int, file: File) {
  held = (@files[voyage / 2 * 2] + @files[voyage / 2 * 2 + 1]).sum(each => each.entries)
  (call, names) = (@calls[voyage], @calls[voyage].file_names())
  reply = call.upload(file.path, file.text)
  if file.entries > 0 and held + file.entries > @limit {
    expect is_refused(reply, 403, "over_quota") and call.file_names() == names
  } else {
    expect reply.status() == 201
    @files[voyage].push(file)
  }
}

// `number` is new for each turn, so no two files have the same name, bills or containers.
fn Port.play(edit self, turn: Turn, number: Int) {
  (at, call, files) = (turn.voyage, @calls[turn.voyage], @files[turn.voyage])
  open_bills =
    files.filter_map(file => file.offers).filter(bill => files.all(file => file.merges != bill))
  match turn.action {
    :declare(lines) => @upload(at, File {
      path: "manifest/{number}",
      text: sheet_of(lines, number),
      entries: lines,
      offers: "B{number}",
    })
    :tally(lines) =>
      @upload(at, File { path: "tally/{number}", text: sheet_of(lines, number), entries: 0 })
    :amend => {
      (path, bill) = ("amendment/{number}", open_bills.first() else "X")
      text = merge(bill, "M{number}")
      if open_bills.is_empty() {
        expect call.upload(path, text).text_at("error") == "unknown_bill"
      } else {
        @upload(at, File { path, text, entries: 2, merges: bill })
      }
    }
    :recount(lines) => {
      (path, bill) = ("correction/{number}", files.filter_map(file => file.offers).last())
      text = correction(["recount,{(bill else "B1").replace("B", "C")},,2,,x\n".repeat(lines)])
      if bill is none {
        expect call.upload(path, text).text_at("error") == "unknown_container"
      } else {
        @upload(at, File { path, text, entries: lines, recounts: bill })
      }
    }
    :resend => if not files.is_empty() {
      file = files[turn.choice % files.size]
      expect call.upload(file.path, file.text).status() == 200
    }
    :withdraw => if not files.is_empty() {
      file = files[turn.choice % files.size]
      is_needed = file.offers is some(bill)
        and (not open_bills.has(bill) or files.any(each => each.recounts == bill))
      expect call.withdraw(file.path).status() == if is_needed { 409 } else { 204 }
      if not is_needed { @files[at].retain(each => each != file) }
    }
    :delete => {
      expect staff().delete(call.path).status() == 204
      @calls[at] = call.next("{number}")
      @files[at].clear()
    }
    :restart(limit) => {
      restart_with_limit(limit)
      @limit = limit
    }
  }
}

test "an upload is refused just when it would take its own line past the limit" (
  limit: Limit,
  turns: Turns,
) {
  set_time_limit(5m)
  with_server(() => {
    restart_with_limit(limit)
    ours = open_call()
    theirs = ours.rival()
    var port = Port {
      calls: [ours, ours.next("702W"), theirs, theirs.next("702W")],
      files: [[], [], [], []],
      limit,
    }

    for count, turn in turns { port.play(turn, 10 * count) }

    // Whatever has happened, each line has just the room that's left, and a tally needs none.
    for voyage in [0, 2] {
      for count in 0..10 {
        port.play(Turn { voyage, action: :declare(1), choice: 0 }, 1_000 + count)
      }

      port.play(Turn { voyage, action: :tally(4), choice: 0 }, 2_000)
    }
  })
}
