// Runs the built server, for what a simulation can't show: real sockets and files, speed and
// memory.
import exec
import json { Json }
import web
import ./built {
  add_agent, add_gate, amendment_of, await_reconciling, await_report, bill, container, download,
  fix_header, log_in, merge_step, post_voyage, put_file, sheet_of, start,
}

data Voyage is Json { totals: Totals?, changed_at: Moment? }
data Page is Json { items: List<Voyage> }
data Totals { matched: Int = 0, short: Int = 0, over: Int = 0, unmanifested: Int = 0 }
data Change { action: Text }
data Report is Json { totals: Totals, corrections: List<Change> }

const most = 100_000  // A voyage's limit for each kind of document.

fn open_voyage(agent: web.Client, number: Str) -> Text {
  post_voyage(agent, number) else panic("the server is full")
}

fn upload(by: web.Client, id: Str, kind: Str, name: Str, text: Str, expected: Int = 201) {
  began = Clock.monotonic()
  status = put_file(by, id, kind, name, text)
  Console.print("{kind} of {text.size} bytes: {status} in {Clock.monotonic() - began}")
  if status != expected { panic("an upload got the wrong status") }
}

fn await_totals(agent: web.Client, id: Str, expected: Totals, corrections: Int = 0) {
  began = Clock.monotonic()
  report = await_report(agent, id)
  decoded = json.decode<Report>(report)
  if decoded.totals != expected { panic("the totals are wrong") }
  if json.decode<Voyage>(download(agent, "/voyages/{id}")).totals != expected {
    panic("the voyage's totals aren't its report's")
  }

  sheet = download(agent, "/voyages/{id}/discrepancies.csv")
  if sheet.count(byte => byte == '\n') != 1 + expected.short + expected.unmanifested {
    panic("the sheet has the wrong number of lines")
  }

  record = download(agent, "/voyages/{id}/corrections.csv")
  if decoded.corrections.size != corrections
      or record.count(byte => byte == '\n') != 1 + corrections {
    panic("the record has the wrong number of rows")
  }

  Console.print(
    "report of {report.size} bytes and sheet of {sheet.size} in {Clock.monotonic() - began}"
  )
}

// The widest report: every container has its own bill and is short, and as many are unmanifested.
fn upload_widest(agent: web.Client, gate: web.Client, number: Str) -> Text {
  id = open_voyage(agent, number)
  goods = "x".repeat(99)  // This brings the file close to 16 MiB.
  manifest = sheet_of(
    "bill,container,packages,goods",
    most,
    i => "{bill(i)},{container(i)},999999999,{goods}",
  )
  upload(agent, id, "manifest", "1", manifest)
  upload(
    gate,
    id,
    "tally",
    "1",
    sheet_of("container,packages", most, i => "{container(most + i)},1"),
  )

  upload(gate, id, "tally", "2", "container,packages\nC1,1\n", expected: 409)
  upload(
    gate,
    id,
    "tally",
    "2",
    sheet_of("container,packages", 4_000_000, _ => "7,1"),
    expected: 413,
  )
  id
}

// The largest record: as many containers again are added, with the longest names and reasons.
fn add_most(agent: web.Client, id: Str, reason_letter: Str) {
  (files, reason) = (4, reason_letter.repeat(100))
  for file in 0..files {
    added = sheet_of(fix_header, most / files, i => {
      number = i * files + file
      "add,{container(2 * most + number)},{bill(number)},999999999,,{reason}"
    })

    upload(agent, id, "correction", "{file}".repeat(100), added)
  }
}

// The longest chain: one bill has every container, and is merged into another again and again.
fn upload_deepest(agent: web.Client, gate: web.Client) -> Text {
  id = open_voyage(agent, "deepest")
  upload(
    agent,
    id,
    "manifest",
    "1",
    sheet_of("bill,container,packages", most, i => "B0,{container(i)},1"),
  )
  upload(gate, id, "tally", "1", sheet_of("container,packages", most, i => "{container(i)},1"))

  links = most / 2 - 1
  upload(
    agent,
    id,
    "amendment",
    "1",
    amendment_of(List.filled_by(links, i => merge_step("B{i}", "B{i + 1}"))),
  )
  upload(agent, id, "amendment", "2", amendment_of([merge_step("B{links}", "B0")]), expected: 409)
  id
}

// The largest split: nearly as many containers as the amendments may name.
fn upload_split(agent: web.Client) -> Text {
  id = open_voyage(agent, "split")
  count = most - 2
  upload(
    agent,
    id,
    "manifest",
    "1",
    sheet_of("bill,container,packages", count, i => "A,{container(i)},1"),
  )
  containers = json.encode(List.filled_by(count, container))
  step = `{"type":"split","bill":"A","into":[{"bill":"B","containers":` + containers + "}]}"
  upload(agent, id, "amendment", "1", amendment_of([step]))

  // This is the most items that fit in an amendment's file.
  flood =
    json.object().put("type", "merge").put("bills", List.filled(1_048_000, "B")).put("into", "C")
  upload(agent, id, "amendment", "2", amendment_of([flood.finish()]), expected: 413)
  id
}

// Fills a line to the 1,000,000 entries that it may have by default, and returns a new voyage.
fn fill_line(agent: web.Client) -> Text {
  manifest = sheet_of("bill,container,packages", most, i => "A,C{i},1")
  for number in 0..10 {
    upload(agent, open_voyage(agent, "{number}"), "manifest", "1", manifest)
  }

  open_voyage(agent, "one more")
}

// A full page: 200 voyages of 5,000 containers, each with one that's short.
fn check_full_page(agent: web.Client, gate: web.Client) {
  manifest = sheet_of("bill,container,packages", 5_000, i => "{bill(i)},{container(i)},1")
  tally = sheet_of("container,packages", 4_999, i => "{container(i)},1")
  for number in 0..200 {
    id = open_voyage(agent, "{number}")
    upload(agent, id, "manifest", "1", manifest)
    upload(gate, id, "tally", "1", tally)
  }

  await_reconciling(() => timed_page(agent).all(voyage => voyage.totals is not none))
  expected = Totals { matched: 4_999, short: 1 }
  if timed_page(agent).count(each => each.totals == expected and each.changed_at is not none)
      != 200 {
    panic("the page is wrong")
  }
}

fn timed_page(agent: web.Client) -> List<Voyage> {
  began = Clock.monotonic()
  page = json.decode<Page>(download(agent, "/voyages?limit=200"))
  took = Clock.monotonic() - began
  Console.print("page of {page.items.size} voyages in {took}")
  if took > 1s { panic("the page was too slow") }
  page.items
}

fn main() {
  var server = start()
  staff = log_in("port")
  gate = add_gate(staff)
  (agent, rival) = (add_agent(staff, "ann", "MAEU"), add_agent(staff, "cy", "CMDU"))

  one_more = fill_line(rival)
  one_line = "bill,container,packages\nA,C1,1\n"
  upload(rival, one_more, "manifest", "1", one_line, expected: 403)

  // One of these takes the most bytes in JSON, and the other in memory.
  for at, reason_letter in ["\u{1}", "🚢"] {
    widest = upload_widest(agent, gate, "widest {at}")
    await_totals(agent, widest, Totals { short: most, unmanifested: most })
    add_most(agent, widest, reason_letter)
    await_totals(agent, widest, Totals { short: 2 * most, unmanifested: most }, corrections: most)
  }

  split = upload_split(agent)
  deepest = upload_deepest(agent, gate)

  // The uploads are really on the disk, and so is the need to reconcile them.
  _ = exec.stop(server, :kill, 0s)
  server = start()
  upload(rival, one_more, "manifest", "1", one_line, expected: 403)
  await_totals(agent, deepest, Totals { matched: most })
  await_totals(agent, split, Totals { short: most - 2 })

  // Each of these has to be found on one bill of 100,000, at the end of the longest chain.
  upload(
    agent,
    deepest,
    "correction",
    "1",
    sheet_of(fix_header, most, i => "strike,{container(i)},,,,x"),
  )
  await_totals(agent, deepest, Totals { unmanifested: most }, corrections: most)

  check_full_page(add_agent(staff, "bo", "MSCU"), gate)

  if exec.stop(server, :term, 10s) is not :exited(0) { panic("the server didn't stop cleanly") }
}
