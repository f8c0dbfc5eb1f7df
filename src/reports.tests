import server/scenarios
import ./scenes {
  Call, agent, is_refused, manifest, merge, mixed_tally, open_call, staff, tally_of_c1, with_server,
}

with scenarios

const split = `{"steps":[{"type":"split","bill":"A","into":[{"bill":"A1","containers":["C1"]},{"bill":"A2","containers":["C2"]}]}]}`

test "a report has each container under its final bill, or as unmanifested" {
  with_server(() => {
    call = open_call()
    _ = call.upload("tally/1", "container,packages\nC3,31\nC9,5\n")
    _ = call.upload("manifest/1", manifest)
    _ = call.upload("amendment/z", split)
    _ = call.upload("amendment/a", merge("A2", "B"))
    _ = call.upload("tally/2", "container,packages\nc-1,10\n")

    report = call.report()
    expect report.json_at("totals")
      == `{"matched":1,"short":1,"over":1,"unmanifested":1,"packages_missing":0}`
    expect report.int_at("bills.size") == 2
    expect report.text_at("bills.0.bill") == "A1" and report.text_at("bills.1.bill") == "B"
    expect report.text_at("bills.0.containers.0.outcome") == "matched"
    expect report.json_at("bills.1.containers.0")
      == `{"container":"C2","outcome":"short","final_bill":"B","original_bill":"A","packages_declared":20,"packages_tallied":0,"times_tallied":0}`
    expect report.text_at("bills.1.containers.1.outcome") == "over"
    expect report.json_at("unmanifested")
      == `[{"container":"C9","outcome":"unmanifested","packages_tallied":5,"times_tallied":1}]`
  })
}

test "a report that's out of date is never sent" {
  with_server(() => {
    call = open_call()
    expect call.report().int_at("bills.size") == 0
    _ = call.upload("manifest/1", manifest)
    expect call.report().int_at("totals.short") == 3

    _ = call.upload("tally/1", tally_of_c1)
    early = call.agent.get("{call.path}/report")
    expect is_refused(early, 409, "reconciling")
    expect call.report().int_at("totals.short") == 2

    _ = call.withdraw("tally/1")
    expect call.report().int_at("totals.short") == 3
  })
}

test "a report is for its line and staff" {
  with_server(() => {
    call = open_call()
    _ = call.report()
    expect staff().get("{call.path}/report").status() == 200
    expect call.gate.get("{call.path}/report").status() == 401
    expect agent("bo", "MSCU").get("{call.path}/report").status() == 404
  })
}

test "the sheet lists each discrepancy, and nothing that matched" {
  with_server(() => {
    call = open_call()
    _ = call.upload("manifest/1", "{manifest}007,C4,40\nB,C5,50\n")
    _ = call.upload("amendment/1", merge("A", "M"))
    _ = call.upload("tally/1", "container,packages\nC9,5\nC1,10\nC3,30\nC4,39\nC5,51\n")
    _ = call.upload("tally/2", "container,packages\nC3,30\n")
    expect call.agent.get("{call.path}/discrepancies.csv").status() == 409

    _ = call.report()
    sheet = call.agent.get("{call.path}/discrepancies.csv")
    expect sheet.header("content-type") == "text/csv; charset=utf-8"
    expect sheet.body.trim_prefix("\u{feff}").lines() == [
      "container,outcome,final_bill,original_bill,packages_declared,packages_tallied,times_tallied",
      "C9,unmanifested,,,,5,1",
      // A spreadsheet would make 007 into 7.
      `"C4","packages_missing","'007","'007","40","39","1"`,
      "C3,over,B,B,30,60,2",
      "C5,over,B,B,50,51,1",
      "C2,short,M,A,20,0,0",
    ]
  })
}

test "both sheets have a byte order mark and CRLF, and quote only the rows that need it" {
  with_server(() => {
    call = open_call()
    fixes = ["action,container,packages,reason", `recount,C2,0,"wet, torn"`, "strike,C1,,=1+1"]
    _ = call.upload("manifest/m", "bill,container,packages\n007,C1,10\nB,C2,20\n")
    _ = call.upload("correction/k", fixes.join("\n"))
    _ = call.upload("tally/h", "container,packages\nC9,0\n")
    _ = call.report()
    expect call.agent.get("{call.path}/discrepancies.csv").body == for_excel([
      "container,outcome,final_bill,original_bill,packages_declared,packages_tallied,times_tallied",
      "C9,unmanifested,,,,0,1",
      "C2,short,B,B,0,0,0",
    ])
    expect call.agent.get("{call.path}/corrections.csv").body == for_excel([
      "file,action,container,new_container,bill,original_bill,packages_before,packages_after,reason",
      `k,recount,C2,,B,B,20,0,"wet, torn"`,
      `"k","strike","C1","","'007","'007","10","","'=1+1"`,
    ])
  })
}

fn for_excel(lines: [Str]) -> Text { "\u{feff}{lines.join("\r\n")}\r\n" }

test "the sheet leaves a count as a number, however long it is" {
  with_server(() => {
    call = open_call()
    _ = call.upload("tally/h", "container,packages\n{"C1,999999999\n".repeat(1_000)}")
    _ = call.report()
    expect call.agent.get("{call.path}/discrepancies.csv").body.lines()[1]
      == "C1,unmanifested,,,,999999999000,1000"
  })
}

test "the sheet marks a bill that a spreadsheet would make into a date" {
  with_server(() => {
    call = open_call()
    _ = call.upload("manifest/1", "bill,container,packages\nMAR2701,MSKU1234565,1\n")
    _ = call.report()
    sheet = call.agent.get("{call.path}/discrepancies.csv").body
    expect csv.rows(sheet, ',')[1][..4] == ["MSKU1234565", "short", "'MAR2701", "'MAR2701"]
  })
}

// A month's name, in full or cut short, with a day or a year on either side or on both.
data WrittenDate {
  month: Int where 0 <= it < 12,
  letters: Int where 3 <= it <= 9,
  day: Int where 1 <= it <= 31,
  year: Int where 0 <= it <= 9_999,
}

fn WrittenDate.spellings(self, gap: Str) -> List<Text> {
  names = "JANUARY FEBRUARY MARCH APRIL MAY JUNE JULY AUGUST SEPTEMBER OCTOBER NOVEMBER DECEMBER"
  month = names.words().list()[@month].first_bytes(@letters)
  ["{@day}{gap}{month}", "{month}{gap}{@year}", "{@day}{gap}{month}{gap}{@year}"]
}

// Manifests each container on its bill, and returns each row's container and its two bills.
fn numbers_in_sheet(call: Call, cargo: [(Text, Text)]) -> List<List<Text>> {
  lines = cargo.map(((container, bill)) => "{container},{bill},1\n").join("")
  expect call.upload("manifest/1", "container,bill,packages\n{lines}").status() == 201
  _ = call.report()
  rows = csv.rows(call.agent.get("{call.path}/discrepancies.csv").body, ',')
  rows[1..].map(row => [row[0], row[2], row[3]])
}

test "no number in the sheet can be taken for a date" (date: WrittenDate) {
  with_server(() => {
    (containers, bills) = (date.spellings(""), date.spellings(each("", "-", "/", ".")))
    cargo = List.filled_by(containers.size, at => (containers[at], bills[at]))
    expect numbers_in_sheet(open_call(), cargo).sorted()
      == cargo.map(((container, bill)) => marked([container, bill, bill])).sorted()
  })
}

fn marked(numbers: [Text]) -> List<Text> { numbers.map(number => "'{number}") }

// A ' shows in Excel, and spoils a lookup. Some owners' codes begin as a month does.
test "the sheet leaves a standard container number as it is" {
  with_server(() => {
    number = "{each("MSKU", "MARU", "JANU", "AUGU")}0002701"
    expect numbers_in_sheet(open_call(), [(number, number)]) == [[number, number, number]]
  })
}

test "a line that replaces its manifest to fit the tally can't hide that from the report" {
  with_server(() => {
    call = open_call()
    _ = call.upload("manifest/m", manifest)
    _ = call.upload("tally/h", mixed_tally)
    expect call.report().json_at("withdrawn") == "[]"

    _ = call.withdraw("manifest/m")
    _ = call.upload("manifest/m2", "bill,container,packages\nA,C1,10\nB,C3,31\nB,C9,5\n")
    fitted = call.report()
    expect fitted.json_at("totals")
      == `{"matched":3,"short":0,"over":0,"unmanifested":0,"packages_missing":0}`
    expect fitted.json_at("corrections") == "[]"
    m = call.agent.get("{call.path}/documents").json_at("items.0")
    expect fitted.json_at("withdrawn") == "[{m}]"
    expect m.starts_with(`{"kind":"manifest","name":"m","size":48,"sha256":`)
    expect m.contains("uploaded_at") and m.contains("withdrawn_at")

    _ = call.withdraw("tally/h")
    untallied = call.report()
    expect untallied.json_at("totals")
      == `{"matched":0,"short":3,"over":0,"unmanifested":0,"packages_missing":0}`
    h = call.agent.get("{call.path}/documents").json_at("items.1")
    expect untallied.json_at("withdrawn") == "[{m},{h}]" and h.contains(`"name":"h"`)
  })
}
