// Corrects a voyage through the real routes.
import csv
import json
import tasks
import server/scenarios { Reply, start }
import ./scenes {
  Call, agent, blames_line, correction, is_refused, logged_in, manifest, mixed_tally, open_call,
  post_agent, staff, with_server,
}

with scenarios

// The manifest m has C1 and C2 on A, and C3 on B. The amendment a leaves C1 on A1, and the others
// on C. Then comes the tally h.
fn landed_call() -> Call {
  call = open_call()
  steps = [
    split_step("A", "A1", "C1", "A2", "C2"),
    `{"type":"merge","bills":["A2","B"],"into":"C"}`,
  ]
  expect call.upload("manifest/m", manifest).status() == 201
  expect call.upload("amendment/a", amendment_of(steps)).status() == 201
  expect call.upload("tally/h", mixed_tally).status() == 201
  call
}

const landed: List<Text> = ["C9,unmanifested,,,,5,1", "C2,short,C,A,20,0,0", "C3,over,C,B,30,31,1"]

const mends_all: [Str] = [
  "recount,C3,,31,,recounted",
  "add,C9,A1,5,,left off",
  "strike,C2,,,,not loaded",
]

fn split_step(bill: Str, first: Str, its_box: Str, second: Str, other_box: Str) -> Text {
  `{"type":"split",`
    + "\"bill\":\"{bill}\",\"into\":[{part(first, its_box)},{part(second, other_box)}]}"
}

fn part(bill: Str, container: Str) -> Text {
  json.object().put("bill", bill).put("containers", [container]).finish()
}

fn amendment_of(steps: [Text]) -> Text { `{"steps":[` + steps.join(",") + "]}" }

fn Call.correct(self, name: Str, lines: [Str]) -> Reply {
  @upload("correction/{name}", correction(lines))
}

// The rows of one of the voyage's sheets, after its header.
fn Call.rows_of(self, sheet: Str) -> List<Text> {
  _ = @report()
  csv.rows(@agent.get("{@path}/{sheet}").body, ',')[1..].map(row => row.join(","))
}

fn Call.discrepancies(self) -> List<Text> { @rows_of("discrepancies.csv") }

fn Call.record(self) -> List<Text> { @rows_of("corrections.csv") }

test "a correction mends the discrepancies, until it's withdrawn" {
  with_server(() => {
    call = landed_call()
    expect call.correct("k1", mends_all).status() == 201
    expect call.correct("k1", mends_all).status() == 200
    expect is_refused(call.correct("k1", ["strike,C1,,,,x"]), 409, "name_taken")
    expect call.discrepancies().is_empty()
    expect call.report().json_at("bills.0.containers.1")
      == `{"container":"C9","outcome":"matched","final_bill":"A1","original_bill":"A1","packages_declared":5,"packages_tallied":5,"times_tallied":1}`

    expect call.record() == [
      "k1,recount,C3,,C,B,30,31,recounted",
      "k1,add,C9,,A1,A1,,5,left off",
      "k1,strike,C2,,C,A,20,,not loaded",
    ]
    expect call.report().json_at("corrections")
      == "["
        + [
          `{"file":"k1","action":"recount","container":"C3","bill":"C","original_bill":"B","packages_before":30,"packages_after":31,"reason":"recounted"}`,
          `{"file":"k1","action":"add","container":"C9","bill":"A1","original_bill":"A1","packages_after":5,"reason":"left off"}`,
          `{"file":"k1","action":"strike","container":"C2","bill":"C","original_bill":"A","packages_before":20,"reason":"not loaded"}`,
        ].join(",")
        + "]"

    expect call.withdraw("correction/k1").status() == 204
    expect call.discrepancies() == landed
    expect call.report().json_at("corrections") == "[]"
    expect call.agent.get("{call.path}/corrections.csv").body
      == "\u{feff}file,action,container,new_container,bill,original_bill,packages_before,packages_after,reason\r\n"
    expect call.agent.get("{call.path}/documents/correction/k1").body == correction(mends_all)
  })
}

test "a later amendment sees a container's new number" {
  with_server(() => {
    call = landed_call()
    expect call.correct("k1", ["RENUMBER,c-2,,,c9,mistyped"]).status() == 201
    expect call.discrepancies() == ["C3,over,C,B,30,31,1", "C9,packages_missing,C,A,20,5,1"]
    record: List<Text> = ["k1,renumber,C2,C9,C,A,20,20,mistyped"]
    expect call.record() == record
    expect call.report().text_at("corrections.0.new_container") == "C9"

    by_old = call.upload("amendment/b", amendment_of([split_step("C", "D", "C2", "E", "C3")]))
    expect is_refused(by_old, 409, "container_not_on_bill")
    by_new = call.upload("amendment/b", amendment_of([split_step("C", "D", "C9", "E", "C3")]))
    expect by_new.status() == 201 and call.record() == record
    expect is_refused(call.withdraw("correction/k1"), 409, "container_not_on_bill")
  })
}

test "a struck container can be manifested again, and its empty bill given cargo" {
  with_server(() => {
    call = landed_call()
    expect call.correct("k1", ["strike,C1,,,,other port"]).status() == 201
    report = call.report()
    expect report.text_at("unmanifested.0.container") == "C1"
    expect report.int_at("bills.size") == 1 and report.text_at("bills.0.bill") == "C"

    expect is_refused(
      call.upload("manifest/n", "bill,container,packages\nA1,C7,1\n"),
      409,
      "bill_exists",
    )
    expect call.upload("manifest/n", "bill,container,packages\nF,C1,10\n").status() == 201
    expect call.report().text_at("bills.1.bill") == "F"
    expect call.report().text_at("bills.1.containers.0.outcome") == "matched"
    expect is_refused(call.withdraw("correction/k1"), 409, "container_repeated")

    expect call.correct("k2", ["add,C7,A1,1,,late"]).status() == 201
    expect call.discrepancies().has("C7,short,A1,A1,1,0,0")
  })
}

test "a correction that doesn't fit is refused whole, naming the bill or container" {
  with_server(() => {
    call = landed_call()
    for (lines, code, named) in [
      ("add,C1,A,5,,x", "bill_replaced", " A "),
      ("add,C9,Z,5,,x", "unknown_bill", " Z."),
      ("add,C1,C,5,,x", "container_repeated", " C1 "),
      ("renumber,C2,,,C3,x", "container_repeated", " C3 "),
      ("renumber,C2,,,C2,x", "container_repeated", " C2 "),
      ("strike,C9,,,,x", "unknown_container", " C9 "),
      ("strike,C2,,,,x\nrecount,C2,,5,,x", "unknown_container", " C2 "),
    ] {
      reply = call.correct("k1", [lines])
      expect is_refused(reply, 409, code) and reply.text_at("message").contains(named)
    }

    expect call.file_names() == ["m", "a", "h"] and call.discrepancies() == landed
  })
}

test "a correction that can't be read is refused with its line" {
  with_server(() => {
    call = landed_call()
    for line in [
      "strike,C2,,,,", "strike,C2,,20,,x", "move,C2,,,,x", "add,TOTAL,C,5,,x", "recount,C3,,,,x",
    ] {
      expect blames_line(call.correct("k1", [line]), 2)
    }
  })
}

test "a spreadsheet wouldn't run a reason from the record" {
  with_server(() => {
    call = landed_call()
    expect call.upload("correction/k1", "action,container,reason\nstrike,C2,=1+1\n").status() == 201
    expect call.report().text_at("corrections.0.reason") == "=1+1"
    expect call.record() == ["k1,strike,C2,,C,A,20,,'=1+1"]
  })
}

// Unlike the numbers of bills and containers, a name or a reason keeps its case.
test "a spreadsheet wouldn't change a name, a number or a reason in the record" {
  with_server(() => {
    call = open_call()
    _ = call.upload("manifest/m", "bill,container,packages\nMAR2701,007,999999999\n")
    (name, reason) = (each("mar-27", "007", "-A1"), each("3 March", "1/2", "@SUM(A1)", "+A1"))
    expect call.correct(name, ["renumber,007,,,1E5,{reason}"]).status() == 201
    expect call.record()
      == ["'{name},renumber,'007,'1E5,'MAR2701,'MAR2701,999999999,999999999,'{reason}"]
  })
}

test "the record is for the sheet's readers, and is never out of date" {
  with_server(() => {
    call = landed_call()
    (bo, port) = (agent("bo", "MSCU"), staff())
    _ = call.report()
    expect call.correct("k1", mends_all).status() == 201
    expect is_refused(call.agent.get("{call.path}/corrections.csv"), 409, "reconciling")

    _ = call.report()
    for (client, status) in [(call.agent, 200), (port, 200), (bo, 404), (call.gate, 401)] {
      for sheet in ["corrections.csv", "discrepancies.csv"] {
        expect client.get("{call.path}/{sheet}").status() == status
      }
    }
  })
}

test "a withdrawal changes the record, unless the corrections wouldn't then fit" {
  with_server(() => {
    call = landed_call()
    expect call.correct("k1", ["recount,C3,,31,,x"]).status() == 201
    expect call.correct("k2", ["recount,C3,,32,,y"]).status() == 201
    expect call.discrepancies().has("C3,packages_missing,C,B,32,31,1")
    expect call.record() == ["k1,recount,C3,,C,B,30,31,x", "k2,recount,C3,,C,B,31,32,y"]

    expect call.withdraw("correction/k1").status() == 204
    expect call.withdraw("amendment/a").status() == 204
    expect call.discrepancies().has("C3,packages_missing,B,B,32,31,1")
    expect call.record() == ["k2,recount,C3,,B,B,30,32,y"]
    start([])
    expect call.record() == ["k2,recount,C3,,B,B,30,32,y"]
    expect is_refused(call.withdraw("manifest/m"), 409, "unknown_container")
  })
}

test "of two corrections that arrive together and clash, one is refused" {
  with_server(() => {
    call = landed_call()
    lines = ["strike,C2,,,,x", "renumber,C2,,,C9,y"]
    statuses =
      simulate(only: [], () => tasks.map_index(2, i => call.correct("k{i}", [lines[i]]).status()))
    expect statuses.sorted() == [201, 409]
  })
}

test "each line of a correction is an entry, and striking makes no room" {
  with_server(() => {
    start(["LINE_ENTRIES=12"])
    call = landed_call()
    expect is_refused(call.correct("k1", mends_all), 403, "over_quota")
    expect call.correct("k1", ["strike,C2,,,,x"]).status() == 201
    expect is_refused(call.correct("k2", ["strike,C1,,,,x"]), 403, "over_quota")
    expect is_refused(call.correct("k2", ["strike,C9,,,,x"]), 409, "unknown_container")

    expect call.withdraw("correction/k1").status() == 204
    expect call.correct("k2", ["strike,C1,,,,x"]).status() == 201
  })
}

test "only the line sends or withdraws a correction, and only it and staff read one" {
  with_server(() => {
    call = landed_call()
    expect call.correct("k1", mends_all).status() == 201
    id = post_agent(staff(), "al", "MAEU").text_at("id")
    leaver = logged_in("al")
    expect staff().delete("/agents/{id}").status() == 204

    files = "{call.path}/documents"
    for (client, to_read, to_write) in [
      (agent("bo", "MSCU"), 404, 404),
      (call.gate, 403, 403),
      (staff(), 200, 403),
      (leaver, 401, 401),
      (scenarios.anonymous(), 401, 401),
    ] {
      for file in ["{files}/correction/k1", "{files}/amendment/a"] {
        expect client.get(file).status() == to_read
        expect client.delete(file).status() == to_write
      }

      expect client.put("{files}/correction/k2", correction(["strike,C1,,,,x"]), :text).status()
        == to_write
    }

    listed = call.gate.get(files)
    expect listed.int_at("items.size") == 1 and listed.text_at("items.0.name") == "h"
    expect call.file_names() == ["m", "a", "h", "k1"] and call.discrepancies().is_empty()
  })
}
