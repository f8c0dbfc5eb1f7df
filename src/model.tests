// Runs generated uploads and withdrawals on the server and on a plain model, and compares all that
// a line is sent. The model is written from NOTES.md, and uses none of the server's code.
import json { Json }
import server/scenarios { power_loss, start }
import ./scenes { Call, agent, open_call, post_voyage, with_server }

with scenarios

// With few names, generated files often meet the same bill or container.
type Bill = a | b | c | d | e
type Box = c1 | c2 | c3 | c4 | c5
type Count = Int where 0 <= it <= 2
type Few<T> = List<T> where 1 <= it.size <= 3

data Line { bill: Bill, box: Box, packages: Count }

// A split gives its first container to one bill and the rest to another.
data Move { from: Box, is_split: Bool, first_to: Bill, rest_to: Bill }

// `repeat` sends an earlier file under a new name, even if it was withdrawn or for the other
// voyage.
type Action =
  | declare(Few<Line>)
  | amend(Move)
  | tally(Few<Line>)
  | repeat(u8)
  | withdraw(u8)
  | lose_power

data Turn { is_other_voyage: Bool, action: Action }
type Turns = List<Turn> where it.size <= 12

data Part { bill: Text, containers: List<Text> }
data Split { bill: Text, into: List<Part> }
data Merge { bills: List<Text>, into: Text }
type Step = split(Split) | merge(Merge)
Step is Json { tag = :member("type") }

type Paper = manifest(List<Line>) | amendment(Step) | tally(List<Line>)
data File { path: Text, paper: Paper }

// A manifest's line, and the bill that has it now.
data Held { bill: Text, line: Line }

fn Bill.number(self) -> Text { @name.upper_ascii() }
fn Box.number(self) -> Text { @name.upper_ascii() }

// Returns none if the files can't be followed.
fn follow(files: [File]) -> List<Held>? {
  var held = List<Held>(), gone = List<Text>()
  for file in files {
    match file.paper {
      :manifest(lines) => {
        used = gone + held.map(each => each.bill)
        for line in lines {
          if used.has(line.bill.number()) or held.any(each => each.line.box == line.box) {
            return none
          }

          held.push(Held { bill: line.bill.number(), line })
        }
      }
      :amendment(step) => {
        (from, parts) = match step {
          :split(split) => (split.bill, split.into)
          :merge(merge) => (
            merge.bills[0],
            List.filled(1, Part { bill: merge.into, containers: boxes_on(held, merge.bills[0]) }),
          )
        }

        gone.push(from)
        named = parts.flat_map(part => part.containers)
        if named.is_empty()
            or named.sorted() != boxes_on(held, from)
            or parts.any(part => gone.has(part.bill)) {
          return none
        }

        for edit each in held {
          for part in parts {
            if part.containers.has(each.line.box.number()) { each.bill = part.bill }
          }
        }
      }
      :tally(_) => {}
    }
  }

  held
}

fn boxes_on(held: [Held], bill: Str) -> List<Text> {
  held.filter(each => each.bill == bill).map(each => each.line.box.number()).sorted()
}

fn step_for(move: Move, held: [Held]) -> Step {
  bill = held.first_where(each => each.line.box == move.from)?.bill else "A"
  boxes = boxes_on(held, bill)
  if not move.is_split or boxes.is_empty() {
    return :merge(Merge { bills: [bill], into: move.first_to.number() })
  }

  var into: List<Part> = [Part { bill: move.first_to.number(), containers: [boxes[0]] }]
  if boxes.size > 1 {
    into.push(Part { bill: move.rest_to.number(), containers: copy boxes[1..] })
  }

  :split(Split { bill, into })
}

table Paper.kind(self) -> Str {
  :manifest(_)  => "manifest"
  :amendment(_) => "amendment"
  :tally(_)     => "tally"
}

fn Paper.text(self) -> Text {
  match self {
    :amendment(step) => json.object().put("steps", [step]).finish()
    :manifest(lines) | :tally(lines) => "bill,container,packages\n"
      + lines.map(line => "{line.bill},{line.box},{line.packages}\n").join("")
  }
}

data Row {
  container: Text,
  outcome: Text,
  final_bill: Text?,
  original_bill: Text?,
  packages_declared: Int?,
  packages_tallied: Int,
  times_tallied: Int,
}

data BillRows { bill: Text, containers: List<Row> }
data Report is Json { totals: Map<Text, Int>, bills: List<BillRows>, unmanifested: List<Row> }

fn row_for(box: Box, files: [File]) -> Row? {
  held = (follow(files) else []).first_where(each => each.line.box == box)
  var seen = List<Int>()
  for file in files {
    if file.paper is :tally(lines) {
      for line in lines {
        if line.box == box { seen.push(line.packages) }
      }
    }
  }

  outcome = match (held?.line.packages, seen[..]) {
    (none, []) => return none
    (none, _) => "unmanifested"
    (some(_), []) => "short"
    (some(declared), [landed]) if landed == declared => "matched"
    (some(declared), [landed]) if landed < declared => "packages_missing"
    else => "over"
  }

  Row {
    container: box.number(),
    outcome,
    final_bill: held?.bill,
    original_bill: held?.line.bill.number(),
    packages_declared: held?.line.packages,
    packages_tallied: seen.sum(),
    times_tallied: seen.size,
  }
}

fn check_reports(call: Call, files: [File]) {
  rows = Box.all.filter_map(box => row_for(box, files))
  outcomes = ["matched", "short", "over", "unmanifested", "packages_missing"]
  expected = Report {
    totals: Map.of(outcomes, name => ("{name}", Int(rows.count(row => row.outcome == name)))),
    bills: Bill.all
      .map(bill => BillRows {
        bill: bill.number(),
        containers: rows.filter(row => row.final_bill == bill.number()),
      })
      .filter(bill => not bill.containers.is_empty()),
    unmanifested: rows.filter(row => row.final_bill is none),
  }

  expect json.decode<Report>(call.report().body) == expected

  in_order = expected.unmanifested + expected.bills.flat_map(bill => bill.containers)
  expect call.agent.get("{call.path}/discrepancies.csv").body.lines()[1..].join("\n")
    == in_order.filter(row => row.outcome != "matched").map(sheet_line).join("\n")
}

fn sheet_line(row: Row) -> Text {
  declared = if row.packages_declared is some(count) { "{count}" } else { "" }
  listing = "{row.final_bill else ""},{row.original_bill else ""},{declared}"
  "{row.container},{row.outcome},{listing},{row.packages_tallied},{row.times_tallied}"
}

// Takes the action on the server, and on the model's list of files that aren't withdrawn.
fn act(call: Call, edit files: List<File>, edit sent: List<Paper>, action: Action, name: Int) {
  paper: Paper = match action {
    :declare(lines) => :manifest(lines)
    :tally(lines) => :tally(lines)
    :amend(move) => :amendment(step_for(move, follow(files) else []))
    :repeat(choice) => sent[sent.size - 1 - choice % sent.size]
    :withdraw(choice) => return withdraw(call, edit files, choice)
    :lose_power => {
      power_loss()
      return start([])
    }
  }

  sent.push(paper)
  new = File { path: "{paper.kind()}/{name}", paper }
  is_copy = paper is :tally(_) and files.any(file => file.paper == paper)
  is_valid = not is_copy and follow(files + [new]) is not none
  expect call.upload(new.path, paper.text()).status() == if is_valid { 201 } else { 409 }
  if is_valid { files.push(new) }
}

fn withdraw(call: Call, edit files: List<File>, choice: Int) {
  if files.is_empty() { return }
  var rest = copy files
  removed = rest.remove(choice % files.size)
  is_valid = follow(rest) is not none
  expect call.withdraw(removed.path).status() == if is_valid { 204 } else { 409 }
  if is_valid { files = rest }
}

test "each voyage's report and sheet agree with a plain model" (first: Few<Line>, turns: Turns) {
  set_time_limit(5m)
  with_server(() => {
    // Two lines' voyages share a terminal, and use the same numbers for their cargo.
    (ours, bo) = (open_call(), agent("bo", "MSCU"))
    theirs = Call {
      ..ours,
      agent: bo,
      path: "/voyages/{post_voyage(bo, "701E", "T1").text_at("id")}",
    }

    calls = [ours, theirs]
    var files = [List<File>(), List<File>()], sent = List<Paper>()
    for at in 0..2 {
      act(calls[at], edit files[at], edit sent, :declare(first), 99)
    }

    for count, turn in turns {
      // Names go down, so that their order isn't the order of arrival.
      at = if turn.is_other_voyage { 1 } else { 0 }
      act(calls[at], edit files[at], edit sent, turn.action, 98 - count)
      for each in 0..2 { check_reports(calls[each], files[each]) }
    }
  })
}
