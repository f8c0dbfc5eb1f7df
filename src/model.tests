// Runs generated uploads and withdrawals on the server and on a plain model, and compares all that
// a line is sent. The model is written from README.md and NOTES.md, and uses none of the server's
// code.
import json { Json }
import server/scenarios { power_loss, start }
import ./scenes { Call, correction, open_call, with_server }

with scenarios

// With few names, generated files often meet the same bill or container.
type Bill = a | b | c | d | e
type Box = c1 | c2 | c3 | c4 | c5
type Count = Int where 0 <= it <= 2
type Few<T> = List<T> where 1 <= it.size <= 3

data Line { bill: Bill, box: Box, packages: Count }

// A split gives its first container to one bill and the rest to another.
data Move { from: Box, is_split: Bool, first_to: Bill, rest_to: Bill }

// A correction's line, which uses only the cells that its verb needs.
type Verb = add | strike | recount | renumber
data Fix { verb: Verb, box: Box, bill: Bill, packages: Count, new_box: Box }

// `mend` is a correction that's aimed at the cargo, so that it usually fits. `repeat` sends an
// earlier file under a new name, even if it was withdrawn or for the other voyage.
type Action =
  | declare(Few<Line>)
  | amend(Move)
  | tally(Few<Line>)
  | correct(Few<Fix>)
  | mend(Few<Fix>)
  | repeat(u8)
  | withdraw(u8)
  | lose_power

data Turn { is_other_voyage: Bool, action: Action }
type Turns = List<Turn> where it.size <= 12

data Part { bill: Text, containers: List<Text> }
data Split { bill: Text, into: List<Part> }
data Merge { bills: List<Text>, into: Text }
type Step = split(Split) | merge(Merge)
Step is Json { tag = :member("type") }

type Paper = manifest(List<Line>) | amendment(Step) | tally(List<Line>) | correction(List<Fix>)
data File { path: Text, paper: Paper }

// A manifest's line, and the bill that has it now.
data Held { bill: Text, line: Line }

fn Bill.number(self) -> Text { @name.upper_ascii() }
fn Box.number(self) -> Text { @name.upper_ascii() }

data Change {
  file: Text,
  action: Text,
  container: Text,
  new_container: Text? = none,
  bill: Text,
  original_bill: Text,
  packages_before: Int?,
  packages_after: Int?,
  reason: Text = "why",
}

// `open` has the bills that haven't been split or merged away, even those that are empty.
data Ship { held: List<Held> = [], open: List<Text> = [], record: List<Change> = [] }

// Returns false if the line doesn't fit.
fn Ship.correct(edit self, file: Str, fix: Fix) -> Bool {
  found = @held.find_where(each => each.line.box == fix.box)
  if fix.verb is :add {
    if found is not none or not @open.has(fix.bill.number()) { return false }
    line = Line { bill: fix.bill, box: fix.box, packages: fix.packages }
    @held.push(Held { bill: fix.bill.number(), line })
  }

  at = @held.find_where(each => each.line.box == fix.box) else return false
  var change = Change {
    file,
    action: fix.verb.name,
    container: fix.box.number(),
    bill: @held[at].bill,
    original_bill: @held[at].line.bill.number(),
    packages_before: @held[at].line.packages,
    packages_after: @held[at].line.packages,
  }

  match fix.verb {
    :add => change.packages_before = none
    :strike => {
      _ = @held.remove(at)
      change.packages_after = none
    }
    :recount => {
      @held[at].line.packages = fix.packages
      change.packages_after = fix.packages
    }
    :renumber => {
      if @held.any(each => each.line.box == fix.new_box) { return false }
      @held[at].line.box = fix.new_box
      change.new_container = fix.new_box.number()
    }
  }

  @record.push(change)
  true
}

// Points each line at a container and a bill that suit its verb, if there are any.
fn aimed(fixes: [Fix], take ship: Ship) -> List<Fix> {
  var lines = List<Fix>()
  for fix in fixes {
    free = Box.all.filter(box => ship.held.all(each => each.line.box != box))
    boxes = if fix.verb is :add { free } else { ship.held.map(each => each.line.box) }
    bills = Bill.all.filter(bill => ship.open.has(bill.number()))
    line = Fix {
      ..fix,
      box: boxes.get(Int(fix.box) % max(boxes.size, 1)) else fix.box,
      bill: bills.get(Int(fix.bill) % max(bills.size, 1)) else fix.bill,
      new_box: free.first() else fix.new_box,
    }

    _ = ship.correct("", line)
    lines.push(line)
  }

  lines
}

// Returns none if the files can't be followed.
fn follow(files: [File]) -> Ship? {
  var ship = Ship {}, gone = List<Text>()
  for file in files {
    match file.paper {
      :manifest(lines) => {
        used = gone + ship.open
        for line in lines {
          if used.has(line.bill.number()) or ship.held.any(each => each.line.box == line.box) {
            return none
          }

          ship.held.push(Held { bill: line.bill.number(), line })
          ship.open.push(line.bill.number())
        }
      }
      :correction(fixes) => for fix in fixes {
        if not ship.correct(file.path.trim_prefix("correction/"), fix) { return none }
      }
      :amendment(step) => {
        (from, parts) = match step {
          :split(split) => (split.bill, split.into)
          :merge(merge) => (
            merge.bills[0],
            List.filled(1, Part {
              bill: merge.into,
              containers: boxes_on(ship.held, merge.bills[0]),
            }),
          )
        }

        gone.push(from)
        named = parts.flat_map(part => part.containers)
        if not ship.open.has(from)
            or named.sorted() != boxes_on(ship.held, from)
            or parts.any(part => gone.has(part.bill)) {
          return none
        }

        ship.open = ship.open.filter(bill => bill != from) + parts.map(part => part.bill)
        for edit each in ship.held {
          for part in parts {
            if part.containers.has(each.line.box.number()) { each.bill = part.bill }
          }
        }
      }
      :tally(_) => {}
    }
  }

  ship
}

fn boxes_on(held: [Held], bill: Str) -> List<Text> {
  held.filter(each => each.bill == bill).map(each => each.line.box.number()).sorted()
}

fn step_for(move: Move, ship: Ship) -> Step {
  empty = ship.open.first_where(open => boxes_on(ship.held, open).is_empty())
  bill = ship.held.first_where(each => each.line.box == move.from)?.bill else empty else "A"
  boxes = boxes_on(ship.held, bill)
  if not move.is_split or boxes.is_empty() {
    return :merge(Merge { bills: [bill], into: move.first_to.number() })
  }

  var into: List<Part> = [Part { bill: move.first_to.number(), containers: [boxes[0]] }]
  if boxes.size > 1 {
    into.push(Part { bill: move.rest_to.number(), containers: copy boxes[1..] })
  }

  :split(Split { bill, into })
}

table Paper.kind(self) -> Str {
  :manifest(_)   => "manifest"
  :amendment(_)  => "amendment"
  :tally(_)      => "tally"
  :correction(_) => "correction"
}

fn Paper.text(self) -> Text {
  match self {
    :amendment(step) => json.object().put("steps", [step]).finish()
    :correction(fixes) => correction([fixes.map(fix => fix.text()).join("\n")])
    :manifest(lines) | :tally(lines) => "bill,container,packages\n"
      + lines.map(line => "{line.bill},{line.box},{line.packages}\n").join("")
  }
}

fn Fix.text(self) -> Text {
  cells = match @verb {
    :add => "{@bill},{@packages},"
    :strike => ",,"
    :recount => ",{@packages},"
    :renumber => ",,{@new_box}"
  }

  "{@verb},{@box},{cells},why"
}

data Row {
  container: Text,
  outcome: Text,
  final_bill: Text?,
  original_bill: Text?,
  packages_declared: Int?,
  packages_tallied: Int,
  times_tallied: Int,
}

data BillRows { bill: Text, containers: List<Row> }

data Report is Json {
  totals: Map<Text, Int>,
  bills: List<BillRows>,
  unmanifested: List<Row>,
  corrections: List<Change>,
}

fn row_for(box: Box, files: [File]) -> Row? {
  held = (follow(files) else Ship {}).held.first_where(each => each.line.box == box)
  var seen = List<Int>()
  for file in files {
    if file.paper is :tally(lines) {
      for line in lines {
        if line.box == box { seen.push(line.packages) }
      }
    }
  }

  outcome = match (held?.line.packages, seen[..]) {
    (none, []) => return none
    (none, _) => "unmanifested"
    (some(_), []) => "short"
    (some(declared), [landed]) if landed == declared => "matched"
    (some(declared), [landed]) if landed < declared => "packages_missing"
    else => "over"
  }

  Row {
    container: box.number(),
    outcome,
    final_bill: held?.bill,
    original_bill: held?.line.bill.number(),
    packages_declared: held?.line.packages,
    packages_tallied: seen.sum(),
    times_tallied: seen.size,
  }
}

fn check_reports(call: Call, files: [File]) {
  rows = Box.all.filter_map(box => row_for(box, files))
  outcomes = ["matched", "short", "over", "unmanifested", "packages_missing"]
  expected = Report {
    totals: Map.of(outcomes, name => ("{name}", Int(rows.count(row => row.outcome == name)))),
    bills: Bill.all
      .map(bill => BillRows {
        bill: bill.number(),
        containers: rows.filter(row => row.final_bill == bill.number()),
      })
      .filter(bill => not bill.containers.is_empty()),
    unmanifested: rows.filter(row => row.final_bill is none),
    corrections: follow(files)?.record else [],
  }

  report = json.decode<Report>(call.report().body)
  expect report == expected
  check_balance(report, files)
  check_standing(call, expected.totals)
  check_withdrawn(call, files)
  expect call.agent.get("{call.path}/corrections.csv").body.lines()[1..].join("\n")
    == expected.corrections.map(record_line).join("\n")

  in_order = expected.unmanifested + expected.bills.flat_map(bill => bill.containers)
  expect call.agent.get("{call.path}/discrepancies.csv").body.lines()[1..].join("\n")
    == in_order.filter(row => row.outcome != "matched").map(sheet_line).join("\n")
}

data Standing is Json { totals: Map<Text, Int>?, changed_at: Moment? }

data Listed {
  kind: Text,
  name: Text,
  size: Int,
  sha256: Text,
  uploaded_at: Moment,
  withdrawn_at: Moment?,
}

data Listing is Json { items: List<Listed> }

fn check_standing(call: Call, totals: Map<Text, Int>) {
  documents = json.decode<Listing>(call.agent.get("{call.path}/documents").body).items
  expect json.decode<Standing>(call.shown_to(call.agent).body)
    == Standing { totals, changed_at: latest_time(documents) }
  expect json.decode<Standing>(call.shown_to(call.gate).body) == Standing {
    totals: none,
    changed_at: latest_time(documents.filter(each => each.kind == "tally")),
  }
}

data Withdrawals is Json { withdrawn: List<Listed> }

// Every file that the voyage ever accepted either counts, or is named in the report.
fn check_withdrawn(call: Call, files: [File]) {
  documents = json.decode<Listing>(call.agent.get("{call.path}/documents").body).items
  expect json.decode<Withdrawals>(call.report().body).withdrawn
    == documents.filter(each => files.all(file => file.path != "{each.kind}/{each.name}"))
}

fn latest_time(documents: [Listed]) -> Moment? {
  var times = List<Moment>()
  for document in documents {
    times.push(document.uploaded_at)
    if document.withdrawn_at is some(time) { times.push(time) }
  }

  times.sorted().last()
}

// Nothing is corrected unseen. This adds up what was sent, and doesn't follow the bills.
fn check_balance(report: Report, files: [File]) {
  declared = files.flat_map(file => if file.paper is :manifest(lines) { lines } else { [] })
  for bill in Bill.all {
    changes = report.corrections.filter(change => change.original_bill == bill.number())
    came = declared.filter(line => line.bill == bill).map(line => Int(line.packages))
      + changes.filter_map(change => change.packages_after)
    went = changes.filter_map(change => change.packages_before)
    shown = report.bills
      .flat_map(each => each.containers)
      .filter(row => row.original_bill == bill.number())
      .filter_map(row => row.packages_declared)
    expect shown.size == came.size - went.size and shown.sum() == came.sum() - went.sum()
  }
}

fn cell(count: Int?) -> Text {
  if count is some(number) { "{number}" } else { "" }
}

fn record_line(change: Change) -> Text {
  numbers = "{change.container},{change.new_container else ""},{change.bill},{change.original_bill}"
  packages = "{cell(change.packages_before)},{cell(change.packages_after)}"
  "{change.file},{change.action},{numbers},{packages},{change.reason}"
}

fn sheet_line(row: Row) -> Text {
  listing = "{row.final_bill else ""},{row.original_bill else ""},{cell(row.packages_declared)}"
  "{row.container},{row.outcome},{listing},{row.packages_tallied},{row.times_tallied}"
}

// Takes the action on the server, and on the model's list of files that aren't withdrawn.
fn act(call: Call, edit files: List<File>, edit sent: List<Paper>, action: Action, name: Int) {
  paper: Paper = match action {
    :declare(lines) => :manifest(lines)
    :tally(lines) => :tally(lines)
    :amend(move) => :amendment(step_for(move, follow(files) else Ship {}))
    :correct(fixes) => :correction(fixes)
    :mend(fixes) => :correction(aimed(fixes, follow(files) else Ship {}))
    :repeat(choice) => sent[sent.size - 1 - choice % sent.size]
    :withdraw(choice) => return withdraw(call, edit files, choice)
    :lose_power => {
      power_loss()
      return start([])
    }
  }

  sent.push(paper)
  new = File { path: "{paper.kind()}/{name}", paper }
  is_copy = paper is :tally(_) and files.any(file => file.paper == paper)
  is_valid = not is_copy and follow(files + [new]) is not none
  expect call.upload(new.path, paper.text()).status() == if is_valid { 201 } else { 409 }
  if is_valid { files.push(new) }
}

fn withdraw(call: Call, edit files: List<File>, choice: Int) {
  if files.is_empty() { return }
  var rest = copy files
  removed = rest.remove(choice % files.size)
  is_valid = follow(rest) is not none
  expect call.withdraw(removed.path).status() == if is_valid { 204 } else { 409 }
  if is_valid { files = rest }
}

test "each voyage's report and sheets agree with a plain model" (first: Few<Line>, turns: Turns) {
  set_time_limit(5m)
  with_server(() => {
    // Two lines' voyages share a terminal, and use the same numbers for their cargo.
    ours = open_call()
    calls = [ours, ours.rival()]
    var files = [List<File>(), List<File>()], sent = List<Paper>()
    for at in 0..2 {
      act(calls[at], edit files[at], edit sent, :declare(first), 99)
    }

    for count, turn in turns {
      // Names go down, so that their order isn't the order of arrival.
      at = if turn.is_other_voyage { 1 } else { 0 }
      act(calls[at], edit files[at], edit sent, turn.action, 98 - count)
      for each in 0..2 { check_reports(calls[each], files[each]) }
    }
  })
}

// The turns above seldom correct cargo that has been moved, so every round here does.
data Round { fixes: Few<Fix>, move: Move, withdrawn: u8 }

test "corrections among amendments agree with a plain model" (first: Round, second: Round) {
  set_time_limit(5m)
  with_server(() => {
    var actions: List<Action> = [
      :declare([
        Line { bill: :a, box: :c1, packages: 1 },
        Line { bill: :a, box: :c2, packages: 2 },
        Line { bill: :b, box: :c3, packages: 0 },
      ]),
      :amend(Move { from: :c1, is_split: true, first_to: :c, rest_to: :b }),
      :tally(first.fixes.map(fix => Line { bill: :a, box: fix.box, packages: fix.packages })),
    ]
    for round in [first, second] { actions.extend([:mend(round.fixes), :amend(round.move)]) }
    actions.extend([:withdraw(first.withdrawn), :withdraw(second.withdrawn)])

    call = open_call()
    var files = List<File>(), sent = List<Paper>()
    for count, action in actions {
      act(call, edit files, edit sent, action, 99 - count)
      check_reports(call, files)
    }
  })
}
