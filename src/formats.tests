fn fault_in(kind: Kind, text: Str) -> Text {
  _ = parse(kind, "1", text) catch e {
    expect e.status == 400 and e.code == "bad_file"
    return "{e.reason}"
  }

  "none"
}

test "a manifest's columns are found by name, and its numbers are normalized" {
  text =
    "\u{feff}Packages, Container ,goods,BILL\r\n 12,msku 123456-5,\"tea, black\", mae/1\r\n,,,\r\n"
  expect parse(:manifest, "1", text)
    == :manifest([Cargo { container: "MSKU1234565", packages: 12, original: "MAE/1" }])
}

test "a sheet may have two columns for seals" {
  expect parse(:tally, "1", "container,seal,seal,packages\nC1,S1,S2,5\n")
    == :tally([Tallied { container: "C1", packages: 5 }])
}

// A column that nothing reads. The fixed headings make repeats likely.
type Heading = seal | shouted_seal | space | other(Text)
data Extra { heading: Heading, cell: Text, position: u8 }
type Extras = List<Extra> where it.size <= 197

test "other columns never change what a sheet says" (extras: Extras) {
  var header: List<Text> = ["bill", "container", "packages"], row: List<Text> = ["A", "C1", "5"]
  for extra in extras {
    at = extra.position % (header.size + 1)
    header.insert(at, match extra.heading {
      :seal => "seal"
      :shouted_seal => " SEAL"
      :space => " "
      :other(text) => "x{text}"
    })

    row.insert(at, extra.cell)
  }

  var sheet = csv.Writer.for_programs(',')
  sheet.write_row(header)
  sheet.write_row(row)
  text = sheet.take_text()
  spanning = (header + row).map(cell => cell.replace("\r", "\n")).filter(cell => cell.has('\n'))
  if spanning.any(cell => cell.replace(" ", "")[0] is ',' | '\n') {
    expect fault_in(:manifest, text).ends_with("spans lines.")
  } else {
    expect parse(:manifest, "1", text)
      == :manifest([Cargo { container: "C1", packages: 5, original: "A" }])
  }

  if spanning.is_empty() {
    expect parse(:tally, "1", text) == :tally([Tallied { container: "C1", packages: 5 }])
  } else {
    expect fault_in(:tally, text).ends_with("spans lines.")
  }
}

// A remark as it stands in the file, whether a clerk typed it or a program wrote it.
table Remark   | written: Str         | is_ditto: Bool {
  empty        | ""                   | false
  plain        | "tea"                | false
  quoted       | `"dent, 6"" long"`   | false
  quoted_ditto | `""""`               | false
  comma_first  | `" , dented"`        | false
  two_lines    | "\"tea\nin chests\"" | false
  quote_first  | "\"\"\"\ntea\""      | false
  ditto        | `"`                  | true
  spaced_ditto | `"  `                | true
}

// The remarks on either side of a row's other cells. The first row is the header.
data Remarked { before: Remark, after: Remark, follows_blank_line: Bool }
type RemarkedRows = List<Remarked> where 2 <= it.size <= 5

test "a sheet counts every row, or is refused at its first stray quote" (
  rows: RemarkedRows,
  is_tally: Bool,
  is_crlf: Bool,
) {
  var text = "", stray_lines = List<Int>()
  for at, row in rows {
    if row.follows_blank_line { text.add("\n") }
    cells = if at == 0 { ",bill,container,packages," } else { ",A,C{at},1," }
    for (remark, rest) in [(row.before, cells), (row.after, "\n")] {
      if remark.is_ditto or (is_tally and remark.written.contains("\n")) {
        stray_lines.push(1 + text.count("\n"))
      }

      text.add("{remark.written}{rest}")
    }
  }

  if is_crlf { text = text.replace("\n", "\r\n") }
  kind: Kind = if is_tally { :tally } else { :manifest }
  match stray_lines.first() {
    none => expect parse(kind, "1", text).entries() == rows.size - 1
    // A mark that's closed on the header's own line spans none, but leaves the sheet no columns.
    some(_) if rows[0].before.is_ditto and rows[0].after is :ditto | :quote_first =>
      expect fault_in(kind, text) != "none"
    some(line) => expect fault_in(kind, text).starts_with("Line {line}:")
  }
}

table Scrap | written: Str {
  row       | "\nC1,1,"
  quote     | `"`
  comma     | ","
  space     | " "
  letter    | "x"
  lf        | "\n"
  cr        | "\r"
}

test "whatever a tally has in it, it's refused or each line that isn't blank is counted" (
  scraps: List<Scrap>,
) {
  text = "container,packages,remarks\nC1,1,{scraps.map(scrap => scrap.written).join("")}"
  if fault_in(:tally, text) != "none" { return }
  (lines, blank) = (text.replace("\r", "\n").lines(), ascii_set(`", `))
  expect parse(:tally, "1", text).entries()
    == lines[1..].count(line => not line.trim_chars(blank).is_empty())
}

test "a sheet is refused if it's unclear which cell to read" {
  twice = each("bill", "Container", " PACKAGES")
  expect fault_in(:manifest, "bill,container,packages,{twice}\nA,C1,1,2\n")
    == "The header has two columns named {twice.trim().lower_ascii()}."
  expect fault_in(:tally, "container,packages,seal\n{each("C1,1", "C1,1,2,3", " ")}\n")
    == "Line 2: a row has a different number of cells than the header."
}

test "a sheet may have 200 columns" {
  expect fault_in(:tally, "container,packages{",".repeat(198)}\nC1,1{",".repeat(198)}\n") == "none"
  expect fault_in(:tally, "container,packages{",".repeat(199)}\nC1,1{",".repeat(199)}\n")
    == "Line 1: a row has too many cells."
}

test "a tally sheet keeps a container that it lists twice" {
  expect parse(:tally, "1", "container,packages\nc1,0\nC-1,999999999\n") == :tally([
    Tallied { container: "C1", packages: 0 },
    Tallied { container: "C1", packages: 999_999_999 },
  ])
}

test "a faulty sheet is refused with its line" {
  packages = each("", "-1", "1.5", "1000000000", "99999999999999999999")
  expect fault_in(:tally, "container,packages\nC1,1\nC2,{packages}\n")
    == "Line 3: the packages cell isn't valid."
  expect fault_in(:tally, "container,packages\n{each("-", "=C1", "Ç1", "C".repeat(21))},1\n")
    == "Line 2: the container cell isn't valid."
}

// Letters of either case, with the spaces and hyphens that a container's number may have.
data Stroke { letter: Int where 0 <= it < 26, is_capital: Bool, gap: Int where 0 <= it <= 2 }
type Strokes = List<Stroke> where 1 <= it.size <= 19
type Digit = Int where 0 <= it <= 9

test "a word is never a sheet's container, though it is with a digit, and in an amendment" (
  strokes: Strokes,
  digit: Digit,
  position: u8,
) {
  var pieces = strokes.map(stroke => {
    letter = u8(stroke.letter) + if stroke.is_capital { 'A' } else { 'a' }
    "{Char(letter)}{["", " ", "-"][stroke.gap]}"
  })

  word = pieces.join("")
  pieces.insert(position % (pieces.size + 1), "{digit}")
  for kind in [Kind.manifest, Kind.tally] {
    start = "bill,container,packages\nA,C1,1\n"
    expect fault_in(kind, "{start}A,{word},1\n") == "Line 3: the container cell isn't valid."
    expect fault_in(kind, "{start}A,{pieces.join("")},1\n") == "none"
  }

  // A manifest that's already stored may have such a container, and its bill can still be split.
  part = json.object().put("bill", "B").put("containers", [word]).finish()
  expect fault_in_step(`{"type":"split","bill":"A","into":[` + part + "]}") == "none"
}

test "a sheet needs its columns, valid CSV and a line" {
  expect fault_in(:manifest, "container,packages\nC1,1\n") == "The header has no column named bill."
  expect fault_in(:manifest, "bill,container,packages\n-A,C1,1\n")
    == "Line 2: the bill cell isn't valid."
  expect fault_in(:tally, "container,packages\n\"C1,1\n") == "Line 2: a quote isn't closed."
  expect fault_in(:tally, each("", "container,packages\n")) == "The file lists nothing."
}

test "an amendment's numbers are normalized as a manifest's are" {
  split = `{"type":"split","bill":"a","into":[{"bill":"a1","containers":["c 1"]}]}`
  merge = `{"type":"merge","bills":["a1"," b"],"into":"m"}`
  contents = parse(:amendment, "1", `{"steps":[` + "{split},{merge}" + "]}")
  expect contents == :amendment([
    :split(Split { bill: "A", into: [Part { bill: "A1", containers: ["C1"] }] }),
    :merge(Merge { bills: ["A1", "B"], into: "M" }),
  ])
  expect contents.entries() == 6
}

fn fault_in_step(step: Str) -> Text { fault_in(:amendment, "\{\"steps\":[{step}]}") }

test "a faulty amendment is refused" {
  expect fault_in_step("") == "The file lists nothing."
  expect fault_in_step(`{"type":"swap"}`) == "The amendment isn't valid."
  expect fault_in_step(`{"type":"merge","bills":[],"into":"M"}`) == "Step 1 merges no bills."
  expect fault_in_step(`{"type":"merge","bills":["A"],"into":""}`)
    == "Step 1: a bill's number isn't valid."
  expect fault_in_step(`{"type":"split","bill":"A","into":[]}`) == "Step 1 has no parts."
  expect fault_in_step(`{"type":"split","bill":"A","into":[{"bill":"B","containers":[]}]}`)
    == "Step 1 has a part with no containers."
  expect fault_in_step(`{"type":"split","bill":"A","into":[{"bill":"B","containers":["?"]}]}`)
    == "Step 1: a container's number isn't valid."
}

test "any text is read or refused" (kind: Kind, text: Text) {
  _ = fault_in(kind, text)
  _ = fault_in(kind, "bill,container,packages\n{text}")
  _ = fault_in(kind, "action,container,reason\nstrike,C1,{text}")
}

const fix_header = "action,container,bill,packages,new_container,reason"

fn fixes_in(text: Str) -> List<Fix> {
  :correction(correction) = parse(:correction, "k1", text) else panic("it's another kind")
  expect correction.file == "k1"
  correction.fixes
}

test "a correction's numbers and actions are normalized, and its reasons trimmed" {
  lines = [
    " Add ,c-1,a,5,, left off ",
    "STRIKE,c 2, , , ,x",
    ",,,,,",
    "recount,C3,,0,,y",
    "renumber,C4,,,c-5,z",
  ]
  expect fixes_in("{fix_header}\n{lines.join("\n")}") == [
    Fix { container: "C1", effect: :add("A", 5), reason: "left off" },
    Fix { container: "C2", effect: :strike, reason: "x" },
    Fix { container: "C3", effect: :recount(0), reason: "y" },
    Fix { container: "C4", effect: :renumber("C5"), reason: "z" },
  ]
}

type Presence = filled | empty | left_out

test "a correction's line needs its action's cells, and may fill no others" {
  (action, needs) = each(
    ("add", "bill packages"),
    ("strike", ""),
    ("recount", "packages"),
    ("renumber", "new_container"),
  )
  var header = "container,action,reason", line = "C1,{action},x", is_valid = true
  for (column, value) in [("bill", "A"), ("packages", "5"), ("new_container", "C2")] {
    presence = each(Presence.all)
    if (presence is :filled) != needs.words().has(column) { is_valid = false }
    if presence is :left_out { continue }
    header.add(",{column}")
    line.add(if presence is :filled { ",{value}" } else { "," })
  }

  expect fault_in(:correction, "{header}\n\n{line}\n")
    .starts_with(if is_valid { "none" } else { "Line 3:" })
}

test "a faulty correction is refused with its line" {
  for (line, fault) in [
    ("move,C1,,,,x", "the action cell isn't valid"),
    (",C1,,,,x", "the action cell isn't valid"),
    ("strike,TOTAL,,,,x", "the container cell isn't valid"),
    ("renumber,C1,,,TOTAL,x", "the new_container cell isn't valid"),
    ("add,C1,-A,1,,x", "the bill cell isn't valid"),
    ("recount,C1,,1000000000,,x", "the packages cell isn't valid"),
    ("strike,C1,,many,,x", "strike doesn't use the packages cell"),
    ("strike,C1,,,, \u{a0}", "the reason cell isn't valid"),
    ("strike,C1,,,,\"\nstrike,C2,,,,\"", "a quote opens a cell that spans lines"),
  ] {
    expect fault_in(:correction, "{fix_header}\nstrike,C0,,,,x\n{line}\n") == "Line 3: {fault}."
  }

  expect fault_in(:correction, "action,container\nstrike,C1\n")
    == "Line 2: the reason cell is missing."
  expect fault_in(:correction, "{fix_header},bill\nstrike,C1,,,,x,A\n")
    == "The header has two columns named bill."
  expect fault_in(:correction, fix_header) == "The file lists nothing."
}

test "a reason may have 100 characters, however many bytes they take" {
  reason = each("x", "é", "🚢").repeat(100)
  expect fixes_in("{fix_header}\nstrike,C1,,,, {reason} \n")[0].reason == reason
  expect fault_in(:correction, "{fix_header}\nstrike,C1,,,,{reason}x\n")
    == "Line 2: the reason cell isn't valid."
}
