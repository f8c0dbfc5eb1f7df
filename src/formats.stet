// Reads the files that are uploaded. Amendments are JSON, and the others are sheets in CSV. A file
// with any fault is refused whole, with a 400 that says where.
import csv
import error
import json { Json }
import unicode
import ./bills { Action, Cargo, Correction, Effect, Fix, Merge, Packages, Part, Split, Step }
import ./matching { Tallied }

pub type Kind = manifest | amendment | tally | correction

pub type Contents =
  | manifest(List<Cargo>)
  | amendment(List<Step>)
  | tally(List<Tallied>)
  | correction(Correction)

pub Kind is Json

// The most entries that a voyage may have of each kind. The largest vessels carry about 25,000
// containers.
pub const max_entries = 100_000

const max_columns = 200
const max_reason_chars = 100

pub fn parse(kind: Kind, name: Str, text: Str) -> Contents {
  contents: Contents = match kind {
    :manifest => :manifest(read_rows(kind, text, row => Cargo {
      original: cell(row, :bill, bill_number),
      container: cell(row, :container, container_in_sheet),
      packages: cell(row, :packages, package_count),
    }))
    :tally => :tally(read_rows(kind, text, row => Tallied {
      container: cell(row, :container, container_in_sheet),
      packages: cell(row, :packages, package_count),
    }))
    :amendment => :amendment(read_amendment(text))
    :correction => :correction(Correction { file: name, fixes: read_rows(kind, text, read_fix) })
  }

  check(contents.entries() > 0, "The file lists nothing.")
  check_size(contents.entries())
  contents
}

fn check_size(entries: Int) {
  if entries > max_entries {
    fail error.new(413, "A file may have {max_entries} entries.", code: "too_large")
  }
}

pub fn Contents.kind(self) -> Kind {
  match self {
    :manifest(_) => :manifest
    :amendment(_) => :amendment
    :tally(_) => :tally
    :correction(_) => :correction
  }
}

// A measure of size for quotas: a sheet's lines, or the bills and containers that steps name.
pub fn Contents.entries(self) -> Int {
  match self {
    :manifest(lines) => lines.size
    :tally(lines) => lines.size
    :correction(correction) => correction.fixes.size
    :amendment(steps) => steps.sum(step => match step {
      :split(split) => 1 + split.into.sum(part => 1 + part.containers.size)
      :merge(merge) => 1 + merge.bills.size
    })
  }
}

// Clerks and agents write "msku 123456-5" and "MSKU1234565" for the same box. The check digit isn't
// tested, since one mistyped number shouldn't hold up a whole hatch's sheet.
fn container_number(written: Str) -> Text? {
  number = written.trim().replace(" ", "").replace("-", "").upper_ascii()
  is_valid = 1 <= number.size <= 20 and number.bytes.all(byte => byte is 'A'..='Z' | '0'..='9')
  if is_valid { number } else { none }
}

// A word, such as TOTAL on a last line, isn't a container. An amendment may still name one that a
// stored manifest has.
fn container_in_sheet(written: Str) -> Text? {
  if written.bytes.any(byte => byte.is_digit()) { container_number(written) } else { none }
}

fn bill_number(written: Str) -> Text? {
  number = written.trim().upper_ascii()
  is_valid = number.size <= 35
    and number.get(0) is some('A'..='Z' | '0'..='9')
    and number.bytes.all(byte => byte is 'A'..='Z' | '0'..='9' | '-' | '/' | '.' | '_')
  if is_valid { number } else { none }
}

fn package_count(written: Str) -> Packages? { Packages.of(try written.trim().to_int()) }

fn action_named(written: Str) -> Action? { Action.from_name(written.trim().lower_ascii()) }

fn reason_text(written: Str) -> Text? {
  reason = unicode.trim(written)
  if 1 <= reason.char_count() <= max_reason_chars { reason } else { none }
}

type Column = bill | container | packages | action | new_container | reason

// A line of a sheet. `header` has the positions of the columns with each name.
type Row { header: read Map<Text, List<Int>>, cells: [Text], line: Int }

// This doesn't use `csv.named_reader`, which refuses a repeated name even if nothing reads it.
fn read_rows<T: Owned>(kind: Kind, text: Str, to_line: fn(Row) -> T fails error.Error) -> List<T> {
  var lines = List<T>(), rows = csv.reader(text, ',')
  rows.max_cells = max_columns
  {
    if not rows.next() { return lines }
    check_line_breaks(kind, rows.row, rows.line)
    width = rows.row.size
    var header = Map<Text, List<Int>>()
    for at, name in rows.row { header.get_or_insert(name.trim().lower_ascii(), []).push(at) }

    while rows.next() {
      check_line_breaks(kind, rows.row, rows.line)
      if rows.row.size != width {
        fail csv.ParseError { line: rows.line, kind: :wrong_cell_count }
      }

      if rows.row.all(written => written.is_blank()) { continue }
      lines.push(to_line(Row { header, cells: rows.row, line: rows.line }))
      check_size(lines.size)  // Stop early, since short lines take far more memory than bytes.
    }
  } catch csv.ParseError(fault) {
    // A stray quote's cell may run on to a later line's quote, and only fail there.
    if fault.line > rows.line {
      check_line_breaks(kind, unfinished_row(text, rows.line, fault.line), rows.line)
    }

    fail bad_file("Line {fault.line}: {fault.kind.message()}.")
  }

  lines
}

const line_breaks = ascii_set("\r\n")

// A quote that's typed bare, as a ditto mark is, opens a cell that swallows the lines after it.
// Only a manifest has a use for such a cell, to describe its goods.
fn check_line_breaks(kind: Kind, cells: [Text], first_line: Int) {
  var line = first_line
  for written in cells {
    if written.bytes.find_in(line_breaks) is none { continue }
    check(kind is :manifest, "Line {line}: a quote opens a cell that spans lines.")
    is_ditto = written[written.bytes.skip(0, " ")] is ',' | '\r' | '\n'
    check(not is_ditto, "Line {line}: a quote that stands alone opens a cell that spans lines.")
    line += written.count("\n")
  }
}

// Returns the cells of a row that's still inside a quote as `fault_line` begins, up to there.
fn unfinished_row(text: Str, first_line: Int, fault_line: Int) -> List<Text> {
  var written = ""
  for index, line in text.split('\n') {
    if first_line <= index + 1 < fault_line { written.add("{line}\n") }
  }

  rows = csv.rows("{written}\"", ',') catch _ { panic("the reader has accepted these lines") }
  rows[0]
}

fn cell<T: Owned>(row: Row, column: Column, read_value: fn(Str) -> T?) -> T {
  positions =
    row.header.get(column.name) else fail bad_file("The header has no column named {column}.")
  [at] = positions else fail bad_file("The header has two columns named {column}.")
  read_value(row.cells[at]) else fail bad_file("Line {row.line}: the {column} cell isn't valid.")
}

fn read_fix(row: Row) -> Fix {
  action = needed(row, :action, action_named)
  container = needed(row, :container, container_in_sheet)
  (effect, unused): (Effect, List<Column>) = match action {
    :add => (
      :add(needed(row, :bill, bill_number), needed(row, :packages, package_count)),
      [:new_container],
    )
    :strike => (:strike, [:bill, :packages, :new_container])
    :recount => (:recount(needed(row, :packages, package_count)), [:bill, :new_container])
    :renumber => (:renumber(needed(row, :new_container, container_in_sheet)), [:bill, :packages])
  }

  for column in unused {
    if row.header.has(column.name) and cell(row, column, written => not written.is_blank()) {
      fail bad_file("Line {row.line}: {action} doesn't use the {column} cell.")
    }
  }

  Fix { container, effect, reason: needed(row, :reason, reason_text) }
}

// A correction may leave out a column, so it's the line that needs one that's at fault.
fn needed<T: Owned>(row: Row, column: Column, read_value: fn(Str) -> T?) -> T {
  check(row.header.has(column.name), "Line {row.line}: the {column} cell is missing.")
  cell(row, column, read_value)
}

// An amendment as it's written, before its numbers are checked.
data Amendment is Json { steps: List<WrittenStep> }
data WrittenPart { bill: Text, containers: List<Text> }
data WrittenSplit { bill: Text, into: List<WrittenPart> }
data WrittenMerge { bills: List<Text>, into: Text }
type WrittenStep = split(WrittenSplit) | merge(WrittenMerge)
WrittenStep is Json { tag = :member("type") }

fn read_amendment(text: Str) -> List<Step> {
  amendment = json.decode_strict<Amendment>(text) catch fault {
    fail error.with_sentence(
      bad_file("The amendment isn't valid."),
      `The amendment isn't valid: {fault}`,
      [("fault", "{fault}")],
    )
  }

  var steps = List<Step>()
  for index, step in amendment.steps { steps.push(normalized(step, index + 1)) }
  steps
}

fn normalized(step: WrittenStep, position: Int) -> Step {
  match step {
    :merge(merge) => {
      check(not merge.bills.is_empty(), "Step {position} merges no bills.")
      :merge(Merge {
        bills: merge.bills.map(bill => bill_in_step(bill, position)),
        into: bill_in_step(merge.into, position),
      })
    }
    :split(split) => {
      check(not split.into.is_empty(), "Step {position} has no parts.")
      :split(Split {
        bill: bill_in_step(split.bill, position),
        into: split.into.map(part => part_in_step(part, position)),
      })
    }
  }
}

fn part_in_step(part: WrittenPart, position: Int) -> Part {
  check(not part.containers.is_empty(), "Step {position} has a part with no containers.")
  containers = part.containers.map(written => {
    container_number(written)
      else fail bad_file("Step {position}: a container's number isn't valid.")
  })

  Part { bill: bill_in_step(part.bill, position), containers }
}

fn bill_in_step(written: Str, position: Int) -> Text {
  bill_number(written) else fail bad_file("Step {position}: a bill's number isn't valid.")
}

fn check(is_valid: Bool, take reason: error.Sentence) {
  if not is_valid { fail bad_file(reason) }
}

fn bad_file(take reason: error.Sentence) -> error.Error {
  error.bad_request(reason, code: "bad_file")
}
