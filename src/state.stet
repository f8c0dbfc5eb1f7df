// The stored data. src/state_rules.stet has the rules that every change to it has to pass.
part state_model, state_rules

import unicode
import server/api_keys
import server/attachments
import server/saved_state { Tx }
import server/store
import ./bills { Bills, Change, Measure, Place, Step }
import ./footprint { Footprint }
import ./formats { Contents, Kind }
import ./matching { Findings, Tallied }

// The short name of a shipping line or a terminal, such as MAEU or T1.
pub type Code = Text where is_code(it), "must be 1 to 16 capital letters and digits"

fn is_code(text: Str) -> Bool {
  1 <= text.size <= 16 and text.bytes.all(byte => byte is 'A'..='Z' | '0'..='9')
}

// The role of the port's staff.
pub const staff_role = 1

pub data Agent { name: Text, line: Code }

pub type Title = Text where it.size <= 100 and not it.is_blank(), "must have 1 to 100 bytes"

// One vessel's call at one terminal.
pub data Voyage { line: Code, terminal: Code, vessel: Title, number: Title }

// Voyages that have the same key are copies of one call.
pub fn Voyage.call(self) -> (Text, Text, Text, Text) {
  (@line, @terminal, without_spacing_or_case(@vessel), without_spacing_or_case(@number))
}

fn without_spacing_or_case(name: Str) -> Text {
  // `is_blank` also knows the spaces that have no width.
  unicode.name_key(unicode.split_where(name, char => "{char}".is_blank()).join(""))
}

pub data VoyageIndexes {
  line: store.Index<Text>,
  terminal: store.Index<Text>,
  call: store.Index<(Text, Text, Text, Text)>,
}

pub VoyageIndexes is store.Indexes<Text, Voyage> {
  fn add_keys(edit self, _id: Text, voyage: Voyage) {
    @line.add(voyage.line)
    @terminal.add(voyage.terminal)

    // This isn't unique, since copies that are already stored keep working.
    @call.add(voyage.call())
  }
}

pub type FileName = Text where is_file_name(it)

fn is_file_name(text: Str) -> Bool {
  1 <= text.size <= 100
    and text.bytes.all(byte => byte.is_letter() or byte.is_digit() or byte is '-' | '_' | '.')
}

// An uploaded file. `arrival` is an id that sorts after those of earlier uploads.
pub data Document {
  kind: Kind,
  arrival: Text,
  file: attachments.File,
  entries: Int,
  uploaded_at: Moment,
  withdrawn_at: Moment? = none,
}

// The tallies that aren't withdrawn, by voyage and hash.
pub data DocumentIndexes { tally_bytes: store.Index<(Text, Text)> }

pub DocumentIndexes is store.Indexes<(Text, Text, Text), Document> {
  fn add_keys(edit self, key: (Text, Text, Text), document: Document) {
    if document.kind is :tally and document.withdrawn_at is none {
      // This isn't unique, since copies that are already stored still count.
      @tally_bytes.add((key.0, document.file.sha256))
    }
  }
}

// A voyage that's waiting to be reconciled. It gets a new `revision` whenever its documents change.
pub data Pending { line: Text, revision: Text }

pub data Report { reconciled_at: Moment, findings: Frozen<Findings> }

// A Map that's read back has up to twice the room that it needs, so without this a restart would
// take more memory than the server had when it accepted the data. The bytes are the same.
pub Report is StandIn {
  fn stand_in(self) -> SavedReport {
    SavedReport { reconciled_at: @reconciled_at, findings: @findings }
  }

  fn from_stand_in(take saved: SavedReport) -> Report? {
    saved.findings.edit_value(findings => findings.shrink_to_fit())
    Report { reconciled_at: saved.reconciled_at, findings: saved.findings }
  }
}

data SavedReport { reconciled_at: Moment, findings: Frozen<Findings> }

// What a voyage uses of its line's LINE_ENTRIES, and of the server's memory.
pub data Usage { line: Text, entries: Int, bytes: Size }

pub data UsageIndexes {
  entries: store.Index<Text>,  // by line
  bytes: store.Index<Int>,     // Every row has the key 0.
}

pub UsageIndexes is store.Indexes<Text, Usage> {
  fn add_keys(edit self, _id: Text, usage: Usage) {
    if usage.entries > 0 { @entries.add_amount(usage.line, usage.entries) }
    @bytes.add_amount(0, usage.bytes)
  }
}

pub type State {
  pub agents: store.Table<Text, Agent> = store.Table(),      // by member id
  pub terminals: store.Table<Text, Moment> = store.Table(),  // when each got its first key
  pub voyages: store.Table<Text, Voyage, store.InMemory, VoyageIndexes> = store.Table(),

  // By voyage, kind and name.
  pub documents: store.Table<(Text, Text, Text), Document, store.InMemory, DocumentIndexes> =
    store.Table(),

  // What each document says, by voyage and arrival. One that's withdrawn has no row here.
  pub contents: store.Table<(Text, Text), Contents> = store.Table(),

  // Each voyage is in just one of these two, so a report that exists is up to date.
  pub readonly pending: store.Table<Text, Pending> = store.Table(),
  pub readonly reports: store.Table<Text, Report> = store.Table(),

  // A cache by voyage, since measuring 100,000 voyages holds up other writers. It's empty after a
  // start. `measure_voyages` fills it, and `note_change` keeps each row up to date.
  usage: store.Table<Text, Usage, store.Unsaved, UsageIndexes> = store.Table(),
}

pub State is store.Tables

pub const database = saved_state.Database<State>.new()

pub fn State.remove_voyage(edit self, id: Str) {
  // A new table won't compile until it's listed here.
  State {
    agents: _,
    terminals: _,
    voyages: _,
    documents: _,
    contents: _,
    pending: _,
    reports: _,
    usage: _,
  } = self

  @voyages.remove(id)
  _ = @documents.remove_range(:under(id))
  _ = @contents.remove_range(:under(id))
  @pending.remove(id)
  @reports.remove(id)
  @usage.remove(id)
}

// Whether one of the voyage's documents has this arrival, even one that's withdrawn.
pub fn State.has_arrival(self, id: Str, arrival: Str) -> Bool {
  claim if not result {
    every key: (Text, Text, Text) {
      if key.0 == id { @documents.row(key)?.arrival != arrival }
    }
  }

  @documents.all().under(id).values().any(document => document.arrival == arrival)
}

// When one of the voyage's documents of this kind was last uploaded or withdrawn.
pub fn State.last_change(self, id: Str, kind: Kind) -> Moment? {
  claim if result is some(time) { @was_changed_at(id, kind, time) }
  claim every time: Moment {
    if @was_changed_at(id, kind, time) { result is some(latest) and time <= latest }
  }

  rows = @documents.all().under((id, kind.name)).to_list()
  prove every (key, document) in rows {
    key.0 == id and key.1 == kind.name and identical(@documents.row(key), some(document))
  }

  // If the clock was set back, a withdrawal may be dated before its upload.
  times = rows.map(((_, document)) => document.uploaded_at)
    + rows.filter_map(((_, document)) => document.withdrawn_at)
  times.max()
}

// Call this in each change that opens a voyage, or adds or withdraws one of its documents. It
// replaces the voyage's report with a request for a new one, and measures the voyage again.
pub fn State.note_change(edit self, edit tx: Tx, id: Str) {
  voyage = @voyages.get(id) else panic("the caller has found the voyage")
  @reports.remove(id)
  @pending.put(id, Pending { line: voyage.line, revision: tx.new_id() })
  @usage.put(id, @usage_of(id, voyage.line))
}

// Call this before asking for a total below. It only has work to do once after each start.
pub fn State.measure_voyages(edit self) {
  if @is_measured() { return }
  for row in @voyages.all() {
    id = row.key()
    @usage.put(id, @usage_of(id, line: row.read(voyage => voyage.line)))
  }
}

fn State.is_measured(self) -> Bool { @usage.size() == @voyages.size() }

fn State.usage_of(self, id: Str, take line: Text) -> Usage {
  var measured = Footprint(files: @documents.count_under(id))
  for row in @contents.all().under(id) { row.read(contents => measured.add(contents)) }
  Usage { line, entries: measured.paperwork_entries, bytes: measured.total() }
}

// The entries in the paperwork that counts, over all of the line's voyages.
pub fn State.entries_of(self, line: Str) -> Int {
  require @is_measured()

  @usage.sum_by(it => it.entries, line)
}

// The memory that all the voyages take once they're reconciled, in bytes.
pub fn State.footprint(self) -> Int {
  require @is_measured()

  @usage.sum_by(it => it.bytes, 0)
}

// A voyage's findings, with the state that they were worked out from.
pub type Reconciled { id: Text, snapshot: Frozen<State>, findings: Frozen<Findings> }
  claim is_report_of(@findings, @snapshot.contents_of(@id))

pub fn Reconciled.new(snapshot: Frozen<State>, id: Str) -> Reconciled {
  findings = snapshot.findings(id) catch _ { panic("only bills that can be followed are saved") }
  Reconciled { id, snapshot, findings: Frozen.of(findings) }
}

// Drops the findings if the voyage has changed, or been deleted, since their snapshot.
pub fn State.save_report(edit self, reconciled: Reconciled, now: Moment) {
  Reconciled { id, snapshot, findings } = reconciled
  pending = @pending.get(id) else return
  if snapshot.pending.get(id) != pending { return }

  // A proof can't know that a revision is never given twice, so it relies on this test.
  if not @has_same_contents(snapshot, id) { panic("new contents always get a new revision") }
  @pending.remove(id)
  @reports.insert(id, Report { reconciled_at: now, findings })
}

fn State.has_same_contents(self, other: State, id: Str) -> Bool {
  claim if result { identical(@contents_of(id), other.contents_of(id)) }

  keys = @content_keys(id)
  keys == other.content_keys(id) and keys.all(key => @contents.get(key) == other.contents.get(key))
}

// Reconciles the voyage's documents as they are now.
pub fn State.findings(self, id: Str) -> Findings {
  claim if succeeds { is_report_of(result, @contents_of(id)) }

  // A container is called short only if no stored tally of this voyage has it.
  claim if succeeds {
    every container, finding in result {
      if finding.outcome() is :short {
        every arrival: Text {
          if @contents.row((id, arrival)) is some(:tally(sheet)) {
            every line in sheet { line.container != container }
          }
        }
      }
    }
  }

  matching.reconcile(@final_bills(id), @tallies(id))
}

// Follows the voyage's manifests, amendments and corrections, in the order that they arrived.
pub fn State.final_bills(self, id: Str) -> Bills {
  claim if succeeds {
    every container: Text {
      bills.place_of(result.open, container) == place_in(@contents_of(id), container)
    }
  }

  claim if succeeds { @has_no_loop(id) }
  claim if succeeds { result.record == record_in(@contents_of(id)) }

  // Nothing is corrected unseen: the final bills have what was declared, plus the record's changes.
  claim if succeeds {
    every measure: Measure {
      bills.total(result.open, measure)
        == declared_in(@contents_of(id), measure) + bills.net_change(result.record, measure)
    }
  }

  spec documents = @contents_of(id)
  var final = Bills.new()
  for at, key in @content_keys(id) {
    invariant every container: Text {
      bills.place_of(final.open, container) == place_in(documents[..at], container)
    }

    invariant final.record == record_in(documents[..at])
    invariant every measure: Measure {
      bills.total(final.open, measure)
        == declared_in(documents[..at], measure) + bills.net_change(final.record, measure)
    }

    invariant every done in documents[..at] {
      every step in steps_of(done) {
        every bill: Text {
          if bills.replaces(step, bill) { final.has_replaced(bill) }
        }
      }
    }

    invariant every j in 0..at {
      every i in 0..=j { only_leads_on(documents[i], documents[j], i == j) }
    }

    match @contents_at(key) {
      :manifest(lines) => final.declare(lines)
      :amendment(steps) => final.amend(steps)
      :correction(correction) => final.correct(correction)
      :tally(_) => {}
    }
  }

  final
}

// The record of the voyage's corrections. It isn't saved with the report, which would hold each
// reason in memory twice, and could be too large for one change.
pub fn State.record(self, id: Str) -> List<Change> {
  claim if @is_valid() { result == record_in(@contents_of(id)) }

  corrections = @documents.all().under((id, Kind.correction.name)).values()
  if corrections.all(document => document.withdrawn_at is not none) {
    prove every name: Text {
      if @documents.row((id, "correction", name)) is some(document) {
        document.withdrawn_at is not none
      }
    }

    return []
  }

  final = @final_bills(id) catch _ { panic("only bills that can be followed are saved") }
  final.into_record()
}

// Returns the lines of all of the voyage's tally sheets.
fn State.tallies(self, id: Str) -> List<Tallied> {
  claim result == tally_lines(@contents_of(id))

  var lines = List<Tallied>()
  for key in @content_keys(id) {
    if @contents_at(key) is :tally(sheet) { lines.extend(sheet) }
  }

  lines
}

// A proof knows the order of these keys, but not that of a loop over the table's rows.
fn State.content_keys(self, id: Str) -> List<(Text, Text)> {
  claim result == @keys_of(id)

  keys = @contents.keys_in(:under(id))
  prove every key in keys { key.0 == id }
  prove every key in @keys_of(id) { keys.has(key) }
  prove keys.strictly_sorted((a, b) => a < b)
  proof same_members_sorted(keys, @keys_of(id), (a, b) => a < b)
  keys
}

fn State.contents_at(self, key: (Text, Text)) -> Contents {
  @contents.get(key) else panic("the key was just found in this table")
}
