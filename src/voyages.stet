// Opening, listing and deleting voyages.
import error
import json { Json }
import server/http { Created, Reply, Request, Response, SignedIn, Staff }
import server/verbs { Verbs }
import ./access { Party }
import ./formats { Kind }
import ./matching { Totals }
import ./paging { Page, Wanted }
import ./room
import ./state { Code, database, is_report_of, State, Title, Voyage }

pub fn add_routes(edit router: http.Router<Text>) {
  router.write("POST /voyages", open_voyage)
  router.write("DELETE /voyages/:id", delete_voyage)
  router.with(access.sessions_and_keys, group => {
    group.read("GET /voyages", list_voyages)
    group.read("GET /voyages/:id", show_voyage)
  })
}

data NewVoyage is Json { vessel: Title, number: Title, terminal: Code }

data VoyageView is Json {
  id: Text,
  line: Text,
  terminal: Text,
  vessel: Text,
  number: Text,
  totals: Totals? = none,
  changed_at: Moment? = none,
}

fn view_of(id: Str, voyage: Voyage) -> VoyageView {
  VoyageView {
    id,
    line: voyage.line,
    terminal: voyage.terminal,
    vessel: voyage.vessel,
    number: voyage.number,
  }
}

// The voyage, with as much of how it stands as the party may know.
fn standing_of(state: State, party: Party, id: Str, voyage: Voyage) -> VoyageView {
  // Totals are those of the voyage's report, which is the one for the documents that count now.
  claim if result.totals is some(totals) and state.is_valid() {
    state.reports.row(id) is some(report)
      and matching.are_totals_of(totals, report.findings)
      and is_report_of(report.findings, state.contents_of(id))
  }

  claim if state.is_valid() and state.voyages.has(id) {
    (result.totals is none) == (party is :terminal(_) or state.pending.has(id))
  }

  // The time is that of a change that the party may see, and no such change is later.
  claim if result.changed_at is some(time) { sees_change_at(state, party, id, time) }
  claim every time: Moment {
    if sees_change_at(state, party, id, time) {
      result.changed_at is some(latest) and time <= latest
    }
  }

  VoyageView {
    ..view_of(id, voyage),
    totals: totals_for(state, party, id),
    changed_at: changed_at(state, party, id),
  }
}

fn totals_for(state: State, party: Party, id: Str) -> Totals? {
  if not party.may_read_report() { return none }
  state.reports.get(id).map(report => matching.totals_of(report.findings))
}

// Only the documents that the party may read count, or a terminal could tell when paperwork came.
fn changed_at(state: State, party: Party, id: Str) -> Moment? {
  claim if party is :terminal(_) { identical(result, state.last_change(id, :tally)) }

  Kind.all
    .filter(kind => party.may_read(kind))
    .filter_map(kind => state.last_change(id, kind))
    .max()
}

spec fn sees_change_at(state: State, party: Party, id: Text, time: Moment) -> Bool {
  any kind: Kind {
    (kind is :tally or party is not :terminal(_)) and state.was_changed_at(id, kind, time)
  }
}

fn open_voyage(caller: SignedIn<Text>, request: Request, new: NewVoyage) -> Response {
  database.write(request, caller, (state, tx) => {
    line = access.line_of(state, tx.user_id)
    error.check(
      state.terminals.has(new.terminal),
      "No terminal has that code.",
      code: "unknown_terminal",
    )
    id = tx.new_id()
    voyage = Voyage { line, terminal: new.terminal, vessel: new.vessel, number: new.number }
    if state.voyages.count_by(it => it.call, voyage.call()) > 0 {
      fail error.conflict("That voyage has been opened already.", code: "voyage_exists")
    }

    state.voyages.insert(id, voyage)
    state.note_change(edit tx, id)
    state.measure_voyages()
    room.check_memory(state.footprint())
    Created(view_of(id, voyage)).respond()
  })
}

fn list_voyages(caller: SignedIn<Text>, request: Request, wanted: Wanted) -> Page<VoyageView> {
  party = access.party_now(caller)
  database.read(request, state => {
    page = access.voyages(state, party, wanted.from, wanted.limit)
    items = page.items.map(((id, voyage)) => standing_of(state, party, id, voyage))
    Page { items, next: page.next }
  })
}

fn show_voyage(caller: SignedIn<Text>, request: Request, id: Str) -> Response {
  party = access.party_now(caller)
  database.read(request, state => voyage_reply(state, party, id))
}

pub fn voyage_reply(state: State, party: Party, id: Str) -> Response {
  http.json_of(200, standing_of(state, party, id, access.voyage(state, party, id)))
}

fn delete_voyage(staff: Staff<Text>, request: Request, id: Str) -> Response {
  database.write(request, staff, (state, _) => {
    _ = access.voyage(state, :staff, id)
    state.remove_voyage(id)
    http.empty(204)
  })
}
