// Who may do what with a voyage. Handlers reach a voyage through this module, and don't test the
// caller themselves.
import error
import server/api_keys
import server/http { SignedIn }
import server/members { Members }
import server/store
import ./formats { Kind }
import ./state { Code, database, staff_role, State, Voyage }

// Routes take only sessions, unless they have these options.
pub const sessions_and_keys = http.Options { caller_kinds: ["_", "team_key"] }

// Whom a caller acts for.
pub type Party = staff | line(Text) | terminal(Text)

pub fn party_of(state: State, all: Members, caller: SignedIn<Text>) -> Party {
  if api_keys.team_of(all, caller) is some(terminal) { return :terminal(terminal) }
  if state.agents.get(caller.id) is some(agent) { return :line(agent.line) }
  if caller.role < staff_role { fail error.forbidden(code: "not_allowed") }
  :staff
}

// The same, outside a change.
pub fn party_now(caller: SignedIn<Text>) -> Party {
  party_of(database.state(), database.members(), caller)
}

// Returns the shipping line that the user opens voyages for.
pub fn line_of(state: State, user_id: Str) -> Code {
  agent = state.agents.get(user_id) else fail error.forbidden(code: "not_allowed")
  agent.line
}

fn Party.is_involved_in(self, voyage: Voyage) -> Bool {
  match self {
    :staff => true
    :line(line) => voyage.line == line
    :terminal(terminal) => voyage.terminal == terminal
  }
}

// Someone else's voyage gets 404, as if it didn't exist.
pub fn voyage(state: State, party: Party, id: Str) -> Voyage {
  claim if succeeds and party is :line(line) { result.line == line }
  claim if succeeds and party is :terminal(terminal) { result.terminal == terminal }

  found = error.found(state.voyages.get(id))
  if not party.is_involved_in(found) { fail error.not_found() }
  found
}

// Returns a page of the party's voyages with their ids, newest first.
pub fn voyages(state: State, party: Party, from: Str, limit: Int) -> store.Page<(Text, Voyage)> {
  match party {
    :staff => state.voyages.all().reversed().page(from, limit, (id, found) => (id, found))
    :line(line) => state.voyages
      .all_with_key(it => it.line, line)
      .reversed()
      .page(from, limit, (id, found) => (id, found))
    :terminal(terminal) => state.voyages
      .all_with_key(it => it.terminal, terminal)
      .reversed()
      .page(from, limit, (id, found) => (id, found))
  }
}

// A line can't tally its own cargo, and a terminal can't change what was declared.
table may_write(party: Party, kind: Kind) -> Bool {
  :line(_)     | :manifest or :amendment or :correction => true
  :terminal(_) | :tally                                 => true
  _            | _                                      => false
}

pub fn check_may_write(state: State, party: Party, id: Str, kind: Kind) {
  claim if succeeds {
    state.voyages.get(id) is some(found)
      and if kind is :tally {
        party is :terminal(terminal) and terminal == found.terminal
      } else {
        party is :line(line) and line == found.line
      }
  }

  _ = voyage(state, party, id)
  if not may_write(party, kind) { fail error.forbidden(code: "not_allowed") }
}

// A tally is only an independent count if the clerks haven't seen the manifest.
pub fn Party.may_read(self, kind: Kind) -> Bool { self is not :terminal(_) or kind is :tally }

pub fn check_may_read(state: State, party: Party, id: Str, kind: Kind) {
  _ = voyage(state, party, id)
  if not party.may_read(kind) { fail error.forbidden(code: "not_allowed") }
}

// The report, its sheets and its totals all tell of the paperwork, so a terminal gets none of them.
pub fn Party.may_read_report(self) -> Bool { self is not :terminal(_) }

pub fn check_may_read_report(state: State, party: Party, id: Str) {
  _ = voyage(state, party, id)
  if not party.may_read_report() { fail error.forbidden(code: "not_allowed") }
}

// Whose quota of disk space the party's uploads count against.
pub fn Party.quota_owner(self) -> Text {
  match self {
    :staff => "staff"
    :line(line) => "line {line}"
    :terminal(terminal) => "terminal {terminal}"
  }
}
