// The rules that every change to the stored data has to pass.
//
// Each is tested on every change, and a change that breaks one saves nothing. One that's written
// with `keeps_rule` is also proved of every route and job, so prefer that. `guard_rule` only tests,
// and each use of it says why there's no proof.
part of state

pub State is saved_state.Stored {
  keeps_members = true
  keeps_files = true

  fn rules(before: State, after: State, edit tx: Tx) {
    // A new table won't compile until it's listed here.
    State {
      agents: _,
      terminals: _,
      voyages: _,
      documents: _,
      contents: _,
      pending: _,
      reports: _,
      usage: _,
    } = after

    account_rules(before, after, edit tx)
    voyage_rules(before, after, edit tx)
    document_rules(before, after, edit tx)
    contents_rules(before, after, edit tx)

    // These speak of all the rows, so they're only proved, and never run.
    if not tx.skips_proof {
      proved require after.has_no_new_copy(before)

      // Together these prove that every route and job keeps `is_valid` true.
      proved require if before.has_true_reports() { after.has_true_reports() }
      proved require if before.is_reported_or_waiting() { after.is_reported_or_waiting() }
      proved require if before.contents_have_one_document() { after.contents_have_one_document() }
      proved require if before.contents_have_one_document() and before.documents_have_contents() {
        after.documents_have_contents()
      }

      proved require every id: Text {
        if before.has_no_loop(id) { after.has_no_loop(id) }
      }
    }
  }
}

fn account_rules(before: State, after: State, edit tx: Tx) {
  by_staff = is_by_staff(tx)
  kept_agents = tx.keeps_rule(
    "only staff change agents",
    after.agents.all_changes(before.agents, (_, _, _) => by_staff),
  )
  proved require kept_agents

  // A proof doesn't know the role in the change that server/api_keys makes for a new key.
  tx.guard_rule(
    "only staff change terminals",
    after.terminals.all_changes(before.terminals, (_, _, _) => by_staff),
  )
}

const max_voyages_per_line = 100_000

fn voyage_rules(before: State, after: State, edit tx: Tx) {
  voyages = after.voyages
  own_line = voyages.all_new_values(
    before.voyages,
    voyage => voyage.line,
    line => after.agents.get(tx.user_id)?.line == line,
  )
  kept_own_line = tx.keeps_rule("a voyage belongs to the line whose agent opened it", own_line)
  proved require kept_own_line

  // There's nothing to prove, since the route leaves this limit to the rule, which answers 409.
  within_quota = voyages.all_new_values(
    before.voyages,
    voyage => voyage.line,
    line => voyages.count_by(it => it.line, line) <= max_voyages_per_line,
  )
  tx.guard_rule(
    "a line's voyages are limited",
    within_quota,
    message: "Your line has too many voyages. Ask the port's staff to delete old ones.",
  )

  // If a call were opened twice, each copy would report the other's tallies as short.
  opened_once = voyages.all_new_values(
    before.voyages,
    voyage => voyage.call(),
    call => voyages.count_by(it => it.call, call) <= 1,
  )
  kept_calls = tx.keeps_rule("a call isn't opened again while it's open", opened_once)
  proved require kept_calls

  kept_voyages = tx.keeps_rule(
    "only staff change or delete a voyage",
    voyages.all_old_rows(before.voyages, _ => is_by_staff(tx)),
  )
  proved require kept_voyages
}

fn document_rules(before: State, after: State, edit tx: Tx) {
  documents = after.documents
  not_copies = documents.all_changes(before.documents, ((id, _, _), earlier, later) => {
    added = later else return true
    earlier is not none
      or added.kind is not :tally
      or documents.count_by(it => it.tally_bytes, (id, added.file.sha256)) <= 1
  })

  kept_single = tx.keeps_rule("a new tally isn't a copy of one that counts", not_copies)
  proved require kept_single

  // The routes check the request's caller, and a proof doesn't know that it's the one in `tx`.
  by_their_author = documents.all_changes(before.documents, ((id, kind, _), _, _) => {
    voyage = after.voyages.get(id) else return is_by_staff(tx)
    if kind == Kind.tally.name {
      has_key_of(tx, voyage.terminal)
    } else {
      after.agents.get(tx.user_id)?.line == voyage.line
    }
  })

  tx.guard_rule(
    "a voyage's line writes its paperwork, and its terminal its tallies",
    by_their_author,
  )

  files_are_kept = documents.all_changes(before.documents, ((id, _, _), earlier, later) => {
    earlier is none or later?.file == earlier?.file or not after.voyages.has(id)
  })

  kept_files =
    tx.keeps_rule("an upload is kept as it was sent, as long as its voyage is", files_are_kept)
  proved require kept_files
}

fn contents_rules(before: State, after: State, edit tx: Tx) {
  contents = after.contents
  never_edited =
    contents.all_changes(before.contents, (_, earlier, later) => earlier is none or later is none)
  kept_contents = tx.keeps_rule("what a document says is never edited", never_edited)
  proved require kept_contents

  // A proof can't know that a revision is never given twice.
  reports_are_current = contents.all_changes(before.contents, ((id, _), _, _) => {
    not after.reports.has(id)
      and (after.pending.get(id) != before.pending.get(id) or not after.voyages.has(id))
  })

  tx.guard_rule(
    "a change to a voyage's documents discards its report, even one that's under way",
    reports_are_current,
  )
}

fn is_by_staff(tx: Tx) -> Bool { tx.role >= staff_role }

// Whether the change is made with one of the terminal's keys.
fn has_key_of(tx: Tx, terminal: Str) -> Bool {
  api_keys.list(tx.members, :team(terminal)).any(key => tx.caller_id == "key:{key.id}")
}
