// These tests break each rule in `State.rules` on purpose. The routes never do, so nothing else
// would notice if a rule were weakened.

fn voyage_of(line: Code, number: Title = "701E") -> Voyage {
  Voyage { line, terminal: "T1", vessel: "Emma", number }
}

fn document_with(text: Str) -> Document {
  Document {
    kind: :manifest,
    arrival: "1",
    file: attachments.fake_file(text),
    entries: 1,
    uploaded_at: Moment.epoch(),
  }
}

// Ann is an agent of MAEU, whose voyage v has one document, and is waiting for its report. Another
// line has a voyage too.
fn sample() -> State {
  var state = State {}
  state.agents.insert("ann", Agent { name: "ann", line: "MAEU" })
  state.voyages.insert("v", voyage_of("MAEU"))
  state.voyages.insert("theirs", voyage_of("MSCU", "1"))
  state.documents.insert(("v", "manifest", "1"), document_with("first"))
  state.contents.insert(("v", "1"), :manifest([]))
  state.pending.insert("v", Pending { line: "MAEU", revision: "r1" })
  state
}

fn is_allowed(role: Int, make_edit: fn(edit State, edit Tx)) -> Bool {
  before = sample()
  var after = copy before, tx = saved_state.fake_tx("ann", Moment.epoch(), role)
  make_edit(edit after, edit tx)
  saved_state.run_rules(before, after, edit tx)
  tx.broken_rule is none
}

test "only staff change agents and terminals" {
  role = each(0, staff_role)
  expect is_allowed(role, (state, _) => state.agents.remove("ann")) == (role == staff_role)
  expect is_allowed(role, (state, tx) => state.terminals.put("T2", tx.now)) == (role == staff_role)
}

test "a voyage belongs to the line whose agent opened it" {
  expect is_allowed(0, (state, _) => state.voyages.put("w", voyage_of("MAEU", "702W")))
  expect not is_allowed(0, (state, _) => state.voyages.put("w", voyage_of("MSCU")))
}

test "a line's voyages are limited" {
  set_time_limit(5m)
  added = each(max_voyages_per_line - 1, max_voyages_per_line)
  allowed = is_allowed(
    0,
    (state, _) => for i in 0..added { state.voyages.put("{i}", voyage_of("MAEU", "{i}")) },
  )
  expect allowed == (added < max_voyages_per_line)
}

test "a call isn't opened again, but copies that are stored keep working" {
  spaced = Voyage { ..voyage_of("MAEU"), vessel: "Em ma" }
  expect not is_allowed(0, (state, _) => state.voyages.put("w", spaced))

  // An earlier version may have stored both.
  var before = sample(), tx = saved_state.fake_tx("ann", Moment.epoch(), staff_role)
  before.voyages.insert("w", spaced)
  var after = copy before
  after.documents.insert(("w", "manifest", "1"), document_with("first"))
  after.note_change(edit tx, "w")
  after.remove_voyage("v")
  saved_state.run_rules(before, after, edit tx)
  expect tx.broken_rule is none
  expect after.voyages.all_with_key(it => it.call, voyage_of("MAEU").call()).keys() == ["w"]

  // A unique index would refuse to open such data.
  expect not before.voyages.has_conflict("w", spaced)
}

test "only staff change or delete a voyage" {
  role = each(0, staff_role)
  expect is_allowed(role, (state, _) => state.remove_voyage("theirs")) == (role == staff_role)
  expect is_allowed(role, (state, _) => state.voyages.put("v", Voyage {
    ..voyage_of("MAEU"),
    terminal: "T2",
  })) == (role == staff_role)
}

// The scenes show that the terminal's keys may write its tallies.
test "an agent writes only their own line's paperwork, and no tally" {
  (id, kind) = (each("v", "theirs", "deleted"), each(Kind.all))
  allowed =
    is_allowed(0, (state, _) => state.documents.put((id, kind.name, "2"), document_with("new")))
  expect allowed == (id == "v" and kind is not :tally)
}

test "an upload is kept as it was sent, as long as its voyage is" {
  key = ("v", "manifest", "1")
  expect not is_allowed(0, (state, _) => state.documents.remove(key))
  expect not is_allowed(0, (state, _) => state.documents.put(key, document_with("second")))
  expect is_allowed(staff_role, (state, _) => state.remove_voyage("v"))
}

// Voyage v has three copies of one tally, as an earlier version may have left it. No fake change
// has a terminal's key, so this looks for the rule by its name.
fn adds_a_copy(id: Str, name: Str, document: Document) -> Bool {
  var before = sample(), tx = saved_state.fake_tx("ann", Moment.epoch(), 0)
  for stored in 1..=3 {
    before.documents.insert(("v", "tally", "{stored}"), tally_with("same"))
  }

  var after = copy before
  after.documents.put((id, "tally", name), document)
  saved_state.run_rules(before, after, edit tx)
  tx.broken_rule?.text() == "a new tally isn't a copy of one that counts"
}

fn tally_with(text: Str) -> Document { Document { ..document_with(text), kind: :tally } }

test "a new tally isn't a copy of one that counts, but stored copies can be withdrawn" {
  expect adds_a_copy("v", "4", tally_with("same"))
  expect not adds_a_copy("v", "4", tally_with("other"))
  expect not adds_a_copy("theirs", "4", tally_with("same"))
  expect not adds_a_copy("v", "3", Document { ..tally_with("same"), withdrawn_at: Moment.epoch() })
}

test "what a document says may be withdrawn, but not edited" {
  is_edited = each(false, true)
  allowed = is_allowed(0, (state, tx) => {
    state.contents.remove(("v", "1"))
    if is_edited { state.contents.put(("v", "1"), :tally([])) }
    state.note_change(edit tx, "v")
  })

  expect allowed == not is_edited
}

test "a change to a voyage's documents has to request a new report" {
  is_requested = each(false, true)
  allowed = is_allowed(0, (state, tx) => {
    state.contents.put(("v", "2"), :tally([]))
    if is_requested { state.note_change(edit tx, "v") }
  })

  expect allowed == is_requested
}

test "a report of an earlier revision is dropped" {
  var state = sample(), tx = saved_state.fake_tx("ann", Moment.epoch(), 0)
  earlier = Reconciled(Frozen.of(copy state), "v")
  state.note_change(edit tx, "v")
  state.save_report(earlier, tx.now)
  expect state.pending.has("v") and not state.reports.has("v")
  state.save_report(Reconciled(Frozen.of(copy state), "v"), tx.now)
  expect state.reports.has("v") and not state.pending.has("v")
}
