// What a voyage's stored documents say, and so what its report has to be. Only claims use this.
part of state

// The keys of a voyage's contents, in the order that they arrived.
spec fn State.keys_of(self, id: Text) -> [(Text, Text)] {
  opaque

  claim every key in result { key.0 == id and @contents.row(key) is not none }
  claim every key: (Text, Text) {
    if key.0 == id and @contents.row(key) is not none { result.has(key) }
  }

  claim result.strictly_sorted((a, b) => a < b)

  @contents.entries().map(row => row.0).filter(key => key.0 == id)
}

// All of a voyage's contents and no other's, in the order that they arrived.
pub spec fn State.contents_of(self, id: Text) -> [Contents] {
  opaque
  @keys_of(id).map(key => @contents.row(key) else :tally([]))
}

// Where these documents leave a container, or none if it isn't manifested.
spec fn place_in(documents: [Contents], container: Text) -> Place? {
  last = documents.last() else return none
  number = if last is :correction(correction) {
    bills.number_before(correction.fixes, container)
  } else {
    container
  }

  earlier = place_in(documents[..documents.size - 1], number)
  match last {
    :manifest(lines) => bills.after_manifest(lines, container, earlier)
    :amendment(steps) => bills.after_steps(steps, earlier)
    :correction(correction) => bills.after_fixes(correction.fixes, container, earlier)
    :tally(_) => earlier
  }
}

// A row for each line of these documents' corrections, in order.
pub spec fn record_in(documents: [Contents]) -> [Change] {
  claim if every document in documents { document is not :correction(_) } { result.size == 0 }

  last = documents.last() else return []
  earlier = documents[..documents.size - 1]
  :correction(correction) = last else return record_in(earlier)
  record_in(earlier) + range_list(0, correction.fixes.size).map(at => {
    (done, fix) = (correction.fixes[..at], correction.fixes[at])
    found = place_in(earlier, bills.number_before(done, fix.container))
    bills.change_for(correction.file, fix, bills.after_fixes(done, fix.container, found))
  })
}

// How much the manifests among these documents declared.
pub spec fn declared_in(documents: [Contents], measure: Measure) -> Int {
  documents.sum(document => if document is :manifest(lines) {
    bills.amount(lines, measure)
  } else {
    0
  })
}

spec fn tally_lines(documents: [Contents]) -> [Tallied] {
  documents.flat_map(document => if document is :tally(sheet) { sheet } else { [] })
}

// Whether the findings have each container that's manifested or tallied, as the documents have it,
// and no other.
pub spec fn is_report_of(findings: Findings, documents: [Contents]) -> Bool {
  opaque
  every container: Text {
    matching.is_finding_for(
      findings.get(container),
      container,
      place_in(documents, container),
      tally_lines(documents),
    )
  }
}

// A report that's stored is the one for the contents that are stored with it.
spec fn State.has_true_reports(self) -> Bool {
  every id: Text {
    if @reports.row(id) is some(report) { is_report_of(report.findings, @contents_of(id)) }
  }
}

// A document has contents, of its own kind, exactly while it isn't withdrawn.
spec fn State.documents_have_contents(self) -> Bool {
  every id: Text, kind: Text, name: Text {
    if @documents.row((id, kind, name)) is some(document) {
      document.kind.name == kind and match @contents.row((id, document.arrival)) {
        some(contents) => document.withdrawn_at is none and contents.kind() == document.kind
        none => document.withdrawn_at is not none
      }
    }
  }
}

// Each row of contents belongs to just one document, so an upload counts once.
spec fn State.contents_have_one_document(self) -> Bool {
  (every id: Text, arrival: Text {
    if @contents.row((id, arrival)) is not none {
      any key: (Text, Text, Text) { key.0 == id and @documents.row(key)?.arrival == arrival }
    }
  })
    and every a: (Text, Text, Text), b: (Text, Text, Text) {
      if a.0 == b.0
          and @documents.row(a) is some(first)
          and @documents.row(b) is some(second)
          and first.arrival == second.arrival {
        a == b
      }
    }
}

// No new tally has the hash of another that counts for its voyage. This doesn't use the index, so a
// mistake there can't hide a copy.
spec fn State.has_no_new_copy(self, before: State) -> Bool {
  every a: (Text, Text, Text), b: (Text, Text, Text) {
    if a != b
        and a.0 == b.0
        and before.documents.row(a) is none
        and @documents.row(a) is some(added)
        and @documents.row(b) is some(other)
        and added.kind is :tally
        and other.kind is :tally
        and other.withdrawn_at is none {
      added.file.sha256 != other.file.sha256
    }
  }
}

// Whether one of the voyage's documents of this kind was uploaded or withdrawn at this time.
pub spec fn State.was_changed_at(self, id: Text, kind: Kind, time: Moment) -> Bool {
  any key: (Text, Text, Text) {
    key.0 == id
      and key.1 == kind.name
      and @documents.row(key) is some(document)
      and (document.uploaded_at == time or document.withdrawn_at == time)
  }
}

// Each voyage either has its report, or is waiting for one in its own line's name.
spec fn State.is_reported_or_waiting(self) -> Bool {
  every id: Text {
    if @voyages.row(id) is some(voyage) {
      if @reports.row(id) is none {
        @pending.row(id)?.line == voyage.line
      } else {
        @pending.row(id) is none
      }
    } else {
      @pending.row(id) is none and @reports.row(id) is none
    }
  }
}

// No step of the voyage's amendments gives cargo to a bill that it or an earlier step replaced.
pub spec fn State.has_no_loop(self, id: Text) -> Bool {
  every first: Text, second: Text {
    if first <= second
        and @contents.row((id, first)) is some(earlier)
        and @contents.row((id, second)) is some(later) {
      only_leads_on(earlier, later, first == second)
    }
  }
}

spec fn only_leads_on(earlier: Contents, later: Contents, is_same_document: Bool) -> Bool {
  every i, first in steps_of(earlier) {
    every j, second in steps_of(later) {
      if i <= j or not is_same_document { not bills.leads_back(first, second) }
    }
  }
}

spec fn steps_of(document: Contents) -> [Step] {
  if document is :amendment(steps) { steps } else { [] }
}

// What every change keeps true. `State.rules` has that proved for each route and job.
pub spec fn State.is_valid(self) -> Bool {
  @has_true_reports()
    and @documents_have_contents()
    and @contents_have_one_document()
    and @is_reported_or_waiting()
    and every id: Text { @has_no_loop(id) }
}

pub proof fn new_state_is_valid() { claim State {}.is_valid() }

// A voyage's contents depend only on its own rows.
proof fn same_rows(a: State, b: State, id: Text) {
  about a.contents_of(id), b.contents_of(id)
  claim if every arrival: Text {
    identical(a.contents.row((id, arrival)), b.contents.row((id, arrival)))
  } {
    identical(a.contents_of(id), b.contents_of(id))
  }

  if every arrival: Text {
    identical(a.contents.row((id, arrival)), b.contents.row((id, arrival)))
  } {
    same_members_sorted(a.keys_of(id), b.keys_of(id), (x, y) => x < y)
  }
}
