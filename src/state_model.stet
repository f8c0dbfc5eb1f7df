// What a voyage's stored documents say, and so what its report has to be. Only claims use this.
part of state

// The keys of a voyage's contents, in the order that they arrived.
spec fn State.keys_of(self, id: Text) -> [(Text, Text)] {
  opaque

  claim every key in result { key.0 == id and @contents.row(key) is not none }
  claim every key: (Text, Text) {
    if key.0 == id and @contents.row(key) is not none { result.has(key) }
  }

  claim result.strictly_sorted((a, b) => a < b)

  @contents.entries().map(row => row.0).filter(key => key.0 == id)
}

// All of a voyage's contents and no other's, in the order that they arrived.
pub spec fn State.contents_of(self, id: Text) -> [Contents] {
  @keys_of(id).map(key => @contents.row(key) else :tally([]))
}

// Where these documents leave a container, or none if no manifest has it.
spec fn place_in(documents: [Contents], container: Text) -> Place? {
  last = documents.last() else return none
  earlier = place_in(documents[..documents.size - 1], container)
  match last {
    :manifest(lines) => bills.after_manifest(lines, container, earlier)
    :amendment(steps) => bills.after_steps(steps, earlier)
    :tally(_) => earlier
  }
}

spec fn tally_lines(documents: [Contents]) -> [Tallied] {
  documents.flat_map(document => if document is :tally(sheet) { sheet } else { [] })
}

// Whether the findings have each container that's manifested or tallied, as the documents have it,
// and no other.
pub spec fn is_report_of(findings: Findings, documents: [Contents]) -> Bool {
  every container: Text {
    matching.is_finding_for(
      findings.get(container),
      container,
      place_in(documents, container),
      tally_lines(documents),
    )
  }
}
