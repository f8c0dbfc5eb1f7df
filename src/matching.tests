import ./bills { Merge }

// Bill A declared 10 packages in c1, and was merged into M.
fn findings_after(tallies: [(Text, Packages)]) -> Findings {
  var final = Bills.new()
  final.declare([Cargo { container: "c1", packages: 10, original: "A" }])
  final.amend([:merge(Merge { bills: ["A"], into: "M" })])
  reconcile(final, tallies.map(((container, packages)) => Tallied { container, packages }))
}

test "a tallied container is attributed to its final bill" {
  finding = findings_after([("c1", 10)])["c1"]
  expect finding.listing == Listing { bill: "M", original: "A", packages: 10 }
  expect finding.outcome() == :matched
}

test "a container is short only if no tally has it" {
  expect findings_after([])["c1"].outcome() == :short
  expect findings_after([("c2", 10)])["c1"].outcome() == :short
  expect findings_after([("c1", each(0, 9))])["c1"].outcome() == :packages_missing
}

test "a container is over if it has extra packages, or was tallied twice" {
  expect findings_after([("c1", 11)])["c1"].outcome() == :over
  expect findings_after([("c1", 5), ("c1", each(0, 5, 10))])["c1"].outcome() == :over
}

test "a container that no bill has is unmanifested, and is reported once" {
  findings = findings_after([("c2", 3), ("c1", 10), ("c2", 4)])
  expect findings.size == 2
  expect findings["c2"] == Finding { listing: none, times_tallied: 2, packages_tallied: 7 }
  expect findings["c2"].outcome() == :unmanifested
}

test "with no manifest, all that's tallied is unmanifested" {
  expect reconcile(Bills.new(), []).is_empty()
  findings = reconcile(Bills.new(), [Tallied { container: "c1", packages: 0 }])
  expect findings["c1"].outcome() == :unmanifested
}
