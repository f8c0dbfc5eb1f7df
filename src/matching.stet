// Matches tallied containers to a voyage's final bills.
import json { Json }
import ./bills { Bills, Cargo, Packages, Place }

// One line of a tally sheet.
pub data Tallied { container: Text, packages: Packages }

// Where the manifests put a container: its final bill, and the bill that declared it.
pub data Listing { bill: Text, original: Text, packages: Packages }

// What's known of one container. `packages_tallied` adds up all of its tally lines.
pub data Finding { listing: Listing? = none, times_tallied: Int = 0, packages_tallied: Int = 0 }

// By container.
pub type Findings = Map<Text, Finding>

pub type Outcome = matched | short | over | unmanifested | packages_missing
pub Outcome is Json

pub fn Finding.outcome(self) -> Outcome {
  claim (result is :unmanifested) == (@listing is none)
  claim (result is :short) == (@listing is not none and @times_tallied == 0)
  claim (result is :over)
    == (@listing is some(listing)
      and @times_tallied != 0
      and (@times_tallied > 1 or @packages_tallied > listing.packages))

  claim if result is :packages_missing {
    @listing is some(listing) and @packages_tallied < listing.packages
  }

  // No difference in the counts goes unreported.
  claim if result is :matched {
    @listing is some(listing) and listing.packages == @packages_tallied
  }

  listing = @listing else return :unmanifested
  if @times_tallied == 0 { return :short }
  if @times_tallied > 1 or @packages_tallied > listing.packages { return :over }
  if @packages_tallied < listing.packages { :packages_missing } else { :matched }
}

// The number of containers with each outcome.
pub data Totals { matched: Int, short: Int, over: Int, unmanifested: Int, packages_missing: Int }
pub Totals is Json

pub spec fn are_totals_of(totals: Totals, findings: Findings) -> Bool {
  totals.matched == findings.count((_, each) => each.outcome() is :matched)
    and totals.short == findings.count((_, each) => each.outcome() is :short)
    and totals.over == findings.count((_, each) => each.outcome() is :over)
    and totals.unmanifested == findings.count((_, each) => each.outcome() is :unmanifested)
    and totals.packages_missing == findings.count((_, each) => each.outcome() is :packages_missing)
}

pub fn totals_of(findings: Findings) -> Totals {
  claim are_totals_of(result, findings)

  // No container is left out, or counted twice.
  claim result.matched + result.short + result.over + result.unmanifested + result.packages_missing
    == findings.size

  outcomes = findings.map((_, finding) => finding.outcome())
  Totals {
    matched: outcomes.count(outcome => outcome is :matched),
    short: outcomes.count(outcome => outcome is :short),
    over: outcomes.count(outcome => outcome is :over),
    unmanifested: outcomes.count(outcome => outcome is :unmanifested),
    packages_missing: outcomes.count(outcome => outcome is :packages_missing),
  }
}

// Whether the listing names a final bill that has this container, as it was declared.
pub spec fn is_true_listing(final: Bills, container: Text, listing: Listing) -> Bool {
  final.open.loads.get(listing.bill) is some(load)
    and load.has(Cargo { container, packages: listing.packages, original: listing.original })
}

// Whether this is just what to report of a container, given its place on the final bills.
pub spec fn is_finding_for(
  found: Finding?,
  container: Text,
  place: Place?,
  tallies: [Tallied],
) -> Bool {
  times = tallies.count(line => line.container == container)
  packages = tallies.sum(line => if line.container == container { Int(line.packages) } else { 0 })
  finding = found else return place is none and times == 0
  finding.times_tallied == times
    and finding.packages_tallied == packages
    and if place is some(on) {
      finding.listing is some(listing)
        and listing.bill == on.bill
        and listing.original == on.cargo.original
        and listing.packages == on.cargo.packages
    } else {
      finding.listing is none and times > 0
    }
}

// `tallies` has the lines of all of the voyage's tally sheets.
pub fn reconcile(final: Bills, tallies: [Tallied]) -> Findings {
  // Each container that's manifested or tallied is reported, with its final bill if it has one and
  // the counts of its tally lines, and no other container is.
  claim every container: Text {
    is_finding_for(result.get(container), container, bills.place_of(final.open, container), tallies)
  }

  // SPEC.md's own rule: nobody is told that a container is short when a clerk saw it land, or it
  // was never aboard.
  claim every container, finding in result {
    if finding.outcome() is :short {
      (every line in tallies { line.container != container })
        and finding.listing is some(listing)
        and is_true_listing(final, container, listing)
    }
  }

  var findings = list_cargo(final)
  for line in tallies {
    edit finding = findings.get_or_insert(line.container, Finding {})
    finding.times_tallied += 1
    finding.packages_tallied += line.packages
  }

  findings
}

// Returns a finding for each manifested container, with nothing tallied yet.
fn list_cargo(final: Bills) -> Findings {
  claim every _, load in final.open.loads {
    every cargo in load { result.has(cargo.container) }
  }

  claim every container, finding in result {
    finding.times_tallied == 0
      and finding.packages_tallied == 0
      and finding.listing is some(listing)
      and is_true_listing(final, container, listing)
  }

  var findings = Findings()
  for bill, load in final.open.loads {
    for cargo in load {
      listing = Listing { bill, original: cargo.original, packages: cargo.packages }
      findings[cargo.container] = Finding { listing }
    }
  }

  findings
}
