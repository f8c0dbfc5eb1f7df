// Follows a voyage's bills of lading through their splits and merges.
//
// Manifests, amendments and corrections take effect in the order that they arrived. A bill
// is *open* until it's split or merged away, and *replaced* from then on. Those still open at the
// end are the final bills.
part bill_model, fixes, open_bills

import csv
import graph
import json { Json }

pub type Packages = Int where 0 <= it <= 999_999_999

// One line of a manifest. It moves from bill to bill whole, and `original` is the bill that
// declared it.
pub data Cargo { container: Text, packages: Packages, original: Text }

pub data Part { bill: Text, containers: List<Text> }
pub data Split { bill: Text, into: List<Part> }
pub data Merge { bills: List<Text>, into: Text }
pub type Step = split(Split) | merge(Merge)

// Why a document can't be followed. Each case names the bill or the container.
pub type Refusal =
  | bill_exists(Text)
  | container_repeated(Text)
  | unknown_bill(Text)
  | bill_replaced(Text)
  | amendment_loops(Text)
  | container_left_out(Text)
  | container_not_on_bill(Text)
  | unknown_container(Text)

// `turn` is how many bills were replaced before this one.
data Replacement { turn: Int, successors: List<Text> }

pub type Bills {
  pub readonly open: OpenBills = OpenBills {},
  pub readonly record: List<Change> = [],
  replaced: Map<Text, Replacement> = Map(),
}
  // Each manifested container is on exactly one open bill.
  claim every container: Text {
    total(@open, :copies_of(container)) == if @open.slots.has(container) { 1 } else { 0 }
  }
  // So `place_of` accounts for all the cargo.
  claim every bill: Text, cargo: Cargo {
    if carries(@open, bill, cargo) { place_of(@open, cargo.container) == Place { bill, cargo } }
  }
  claim every container: Text {
    @open.slots.has(container) == (place_of(@open, container) is not none)
  }
  // A bill that has been replaced holds no cargo.
  claim every bill, _ in @replaced { not @open.has(bill) }
  // No chain of amendments loops, since each link leads to a bill that was replaced later, or not
  // at all.
  claim every _, replacement in @replaced { replacement.turn < @replaced.size }
  claim every _, replacement in @replaced {
    every next in replacement.successors {
      if @replaced.get(next) is some(later) { later.turn > replacement.turn }
    }
  }

// The amounts that amendments conserve: an original bill's containers, its packages, and the
// number of times that a container is listed.
pub type Measure = containers_of(Text) | packages_of(Text) | copies_of(Text)

pub spec fn weight(cargo: Cargo, measure: Measure) -> Int {
  match measure {
    :containers_of(bill) => if cargo.original == bill { 1 } else { 0 }
    :packages_of(bill) => if cargo.original == bill { cargo.packages } else { 0 }
    :copies_of(container) => if cargo.container == container { 1 } else { 0 }
  }
}

pub spec fn amount(load: [Cargo], measure: Measure) -> Int {
  load.sum(cargo => weight(cargo, measure))
}

pub spec fn total(open: OpenBills, measure: Measure) -> Int {
  open.loads.values().sum(load => amount(load, measure))
}

pub fn Bills.new() -> Bills {
  claim every measure: Measure { total(result.open, measure) == 0 }
  claim every container: Text { place_of(result.open, container) is none }
  claim result.record.is_empty()

  Bills {}
}

// Opens a manifest's bills. They all have to be new, so that only a correction changes what a bill
// declared.
pub fn Bills.declare(edit self, manifest: [Cargo]) {
  claim identical(@replaced, old @replaced)
  claim if succeeds {
    every measure: Measure {
      total(@open, measure) == total(old @open, measure) + amount(manifest, measure)
    }
  }

  claim if succeeds {
    every container: Text {
      place_of(@open, container)
        == after_manifest(manifest, container, place_of(old @open, container))
    }
  }

  claim succeeds == (old self).allows_manifest(manifest)

  known = manifest.first_where(cargo => @open.has(cargo.original) or @replaced.has(cargo.original))
  if known is some(cargo) { fail Refusal.bill_exists(cargo.original) }
  for cargo in manifest { @add(cargo.original, cargo) }
}

fn Bills.add(edit self, bill: Str, cargo: Cargo) {
  proved require not @replaced.has(bill)
  claim identical(@replaced, old @replaced)
  claim if succeeds {
    every measure: Measure {
      total(@open, measure) == total(old @open, measure) + weight(cargo, measure)
    }
  }

  claim if succeeds {
    every container: Text {
      place_of(@open, container)
        == if container == cargo.container {
          Place { bill, cargo }
        } else {
          place_of(old @open, container)
        }
    }
  }

  claim succeeds == (place_of(old @open, cargo.container) is none)
  claim if succeeds {
    every other: Text {
      @open.has(other) == (other == bill or (old @open).has(other))
    }
  }

  @check_free(cargo.container)
  @open.stow(bill, cargo)
}

fn Bills.check_free(self, container: Str) {
  if @open.slots.has(container) { fail Refusal.container_repeated(container) }
}

fn Bills.check_open(self, bill: Str) {
  if @replaced.has(bill) { fail Refusal.bill_replaced(bill) }
  if not @open.has(bill) { fail Refusal.unknown_bill(bill) }
}

spec fn has_link(replaced: Map<Text, Replacement>, from: Text, to: Text) -> Bool {
  replaced.get(from) is some(replacement) and replacement.successors.has(to)
}

spec fn is_recorded(replaced: Map<Text, Replacement>, step: Step) -> Bool {
  match step {
    :split(split) => every part in split.into { has_link(replaced, split.bill, part.bill) }
    :merge(merge) => every bill in merge.bills { has_link(replaced, bill, merge.into) }
  }
}

spec fn keeps_history(earlier: Map<Text, Replacement>, later: Map<Text, Replacement>) -> Bool {
  every bill, replacement in earlier { later.get(bill) == replacement }
}

// Takes an amendment's steps in order. If one is refused, those before it stay done.
pub fn Bills.amend(edit self, steps: [Step]) {
  claim every measure: Measure { total(@open, measure) == total(old @open, measure) }
  claim keeps_history(old @replaced, @replaced)

  claim every bill: Text {
    if (old self).has_replaced(bill) { @has_replaced(bill) }
  }

  // With the claims on Bills, this means that steps which loop are never accepted.
  claim if succeeds {
    every step in steps { is_recorded(@replaced, step) }
  }

  // No cargo goes back to a bill that it, or any other cargo, has left.
  claim if succeeds {
    every j, later in steps {
      (every i in 0..=j { not leads_back(steps[i], later) }) and every bill: Text {
        (if gives_cargo_to(later, bill) { not (old self).has_replaced(bill) })
          and if replaces(later, bill) { @has_replaced(bill) }
      }
    }
  }

  // Each container ends on the bill that the steps name for it, with the packages that it had.
  claim if succeeds {
    every container: Text {
      place_of(@open, container) == after_steps(steps, place_of(old @open, container))
    }
  }

  // A valid amendment is never refused, and no other is accepted.
  claim succeeds == every at in 0..steps.size { (old self).allows_step(steps[..at], steps[at]) }

  for at, step in steps {
    invariant every container: Text {
      place_of(@open, container) == after_steps(steps[..at], place_of(old @open, container))
    }

    invariant every bill: Text {
      @open.has(bill) == (old self).is_open_after(steps[..at], bill)
    }

    invariant every bill: Text {
      @replaced.has(bill) == (old self).is_replaced_after(steps[..at], bill)
    }

    prove @allows_step([], step) == (old self).allows_step(steps[..at], step)
    match step {
      :split(split) => @split(split)
      :merge(merge) => @merge(merge)
    }
  }
}

fn Bills.merge(edit self, merge: Merge) {
  claim every measure: Measure { total(@open, measure) == total(old @open, measure) }
  claim keeps_history(old @replaced, @replaced)
  claim if succeeds { is_recorded(@replaced, :merge(merge)) }
  claim if succeeds { @follows(old self, :merge(merge)) }
  claim succeeds == (old self).allows_step([], :merge(merge))

  for at, bill in merge.bills {
    invariant @follows(old self, :merge(Merge { ..merge, bills: merge.bills[..at] }))

    @merge_bill(bill, merge.into)
  }
}

fn Bills.merge_bill(edit self, bill: Str, into: Str) {
  claim every measure: Measure { total(@open, measure) == total(old @open, measure) }
  claim keeps_history(old @replaced, @replaced)
  claim if succeeds { has_link(@replaced, bill, into) }
  claim if succeeds { @follows(old self, :merge(Merge { bills: [bill], into })) }
  claim succeeds == ((old @open).has(bill) and into != bill and not (old @replaced).has(into))

  @check_replacement(bill, [into])
  @open.move_load(bill, into)
  @replaced[bill] = Replacement { turn: @replaced.size, successors: [into] }
  prove every container: Text {
    if place_of(old @open, container) is some(from) {
      carries(@open, if from.bill == bill { into } else { from.bill }, from.cargo)
    }
  }
}

fn Bills.split(edit self, split: Split) {
  claim every measure: Measure { total(@open, measure) == total(old @open, measure) }
  claim keeps_history(old @replaced, @replaced)
  claim if succeeds { is_recorded(@replaced, :split(split)) }
  claim if succeeds { @follows(old self, :split(split)) }
  claim succeeds == (old self).allows_step([], :split(split))

  successors = split.into.map(part => part.bill)
  @check_replacement(split.bill, successors)
  part_of = assign_parts(@open.loads[split.bill], split.into)
  load = @open.close(split.bill)
  for at, cargo in load {
    invariant every container: Text {
      @open.slots.has(container) == (old @open).slots.has(container)
    }

    invariant every measure: Measure {
      total(@open, measure) + amount(load[at..], measure) == total(old @open, measure)
    }

    invariant every other: Text {
      if @open.has(other) { other != split.bill and not @replaced.has(other) }
    }

    invariant every other: Text {
      @open.has(other)
        == (other != split.bill and (old @open).has(other)
          or load[..at].any(each => successors[part_of[each.container]] == other))
    }

    invariant every bill: Text, each: Cargo {
      carries(@open, bill, each)
        == ((bill != split.bill and carries(old @open, bill, each))
          or (load[..at].has(each) and successors[part_of[each.container]] == bill))
    }

    prove every earlier in load[..at] { earlier.container != cargo.container }
    @open.stow(successors[part_of[cargo.container]], cargo)
  }

  @replaced[split.bill] = Replacement { turn: @replaced.size, successors }
  prove every container: Text {
    if place_of(old @open, container) is some(from) {
      after_step(:split(split), from) is some(to) and carries(@open, to.bill, to.cargo)
    }
  }

  prove every container: Text {
    if place_of(@open, container) is some(to) { place_of(old @open, container)?.cargo == to.cargo }
  }

  prove every i, part in split.into {
    if part.containers.size > 0 {
      part_of.get(part.containers[0]) == i and @open.has(part.bill)
    }
  }
}

// Fails unless `bill` may be replaced by `successors`.
fn Bills.check_replacement(self, bill: Str, successors: [Text]) {
  claim succeeds
    == (@open.has(bill) and every next in successors { next != bill and not @replaced.has(next) })

  @check_open(bill)
  for next in successors {
    if next == bill or @replaced.has(next) {
      fail if @leads_to(next, bill) {
        Refusal.amendment_loops(next)
      } else {
        Refusal.bill_replaced(next)
      }
    }
  }
}

fn Bills.leads_to(self, from: Text, to: Str) -> Bool {
  graph.reachable([from], bill => @replaced.get(bill)?.successors else []).has(to)
}

// Returns each container's position in `parts`. Fails unless they name each of the load's
// containers once, and no others.
fn assign_parts(load: [Cargo], parts: [Part]) -> Map<Text, Int> {
  claim if succeeds {
    every cargo in load {
      result.get(cargo.container) is some(at)
        and parts.find_where(part => part.containers.has(cargo.container)) == at
    }
  }

  claim if succeeds {
    every i, part in parts {
      every container in part.containers {
        result.get(container) == i and load.any(cargo => cargo.container == container)
      }
    }
  }

  claim succeeds == every container: Text {
    times_named(parts, container)
      == if load.any(cargo => cargo.container == container) { 1 } else { 0 }
  }

  on_bill = Set.of(load.map(cargo => cargo.container))
  var part_of = Map<Text, Int>()
  for position, part in parts {
    invariant every named: Text {
      part_of.get(named) == parts[..position].find_where(each => each.containers.has(named))
    }

    invariant every named: Text {
      times_named(parts[..position], named) == if part_of.has(named) { 1 } else { 0 }
    }

    invariant every named, _ in part_of { on_bill.has(named) }

    for at, container in part.containers {
      invariant every named: Text {
        times_named(parts[..position], named) + part.containers[..at].count_of(named)
          == if part_of.has(named) { 1 } else { 0 }
      }

      invariant every named, _ in part_of { on_bill.has(named) }
      invariant every named: Text {
        part_of.get(named)
          == (parts[..position].find_where(each => each.containers.has(named))
            else if part.containers[..at].has(named) { position } else { none })
      }

      prove times_named(parts, container)
        >= times_named(parts[..position], container) + part.containers[..at].count_of(container) + 1
      if not on_bill.has(container) { fail Refusal.container_not_on_bill(container) }
      if part_of.has(container) { fail Refusal.container_repeated(container) }
      part_of[container] = position
    }
  }

  for cargo in load {
    if not part_of.has(cargo.container) { fail Refusal.container_left_out(cargo.container) }
  }

  part_of
}
