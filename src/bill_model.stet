// What manifests, amendments and corrections mean, told one container at a time. Only claims use
// this, and it calls none of the code that it judges.
part of bills

// A manifest's line, and the open bill that has it.
pub data Place { bill: Text, cargo: Cargo }

pub spec fn carries(open: OpenBills, bill: Text, cargo: Cargo) -> Bool {
  open.loads.get(bill) is some(load) and load.has(cargo)
}

// Where a container is, or none if it isn't manifested.
pub spec fn place_of(open: OpenBills, container: Text) -> Place? {
  opaque

  claim if result is some(place) {
    place.cargo.container == container and carries(open, place.bill, place.cargo)
  } else {
    every bill: Text, cargo: Cargo {
      if carries(open, bill, cargo) { cargo.container != container }
    }
  }

  found = try open.loads.entry_list()
    .first_where(each => each.value.any(cargo => cargo.container == container))
  Place {
    bill: found.key,
    cargo: try found.value.first_where(cargo => cargo.container == container),
  }
}

// A manifest puts each of its containers on the bill that declares it, and moves no other.
pub spec fn after_manifest(manifest: [Cargo], container: Text, place: Place?) -> Place? {
  cargo = manifest.first_where(line => line.container == container) else return place
  Place { bill: cargo.original, cargo }
}

// A step moves only the cargo of the bills that it replaces, and changes nothing but its bill.
spec fn after_step(step: Step, place: Place?) -> Place? {
  from = try place
  bill = match step {
    :merge(merge) if merge.bills.has(from.bill) => merge.into
    :split(split) if split.bill == from.bill =>
      (try split.into.first_where(part => part.containers.has(from.cargo.container))).bill
    else => from.bill
  }

  Place { bill, cargo: from.cargo }
}

pub spec fn after_steps(steps: [Step], place: Place?) -> Place? {
  last = steps.last() else return place
  after_step(last, after_steps(steps[..steps.size - 1], place))
}

// The number that a container had before these lines of a correction.
pub spec fn number_before(fixes: [Fix], container: Text) -> Text {
  claim result == container or result.size <= Size.max_items()

  last = fixes.last() else return container
  number_before(fixes[..fixes.size - 1], number_before_fix(last, container))
}

spec fn number_before_fix(fix: Fix, container: Text) -> Text {
  if fix.effect == :renumber(container) { fix.container } else { container }
}

// Where a line leaves a container. `place` is where it was, under the number that it had then.
spec fn after_fix(fix: Fix, container: Text, place: Place?) -> Place? {
  if fix.effect == :renumber(container) {
    from = try place
    return Place { ..from, cargo: Cargo { ..from.cargo, container } }
  }

  if fix.container != container { return place }
  match fix.effect {
    :add(bill, packages) => Place { bill, cargo: Cargo { container, packages, original: bill } }
    :recount(packages) =>
      place.map(from => Place { ..from, cargo: Cargo { ..from.cargo, packages } })
    :strike | :renumber(_) => none
  }
}

pub spec fn after_fixes(fixes: [Fix], container: Text, place: Place?) -> Place? {
  last = fixes.last() else return place
  earlier = after_fixes(fixes[..fixes.size - 1], number_before_fix(last, container), place)
  after_fix(last, container, earlier)
}

// The record's row for a line, given where its container was just before it.
pub spec fn change_for(file: Text, fix: Fix, place: Place?) -> Change {
  row = Change {
    file,
    action: :recount,
    container: fix.container,
    new_container: none,
    bill: place?.bill else "",
    original_bill: place?.cargo.original else "",
    packages_before: place?.cargo.packages,
    packages_after: place?.cargo.packages,
    reason: fix.reason,
  }

  match fix.effect {
    :add(bill, packages) => Change {
      ..row,
      action: :add,
      bill,
      original_bill: bill,
      packages_after: packages,
    }
    :strike => Change { ..row, action: :strike, packages_after: none }
    :recount(packages) => Change { ..row, packages_after: packages }
    :renumber(number) => Change { ..row, action: :renumber, new_container: number }
  }
}

// What someone who reads the record would add to an amount.
pub spec fn net_change(record: [Change], measure: Measure) -> Int {
  record.sum(
    row => side_of(row, row.new_container else row.container, row.packages_after, measure)
      - side_of(row, row.container, row.packages_before, measure)
  )
}

spec fn side_of(row: Change, container: Text, packages: Packages?, measure: Measure) -> Int {
  count = packages else return 0
  weight(Cargo { container, packages: count, original: row.original_bill }, measure)
}

// Where a container is once the lines in `done` have been taken on these bills.
pub spec fn Bills.place_after(self, done: [Fix], container: Text) -> Place? {
  after_fixes(done, container, place_of(@open, number_before(done, container)))
}

// Whether `fix` may be taken on these bills, once the lines in `done` have been.
spec fn Bills.allows_fix(self, done: [Fix], fix: Fix) -> Bool {
  is_manifested = @place_after(done, fix.container) is not none
  match fix.effect {
    :add(bill, _) => @open.loads.has(bill) and not is_manifested
    :strike | :recount(_) => is_manifested
    :renumber(number) => is_manifested and @place_after(done, number) is none
  }
}

// Whether these are the `earlier` bills after one step.
spec fn Bills.follows(self, earlier: Bills, step: Step) -> Bool {
  (every container: Text {
    place_of(@open, container) == after_step(step, place_of(earlier.open, container))
  })
    and every bill: Text {
      @replaced.has(bill) == (replaces(step, bill) or earlier.replaced.has(bill))
        and @open.loads.has(bill)
          == (not replaces(step, bill)
            and (gives_cargo_to(step, bill) or earlier.open.loads.has(bill)))
    }
}

// Whether one manifest may be added to these bills: all of its bills and containers are new.
pub spec fn Bills.allows_manifest(self, manifest: [Cargo]) -> Bool {
  has_no_repeats(manifest.map(cargo => cargo.container)) and every cargo in manifest {
    not @open.loads.has(cargo.original)
      and not @replaced.has(cargo.original)
      and place_of(@open, cargo.container) is none
  }
}

// Whether `step` may be taken on these bills, once the steps in `done` have been.
pub spec fn Bills.allows_step(self, done: [Step], step: Step) -> Bool {
  match step {
    :merge(merge) => has_no_repeats(merge.bills) and every bill in merge.bills {
      @is_open_after(done, bill) and merge.into != bill and not @is_replaced_after(done, merge.into)
    }
    :split(split) => @is_open_after(done, split.bill)
      and (every part in split.into {
        part.bill != split.bill and not @is_replaced_after(done, part.bill)
      })
      and every container: Text {
        times_named(split.into, container)
          == if after_steps(done, place_of(@open, container))?.bill == split.bill { 1 } else { 0 }
      }
  }
}

spec fn Bills.is_open_after(self, done: [Step], bill: Text) -> Bool {
  last = done.last() else return @open.loads.has(bill)
  not replaces(last, bill)
    and (gives_cargo_to(last, bill) or @is_open_after(done[..done.size - 1], bill))
}

spec fn Bills.is_replaced_after(self, done: [Step], bill: Text) -> Bool {
  last = done.last() else return @replaced.has(bill)
  replaces(last, bill) or @is_replaced_after(done[..done.size - 1], bill)
}

pub spec fn replaces(step: Step, bill: Text) -> Bool {
  match step {
    :merge(merge) => merge.bills.has(bill)
    :split(split) => split.bill == bill
  }
}

pub spec fn gives_cargo_to(step: Step, bill: Text) -> Bool {
  match step {
    :merge(merge) => merge.into == bill and merge.bills.size > 0
    :split(split) => any part in split.into { part.bill == bill and part.containers.size > 0 }
  }
}

pub spec fn Bills.has_replaced(self, bill: Text) -> Bool { @replaced.has(bill) }

// Whether `later` gives cargo to a bill that `earlier` replaces. Every loop has such a pair of
// steps, which may be one and the same.
pub spec fn leads_back(earlier: Step, later: Step) -> Bool {
  any bill: Text { replaces(earlier, bill) and gives_cargo_to(later, bill) }
}

spec fn times_named(parts: [Part], container: Text) -> Int {
  parts.sum(part => part.containers.count_of(container))
}

spec fn has_no_repeats(names: [Text]) -> Bool {
  every j in 0..names.size {
    every i in 0..j { names[i] != names[j] }
  }
}
