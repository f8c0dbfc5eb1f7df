// Corrects the cargo on a voyage's bills, and keeps a record of each change.
part of bills

pub type Effect = add(bill: Text, packages: Packages) | strike | recount(Packages) | renumber(Text)

// One line of a correction.
pub data Fix { container: Text, effect: Effect, reason: Text }

// `file` is the name that it was uploaded under.
pub data Correction { file: Text, fixes: List<Fix> }

pub type Action = add | strike | recount | renumber

// One row of the record. `bill` had the container, or took it, at that point.
pub data Change is Json, csv.Csv {
  file: Text,
  action: Action,
  container: Text,
  new_container: Text?,
  bill: Text,
  original_bill: Text,
  packages_before: Packages?,
  packages_after: Packages?,
  reason: Text,
}

table Effect.action(self) -> Action {
  :add(_, _)   => :add
  :strike      => :strike
  :recount(_)  => :recount
  :renumber(_) => :renumber
}

// Takes a correction's lines in order. If one is refused, those before it stay done.
pub fn Bills.correct(edit self, correction: Correction) {
  spec fixes = correction.fixes
  claim identical(@replaced, old @replaced)
  claim if succeeds {
    every container: Text {
      place_of(@open, container) == (old self).place_after(fixes, container)
    }
  }

  // The record gains one row for each line.
  claim if succeeds {
    @record
      == old @record + range_list(0, fixes.size).map(
        at => change_for(
          correction.file,
          fixes[at],
          (old self).place_after(fixes[..at], fixes[at].container),
        )
      )
  }

  // A valid correction is never refused, and no other is accepted.
  claim succeeds == every at in 0..fixes.size { (old self).allows_fix(fixes[..at], fixes[at]) }

  // Nothing is corrected unseen.
  claim if succeeds {
    every measure: Measure {
      total(@open, measure) - net_change(@record, measure)
        == total(old @open, measure) - net_change(old @record, measure)
    }
  }

  // A container that no line names stays as it was.
  claim if succeeds {
    every container: Text {
      if every fix in fixes {
        fix.container != container and fix.effect != :renumber(container)
      } {
        place_of(@open, container) == place_of(old @open, container)
      }
    }
  }

  for at, fix in correction.fixes {
    invariant every container: Text {
      place_of(@open, container) == (old self).place_after(fixes[..at], container)
    }

    invariant every bill: Text { @open.has(bill) == (old @open).has(bill) }

    prove @allows_fix([], fix) == (old self).allows_fix(fixes[..at], fix)
    @apply(correction.file, fix)
  }
}

pub fn Bills.into_record(take self) -> List<Change> { take @record }

fn Bills.apply(edit self, file: Str, fix: Fix) {
  claim identical(@replaced, old @replaced)
  claim succeeds == (old self).allows_fix([], fix)
  claim if succeeds {
    every bill: Text { @open.has(bill) == (old @open).has(bill) }
  }

  claim if succeeds {
    every container: Text {
      place_of(@open, container)
        == after_fix(fix, container, place_of(old @open, number_before_fix(fix, container)))
    }
  }

  claim if succeeds {
    @record == old @record + [change_for(file, fix, place_of(old @open, fix.container))]
  }

  claim if succeeds {
    every measure: Measure {
      total(@open, measure) - net_change(@record, measure)
        == total(old @open, measure) - net_change(old @record, measure)
    }
  }

  @check_fix(fix)

  // The container comes off its bill, and goes back on as it should be.
  (bill, before): (Text, Cargo?) = if fix.effect is :add(onto, _) {
    (onto, none)
  } else {
    (holder, cargo) = @unload(fix.container)
    (holder, cargo)
  }

  after = fix.applied_to(before)
  if after is some(cargo) { @add(bill, cargo) }
  @record.push(Change {
    file,
    action: fix.effect.action(),
    container: fix.container,
    new_container: if fix.effect is :renumber(number) { number } else { none },
    bill,
    original_bill: before?.original else bill,
    packages_before: before?.packages,
    packages_after: after?.packages,
    reason: fix.reason,
  })
}

// Fails unless the line fits the bills as they are now.
fn Bills.check_fix(self, fix: Fix) {
  if fix.effect is :add(bill, _) {
    @check_open(bill)
    @check_free(fix.container)
  } else {
    if not @open.slots.has(fix.container) { fail Refusal.unknown_container(fix.container) }
    if fix.effect is :renumber(number) { @check_free(number) }
  }
}

fn Fix.applied_to(self, before: Cargo?) -> Cargo? {
  match @effect {
    :add(bill, packages) => Cargo { container: @container, packages, original: bill }
    :strike => none
    :recount(packages) => Cargo { ..try before, packages }
    :renumber(number) => Cargo { ..try before, container: number }
  }
}

// Takes a manifested container off its bill, which stays open. Returns the bill and the cargo.
fn Bills.unload(edit self, container: Str) -> (Text, Cargo) {
  claim identical(@replaced, old @replaced)
  claim place_of(old @open, container) == Place { bill: result.0, cargo: result.1 }
  claim every bill: Text { @open.has(bill) == (old @open).has(bill) }
  claim every measure: Measure {
    total(@open, measure) == total(old @open, measure) - weight(result.1, measure)
  }

  claim every other: Text {
    place_of(@open, other) == if other == container { none } else { place_of(old @open, other) }
  }

  @open.unload(container)
}
