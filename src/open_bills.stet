// The cargo on each open bill, with an index that finds a container without a search.
part of bills

// Where a container is. A bill's containers share a *lot*, so a merge can give them all to another
// bill without visiting each.
data Slot { lot: Int, position: Int }

pub type OpenBills {
  pub readonly loads: Map<Text, List<Cargo>> = Map(),  // by bill
  slots: Map<Text, Slot> = Map(),                      // by manifested container
  lots: List<Text> = [],                               // The bill that has each lot.
}
  // Each container's slot leads to it.
  claim every bill, load in @loads { is_lot_of(bill, load, @slots, @lots) }

spec fn is_lot_of(bill: Text, load: [Cargo], slots: Map<Text, Slot>, lots: [Text]) -> Bool {
  every at, cargo in load {
    slots.get(cargo.container) is some(slot)
      and slot.position == at
      and slot.lot == slots.get(load[0].container)?.lot
      and lots.get(slot.lot) == bill
  }
}

fn OpenBills.has(self, bill: Str) -> Bool { @loads.has(bill) }

// Adds one container to a bill, which it opens if need be.
fn OpenBills.stow(edit self, bill: Str, cargo: Cargo) {
  proved require every other: Text, each: Cargo {
    if carries(self, other, each) { each.container != cargo.container }
  }

  claim every container: Text {
    @slots.has(container) == (container == cargo.container or (old @slots).has(container))
  }

  claim every measure: Measure {
    total(self, measure) == total(old self, measure) + weight(cargo, measure)
  }

  claim every other: Text { @has(other) == (other == bill or (old self).has(other)) }
  claim every other: Text, each: Cargo {
    carries(self, other, each)
      == (carries(old self, other, each) or (other == bill and each == cargo))
  }

  edit load = @loads.get_or_insert(bill, [])
  lot = if load.first() is some(first) { @slots[first.container].lot } else { @lots.size }
  if load.is_empty() { @lots.push(bill) }
  @slots[cargo.container] = Slot { lot, position: load.size }
  load.push(cargo)
}

// Takes a manifested container off its bill, which stays open. Returns the bill and the cargo.
fn OpenBills.unload(edit self, container: Str) -> (Text, Cargo) {
  proved require if @slots.has(container) { place_of(self, container) is not none }
  claim result.1.container == container and carries(old self, result.0, result.1)
  claim every other: Text {
    @slots.has(other) == (other != container and (old @slots).has(other))
  }

  claim every measure: Measure {
    total(self, measure) == total(old self, measure) - weight(result.1, measure)
  }

  claim every bill: Text { @has(bill) == (old self).has(bill) }
  claim every bill: Text, each: Cargo {
    carries(self, bill, each) == (carries(old self, bill, each) and each.container != container)
  }

  slot = @slots.swap_remove(container) else panic("the container was found to be manifested")
  bill = @lots[slot.lot]
  edit load = @loads[bill]
  cargo = load.swap_remove(slot.position)
  if load.get(slot.position) is some(moved) { @slots[moved.container] = slot }
  (bill, cargo)
}

// Closes a bill, and returns its cargo. That still has its slots, so it has to be stowed again.
fn OpenBills.close(edit self, bill: Str) -> List<Cargo> {
  @loads.swap_remove(bill) else panic("the bill was found to be open")
}

// Closes a bill and gives all of its cargo to another, which it opens if need be.
fn OpenBills.move_load(edit self, from: Str, into: Str) {
  proved require from != into
  claim every container: Text { @slots.has(container) == (old @slots).has(container) }
  claim every measure: Measure { total(self, measure) == total(old self, measure) }
  claim every bill: Text {
    @has(bill) == (bill == into or (bill != from and (old self).has(bill)))
  }

  claim every bill: Text, cargo: Cargo {
    carries(self, bill, cargo)
      == ((bill != from and carries(old self, bill, cargo))
        or (bill == into and carries(old self, from, cargo)))
  }

  var moved = @close(from)

  // Moving the shorter list keeps a long chain of merges from taking quadratic time.
  edit load = @loads.get_or_insert(into, [])
  if load.size < moved.size { swap(edit load, edit moved) }
  first = load.first() else return
  lot = @slots[first.container].lot
  @lots[lot] = into
  for at, cargo in moved {
    invariant every container: Text {
      @slots.get(container)
        == if moved[..at].find_where(each => each.container == container) is some(i) {
          Slot { lot, position: load.size + i }
        } else {
          (old @slots).get(container)
        }
    }

    @slots[cargo.container] = Slot { lot, position: load.size + at }
  }

  load.append(moved)
}
