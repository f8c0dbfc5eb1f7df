// What manifests and amendments mean, told one container at a time. Only claims use this, and it
// calls none of the code that it judges.
part of bills

// A manifest's line, and the open bill that has it.
pub spec data Place { bill: Text, cargo: Cargo }

pub spec fn carries(open: Map<Text, List<Cargo>>, bill: Text, cargo: Cargo) -> Bool {
  open.get(bill) is some(load) and load.has(cargo)
}

// Where a container is, or none if it isn't manifested.
pub spec fn place_of(open: Map<Text, List<Cargo>>, container: Text) -> Place? {
  opaque

  claim if result is some(place) {
    place.cargo.container == container and carries(open, place.bill, place.cargo)
  } else {
    every bill: Text, cargo: Cargo {
      if carries(open, bill, cargo) { cargo.container != container }
    }
  }

  found =
    try open.entry_list().first_where(each => each.value.any(cargo => cargo.container == container))
  Place {
    bill: found.key,
    cargo: try found.value.first_where(cargo => cargo.container == container),
  }
}

// A manifest puts each of its containers on the bill that declares it, and moves no other.
pub spec fn after_manifest(manifest: [Cargo], container: Text, place: Place?) -> Place? {
  cargo = manifest.first_where(line => line.container == container) else return place
  Place { bill: cargo.original, cargo }
}

// A step moves only the cargo of the bills that it replaces, and changes nothing but its bill.
spec fn after_step(step: Step, place: Place?) -> Place? {
  from = try place
  bill = match step {
    :merge(merge) if merge.bills.has(from.bill) => merge.into
    :split(split) if split.bill == from.bill =>
      (try split.into.first_where(part => part.containers.has(from.cargo.container))).bill
    else => from.bill
  }

  Place { bill, cargo: from.cargo }
}

pub spec fn after_steps(steps: [Step], place: Place?) -> Place? {
  last = steps.last() else return place
  after_step(last, after_steps(steps[..steps.size - 1], place))
}

// Whether these are the `earlier` bills after one step.
spec fn Bills.follows(self, earlier: Bills, step: Step) -> Bool {
  every container: Text {
    place_of(@open, container) == after_step(step, place_of(earlier.open, container))
  }
}
