fn line(bill: Str, container: Str, packages: Packages = 1) -> Cargo {
  Cargo { container, packages, original: bill }
}

fn merged(bills: List<Text>, into: Str) -> Step { :merge(Merge { bills, into }) }

// Each part is a bill and its containers, as in "A1 c1 c2".
fn divided(bill: Str, parts: [Str]) -> Step {
  into = parts.map(part => {
    words = part.words().map(word => "{word}")
    Part { bill: words[0], containers: copy words[1..] }
  })

  :split(Split { bill, into })
}

// Bill A has c1 and c2, and bill B has c3.
fn amended(steps: [Step]) -> Bills {
  var bills = Bills.new()
  bills.declare([line("A", "c1", 10), line("B", "c3", 30), line("A", "c2", 20)])
  bills.amend(steps)
  bills
}

fn Bills.listing(self) -> Text {
  var lines = List<Text>()
  for bill, load in @open.loads {
    for cargo in load {
      lines.push("{cargo.container}:{cargo.packages} {cargo.original}>{bill}")
    }
  }

  lines.sorted().join(", ")
}

test "cargo is followed through a split and a merge" {
  expect amended([]).listing() == "c1:10 A>A, c2:20 A>A, c3:30 B>B"
  expect amended([divided("A", ["A1 c1", "A2 c2"]), merged(["A2", "B"], "C")]).listing()
    == "c1:10 A>A1, c2:20 A>C, c3:30 B>C"
}

test "a bill that's open can take more cargo" {
  expect amended([merged(["A"], "B")]).listing() == "c1:10 A>B, c2:20 A>B, c3:30 B>B"
  expect amended([divided("A", ["A1 c1", "B c2"])]).listing() == "c1:10 A>A1, c2:20 A>B, c3:30 B>B"
}

test "a chain that loops is rejected" {
  expect amended([merged(["A", "B"], "A")]) fails :amendment_loops("A")
  expect amended([divided("A", ["A c1", "A2 c2"])]) fails :amendment_loops("A")
  expect amended([merged(["A"], "B"), merged(["B"], "A")]) fails :amendment_loops("A")
  expect amended([
    divided("A", ["A1 c1", "A2 c2"]),
    merged(["A2"], "C"),
    divided("C", ["A c2"]),
  ]) fails :amendment_loops("A")
}

test "only an open bill can be amended, or be given cargo" {
  expect amended([merged(["X"], "A")]) fails :unknown_bill("X")
  expect amended([merged(["A", "A"], "C")]) fails :bill_replaced("A")
  expect amended([merged(["A"], "C"), merged(["B"], "A")]) fails :bill_replaced("A")
}

test "a split names each of its bill's containers once, and no others" {
  expect amended([divided("A", ["A1 c1"])]) fails :container_left_out("c2")
  expect amended([divided("A", ["A1 c1 c2", "A2 c2"])]) fails :container_repeated("c2")
  expect amended([divided("A", ["A1 c1 c2", "A2 c3"])]) fails :container_not_on_bill("c3")
}

test "a later manifest can only add new bills and containers" {
  var bills = amended([merged(["A"], "C")])
  expect bills.declare([line(each("A", "B", "C"), "c4")]) fails :bill_exists(_)
  expect bills.declare([line("D", "c1")]) fails :container_repeated("c1")
  bills.declare([line("D", "c4")])
  expect bills.listing() == "c1:10 A>C, c2:20 A>C, c3:30 B>B, c4:1 D>D"
}

// With few names, random steps often meet the same bill.
type Name = a | b | c | d | e | f
fn Name.bill(self) -> Text { @name.upper_ascii() }

data Move { from: Name, first_to: Name, rest_to: Name, is_split: Bool }

test "amendments agree with a model that relabels each container" (moves: List<Move>) {
  containers = ["c1", "c2", "c3"]
  var bills = amended([]), holders: List<Text> = ["A", "A", "B"], gone = Set<Text>()
  for move in moves {
    from = move.from.bill()
    held = [0, 1, 2].filter(at => holders[at] == from)
    var moved = copy holders
    for order, at in held {
      moved[at] = if move.is_split and order == 0 {
        move.first_to.bill()
      } else {
        move.rest_to.bill()
      }
    }

    step = if move.is_split {
      divided(from, held.map(at => "{moved[at]} {containers[at]}").map(part => part[..]))
    } else {
      merged([from], move.rest_to.bill())
    }

    if held.is_empty() or held.any(at => moved[at] == from or gone.has(moved[at])) {
      expect bills.amend([step]) fails _
    } else {
      bills.amend([step])
      holders = moved
      gone.add(from)
    }

    expect bills.listing() == "c1:10 A>{holders[0]}, c2:20 A>{holders[1]}, c3:30 B>{holders[2]}"
  }
}

fn Bills.fix(edit self, container: Str, effect: Effect) {
  @correct(Correction { file: "k", fixes: [Fix { container, effect, reason: "why" }] })
}

test "a container can be added, struck, recounted and renumbered" {
  var bills = amended([merged(["A", "B"], "C")])
  bills.fix("c4", :add("C", 4))
  bills.fix("c1", :strike)
  bills.fix("c2", :recount(21))
  bills.fix("c3", :renumber("c1"))
  expect bills.listing() == "c1:30 B>C, c2:21 A>C, c4:4 C>C"
  expect bills.record.size == 4
  expect bills.record[3] == Change {
    file: "k",
    action: :renumber,
    container: "c3",
    new_container: "c1",
    bill: "C",
    original_bill: "B",
    packages_before: 30,
    packages_after: 30,
    reason: "why",
  }
}

test "a correction has to fit the bills" {
  var bills = amended([merged(["A"], "C")])
  expect bills.fix("c1", :add("A", 1)) fails :bill_replaced("A")
  expect bills.fix("c1", :add("Z", 1)) fails :unknown_bill("Z")
  expect bills.fix("c1", :add("B", 1)) fails :container_repeated("c1")
  expect bills.fix("c1", :renumber("c1")) fails :container_repeated("c1")
  expect bills.fix("c1", :renumber("c3")) fails :container_repeated("c3")
  for effect in [Effect.strike, :recount(1), :renumber("c3")] {
    expect bills.fix("c9", effect) fails :unknown_container("c9")
  }

  expect bills.listing() == "c1:10 A>C, c2:20 A>C, c3:30 B>B" and bills.record.is_empty()
}

test "a bill that's emptied stays open" {
  var bills = amended([])
  bills.fix("c3", :strike)
  expect bills.declare([line("B", "c4")]) fails :bill_exists("B")
  bills.amend([merged(["B"], "C")])
  bills.fix("c3", :add("C", 3))
  expect bills.listing() == "c1:10 A>A, c2:20 A>A, c3:3 C>C"
}

// `pick` chooses a container and `onto` an open bill, so that every shuffle is accepted.
type Shuffle = merge_to_open | merge_to_new | split_off | add | strike | recount | renumber
data Turn { shuffle: Shuffle, pick: u8, onto: u8 }
data Held { bill: Text, cargo: Cargo }

test "a correction finds its container, however the cargo has been moved" (turns: List<Turn>) {
  manifest = List.filled_by(12, at => line("B{at % 5}", "c{at}", at))
  var bills = Bills.new(), open = List.filled_by(5, at => "B{at}")
  var held = manifest.map(cargo => Held { bill: cargo.original, cargo })
  bills.declare(manifest)
  for count, turn in turns {
    (at, onto, new) = (turn.pick % held.size, open[turn.onto % open.size], "n{count}")
    (from, container) = (held[at].bill, held[at].cargo.container)
    match turn.shuffle {
      :merge_to_open | :merge_to_new | :split_off => {
        into = if turn.shuffle is :merge_to_new or onto == from { new } else { onto }
        var parts = List<Part>()
        for edit each in held {
          if each.bill != from { continue }
          is_apart = turn.shuffle is :split_off and each.cargo.container == container
          each.bill = if is_apart { "{new}a" } else { into }
          parts.push(Part { bill: each.bill, containers: [each.cargo.container] })
          open.push_unique(each.bill)
        }

        open.retain(bill => bill != from)
        is_split = turn.shuffle is :split_off
        bills.amend([
          if is_split { :split(Split { bill: from, into: parts }) } else { merged([from], into) },
        ])
      }
      :add => {
        bills.fix(new, :add(onto, 1))
        held.push(Held { bill: onto, cargo: line(onto, new) })
      }
      :strike => if held.size > 1 {
        bills.fix(container, :strike)
        _ = held.remove(at)
      }
      :recount => {
        bills.fix(container, :recount(turn.onto))
        held[at].cargo.packages = turn.onto
      }
      :renumber => {
        bills.fix(container, :renumber(new))
        held[at].cargo.container = new
      }
    }

    expect bills.listing()
      == held
        .map(
          each => "{each.cargo.container}:{each.cargo.packages} {each.cargo.original}>{each.bill}"
        )
        .sorted()
        .join(", ")
  }
}
