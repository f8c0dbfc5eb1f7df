fn line(bill: Str, container: Str, packages: Packages = 1) -> Cargo {
  Cargo { container, packages, original: bill }
}

fn merged(bills: List<Text>, into: Str) -> Step { :merge(Merge { bills, into }) }

// Each part is a bill and its containers, as in "A1 c1 c2".
fn divided(bill: Str, parts: [Str]) -> Step {
  into = parts.map(part => {
    words = part.words().map(word => "{word}")
    Part { bill: words[0], containers: copy words[1..] }
  })

  :split(Split { bill, into })
}

// Bill A has c1 and c2, and bill B has c3.
fn amended(steps: [Step]) -> Bills {
  var bills = Bills.new()
  bills.declare([line("A", "c1", 10), line("B", "c3", 30), line("A", "c2", 20)])
  bills.amend(steps)
  bills
}

fn Bills.listing(self) -> Text {
  var lines = List<Text>()
  for bill, load in @open {
    for cargo in load {
      lines.push("{cargo.container}:{cargo.packages} {cargo.original}>{bill}")
    }
  }

  lines.sorted().join(", ")
}

test "cargo is followed through a split and a merge" {
  expect amended([]).listing() == "c1:10 A>A, c2:20 A>A, c3:30 B>B"
  expect amended([divided("A", ["A1 c1", "A2 c2"]), merged(["A2", "B"], "C")]).listing()
    == "c1:10 A>A1, c2:20 A>C, c3:30 B>C"
}

test "a bill that's open can take more cargo" {
  expect amended([merged(["A"], "B")]).listing() == "c1:10 A>B, c2:20 A>B, c3:30 B>B"
  expect amended([divided("A", ["A1 c1", "B c2"])]).listing() == "c1:10 A>A1, c2:20 A>B, c3:30 B>B"
}

test "a chain that loops is rejected" {
  expect amended([merged(["A", "B"], "A")]) fails :amendment_loops("A")
  expect amended([divided("A", ["A c1", "A2 c2"])]) fails :amendment_loops("A")
  expect amended([merged(["A"], "B"), merged(["B"], "A")]) fails :amendment_loops("A")
  expect amended([
    divided("A", ["A1 c1", "A2 c2"]),
    merged(["A2"], "C"),
    divided("C", ["A c2"]),
  ]) fails :amendment_loops("A")
}

test "only an open bill can be amended, or be given cargo" {
  expect amended([merged(["X"], "A")]) fails :unknown_bill("X")
  expect amended([merged(["A", "A"], "C")]) fails :bill_replaced("A")
  expect amended([merged(["A"], "C"), merged(["B"], "A")]) fails :bill_replaced("A")
}

test "a split names each of its bill's containers once, and no others" {
  expect amended([divided("A", ["A1 c1"])]) fails :container_left_out("c2")
  expect amended([divided("A", ["A1 c1 c2", "A2 c2"])]) fails :container_repeated("c2")
  expect amended([divided("A", ["A1 c1 c2", "A2 c3"])]) fails :container_not_on_bill("c3")
}

test "a later manifest can only add new bills and containers" {
  var bills = amended([merged(["A"], "C")])
  expect bills.declare([line(each("A", "B", "C"), "c4")]) fails :bill_exists(_)
  expect bills.declare([line("D", "c1")]) fails :container_repeated("c1")
  bills.declare([line("D", "c4")])
  expect bills.listing() == "c1:10 A>C, c2:20 A>C, c3:30 B>B, c4:1 D>D"
}

// With few names, random steps often meet the same bill.
type Name = a | b | c | d | e | f
fn Name.bill(self) -> Text { @name.upper_ascii() }

data Move { from: Name, first_to: Name, rest_to: Name, is_split: Bool }

test "amendments agree with a model that relabels each container" (moves: List<Move>) {
  containers = ["c1", "c2", "c3"]
  var bills = amended([]), holders: List<Text> = ["A", "A", "B"], gone = Set<Text>()
  for move in moves {
    from = move.from.bill()
    held = [0, 1, 2].filter(at => holders[at] == from)
    var moved = copy holders
    for order, at in held {
      moved[at] = if move.is_split and order == 0 {
        move.first_to.bill()
      } else {
        move.rest_to.bill()
      }
    }

    step = if move.is_split {
      divided(from, held.map(at => "{moved[at]} {containers[at]}").map(part => part[..]))
    } else {
      merged([from], move.rest_to.bill())
    }

    if held.is_empty() or held.any(at => moved[at] == from or gone.has(moved[at])) {
      expect bills.amend([step]) fails _
    } else {
      bills.amend([step])
      holders = moved
      gone.add(from)
    }

    expect bills.listing() == "c1:10 A>{holders[0]}, c2:20 A>{holders[1]}, c3:30 B>{holders[2]}"
  }
}
