import ./matching { Tallied }

fn total_of(files: Int, counting: [Contents]) -> Int {
  var footprint = Footprint(files)
  for contents in counting { footprint.add(contents) }
  footprint.total()
}

// A withdrawal is never refused for want of room, so it mustn't need any.
test "withdrawing a file never raises a voyage's footprint" (files: List<Contents>) {
  for at in 0..files.size {
    expect total_of(files.size, files[..at] + files[at + 1..]) <= total_of(files.size, files)
  }
}

// An upload relies on this, to refuse a tally without looking at the paperwork.
test "a tally adds no more to any voyage than its footprint alone" (
  files: List<Contents>,
  lines: List<Tallied>,
) {
  tally = Contents.tally(lines)
  expect total_of(files.size + 1, files + [tally]) <= total_of(files.size, files) + alone(tally)
}
