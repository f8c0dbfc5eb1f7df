import sim

// Stands in for the saved list of waiting voyages.
type Board { jobs: List<Job> = [], started: List<Text> = [] }
shared port Work = Board { add, waiting, begin, finish, history }

fn Board.add(edit self, line: Str, voyage: Str) { @jobs.push(Job { line, voyage }) }
fn Board.waiting(self) -> List<Job> { @jobs }
fn Board.begin(edit self, voyage: Str) { @started.push(voyage) }
fn Board.finish(edit self, voyage: Str) { @jobs.retain(job => job.voyage != voyage) }
fn Board.history(self) -> List<Text> { @started }

with Work = Board {}

// Runs two workers during the scene. A voyage takes 10 s, unless it fails or panics at once.
fn with_workers(scene: concurrent fn()) {
  tasks.cancel_when(
    scene,
    () => run(
      2,
      () => Work.waiting(),
      voyage => {
        Work.begin(voyage)
        if voyage == "fails" { fail error.other("the disk is full") }
        if voyage == "panics" { panic("a bug") }
        _ = tasks.sleep(10s)
        Work.finish(voyage)
      },
    ),
  )
}

test "a line's voyage doesn't wait behind another line's backlog, and each runs once" {
  with_workers(() => {
    for i in 0..20 { Work.add("BIG", "big{i}") }
    _ = tasks.sleep(1s)
    Work.add("SMALL", "small")

    // It starts as soon as a worker is free, and not in 100 s.
    _ = tasks.sleep(10s)
    expect Work.history().has("small")

    _ = tasks.sleep(2m)
    expect Work.waiting().is_empty() and Work.history().size == 21
  })
}

test "a voyage that fails is tried again after a pause, and holds up no other" {
  sim.allow_panics(3)
  bad = each("fails", "panics")
  with_workers(() => {
    for voyage in [bad, "a", "b"] { Work.add("BIG", voyage) }
    _ = tasks.sleep(1s)
    expect Work.history().sorted() == ["a", "b", bad]
    _ = tasks.sleep(24s)
    expect Work.history().count(voyage => voyage == bad) == 3
  })
}
