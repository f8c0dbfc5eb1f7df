// Runs voyages' work in the background, with shipping lines taking turns.
//
// The queue is only in memory, so it's fed from a list of waiting voyages that the caller keeps. A
// voyage that's still on that list after a restart or a failure is simply queued again.
import error
import runtime
import tasks
import server/work_queue

pub data Job { line: Text, voyage: Text }

const queue_capacity = 100_000

// Uploads that arrive within one pause share a run.
const sweep_pause = 250ms
const retry_pause = 10s

locked port Queue = work_queue.Queue<Text, ()>

// The voyages that mustn't be queued now: those that are queued or running, and those that failed
// a moment ago.
type Hold = busy | until(MonotonicTime)
type HoldTable { by_voyage: Map<Text, Hold> = Map() }
shared port Holds = HoldTable { acquire, release, postpone }

fn HoldTable.acquire(edit self, voyage: Str, now: MonotonicTime) -> Bool {
  is_free = match @by_voyage.get(voyage) {
    none => true
    some(:until(time)) => time <= now
    some(:busy) => false
  }

  if is_free { @by_voyage[voyage] = :busy }
  is_free
}

fn HoldTable.release(edit self, voyage: Str) { _ = @by_voyage.swap_remove(voyage) }

fn HoldTable.postpone(edit self, voyage: Str, time: MonotonicTime) {
  @by_voyage[voyage] = :until(time)
}

// Calls `work` for each voyage that `waiting` returns, until the task is canceled. It never runs
// twice at once for one voyage.
pub fn run(
  workers: Int,
  waiting: concurrent fn() -> List<Job>,
  work: concurrent fn(Str) fails error.Error,
) {
  with Queue = work_queue.new(queue_capacity), Holds = HoldTable {} {
    _ = tasks.all(
      () => feed(waiting),
      () => tasks.each_index(
        workers,
        _ => work_queue.worker(Queue, voyage => attempt(voyage, work)),
      ),
    )
  }
}

fn feed(waiting: fn() -> List<Job>) {
  var tenants = Map<Text, Int>()
  while tasks.sleep(sweep_pause) is :woke {
    for job in waiting() {
      if not Holds.acquire(job.voyage, Clock.monotonic()) { continue }

      // The queue gives turns to tenants, which it tells apart by a number other than 0.
      next_number = tenants.size + 1
      runtime.set_tenant(tenants.get_or_insert(job.line, next_number))
      work_queue.add(Queue, job.voyage) catch failure { retry_later(job.voyage, "{failure}") }
    }
  }
}

fn attempt(voyage: Str, work: concurrent fn(Str) fails error.Error) {
  tasks.isolated(() => work(voyage)) catch failure { return retry_later(voyage, "{failure}") }
  Holds.release(voyage)
}

fn retry_later(voyage: Str, reason: LogLine) {
  Log.line("voyage {voyage} will be tried again: {reason}")
  Holds.postpone(voyage, Clock.monotonic() + retry_pause)
}
