// Refuses more data while the server still has the memory to restart on it, and to delete it.
import error
import settings
import server/rules
import ./state { database }

// The most bytes that all voyages' footprints may come to.
pub data Room { bytes: Int }

// The store refuses writes at three quarters of the memory, and stops large requests. The rest of
// the server takes about a twentieth, and README.md's advice on LINE_ENTRIES a half or a little
// more.
pub fn Room.new(memory_limit: Int?) -> Room {
  Room { bytes: memory_limit.map(bytes => bytes / 8 * 5) else Int.max_value() }
}

// Call this before serving, since it may take longer than a request is allowed to.
pub fn measure() {
  used = database.change(rules.no_caller(), (state, tx) => {
    tx.allow_when_full()
    state.measure_voyages()
    state.footprint()
  }) catch failure {
    // On a full disk the store takes no change, but can still be read.
    return Log.line("room: the first upload will measure the voyages, since {failure}")
  }

  room = settings.Given<Room>.get().bytes
  Log.line(
    "room: the voyages count as {used.ceil_div(1 << 20)} MiB, and may come to {room >> 20} MiB"
  )
}

// Fails unless the voyages may take this much in all.
pub fn check_memory(bytes: Int) {
  if bytes > settings.Given<Room>.get().bytes {
    fail error.with_client_message(
      error.new(507, "the voyages have no more room in memory", code: "memory"),
      "The server is full. Ask the port's staff to delete old voyages.",
    )
  }
}
