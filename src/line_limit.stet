// LINE_ENTRIES: the most entries that one line's paperwork may have, since they all stay in memory.
// src/room.stet limits the memory of all lines and terminals together.
import error
import settings
import ./state { State }

pub data LineLimit { entries: Int }

pub fn from_settings() -> LineLimit {
  // `settings` takes an empty value for a missing one, and the default may not fit this machine.
  if Env.get("LINE_ENTRIES") is some(value) and value.is_empty() {
    fail settings.invalid("LINE_ENTRIES", "has to be a positive whole number")
  }

  LineLimit { entries: settings.int("LINE_ENTRIES", min: 1) else 1_000_000 }
}

// Whether the line that has this voyage holds more entries than it may.
pub fn is_exceeded(state: State, id: Str) -> Bool {
  voyage = state.voyages.get(id) else panic("the caller has found the voyage")
  state.entries_of(voyage.line) > settings.Given<LineLimit>.get().entries
}

pub fn refusal() -> error.Error {
  error.forbidden(
    "Your line has no room for more entries. Withdraw files, or ask staff to delete old voyages.",
    code: "over_quota",
  )
}
