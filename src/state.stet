// The stored data, and the rules that every change to it has to pass.
import server/saved_state { Tx }
import server/store

// The short name of a shipping line or a terminal, such as MAEU or T1.
pub type Code = Text where is_code(it), "must be 1 to 16 capital letters and digits"

fn is_code(text: Str) -> Bool {
  1 <= text.size <= 16 and text.bytes.all(byte => byte is 'A'..='Z' | '0'..='9')
}

// The role of the port's staff.
pub const staff_role = 1

pub data Agent { name: Text, line: Code }

pub type State {
  pub agents: store.Table<Text, Agent> = store.Table(),      // by member id
  pub terminals: store.Table<Text, Moment> = store.Table(),  // when each got its first key
}

pub State is store.Tables

pub const database = saved_state.Database<State>.new()

pub State is saved_state.Stored {
  keeps_members = true

  fn rules(before: State, after: State, edit tx: Tx) {
    // A new table won't compile until it's listed here.
    State { agents, terminals } = after

    by_staff = tx.role >= staff_role
    tx.guard_rule(
      "only staff change agents",
      agents.all_changes(before.agents, (_, _, _) => by_staff),
    )
    tx.guard_rule(
      "only staff change terminals",
      terminals.all_changes(before.terminals, (_, _, _) => by_staff),
    )
  }
}
