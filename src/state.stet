// The stored data, and the rules that every change to it follows.
import server/saved_state { Tx }
import server/store
import ./minutes { Minute }

const name_characters = ascii_set_where(c => c.is_letter() or c.is_digit() or c is '.' | '_' | '-')

pub type ServerName = Text
  where 1 <= it.size <= 64 and it.bytes.all(c => name_characters.has(c)),
    "must be 1 to 64 letters, digits, dots, hyphens or underscores"

// An auction server. It owes a report for each minute from `from` on, and before `until`.
pub data Server { from: Minute, until: Minute? }

pub type State { pub servers: store.Table<Text, Server> = store.Table() }
pub State is store.Tables

pub const database = saved_state.Database<State>.new()

pub const operator_role = 1

pub State is saved_state.Stored {
  fn rules(before: State, after: State, edit tx: Tx) {
    State { servers } = after  // A new table won't compile until it's listed here.

    is_operator = tx.role == operator_role
    fleet_is_managed = servers.all_changes(before.servers, (_, _, _) => is_operator)
    tx.guard_rule("only an operator changes the servers", fleet_is_managed)
  }
}
