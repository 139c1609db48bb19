// The stored data, and the rules that every change to it follows.
import error
import json { Json }
import server/saved_state { Tx }
import server/store
import ./minutes { Minute }
import ./traffic { Label }

const name_characters = ascii_set_where(c => c.is_letter() or c.is_digit() or c is '.' | '_' | '-')

pub type ServerName = Text
  where 1 <= it.size <= 64 and it.bytes.all(c => name_characters.has(c)),
    "must be 1 to 64 letters, digits, dots, hyphens or underscores"

// An auction server. It owes a report for each minute from `from` on, and before `until`.
pub data Server { from: Minute, until: Minute? }

pub type Role = server | engineer | buyer
pub Role is Json

// `name` is the server's, the engineer's, or the label on the buyer's traffic.
pub data ApiKey { role: Role, name: Label, hash: Text }
pub data KeyIndexes { hash: store.Index<Text> }

pub KeyIndexes is store.Indexes<Text, ApiKey> {
  fn add_keys(edit self, _id: Text, key: ApiKey) { @hash.add_unique(key.hash) }
}

pub type State {
  pub servers: store.Table<Text, Server> = store.Table(),                           // by name
  pub keys: store.Table<Text, ApiKey, store.InMemory, KeyIndexes> = store.Table(),  // by id
}

pub State is store.Tables

pub const database = saved_state.Database<State>.new()

// The ranks that signing in gives. A key holder's id is that of the key, which has their Role.
pub const key_holder_role = 0
pub const operator_role = 1

pub State is saved_state.Stored {
  fn check_caller(self, user: saved_state.AppUser, _now: Moment) {
    if user.key_hash is not none and not @keys.has(user.id) {
      fail error.new(401, code: "key_revoked")
    }
  }

  fn rules(before: State, after: State, edit tx: Tx) {
    State { servers, keys } = after  // A new table won't compile until it's listed here.

    is_operator = tx.role == operator_role
    fleet_is_managed = servers.all_changes(before.servers, (_, _, _) => is_operator)
    tx.guard_rule("only an operator changes the servers", fleet_is_managed)

    keys_are_managed = keys.all_changes(before.keys, (_, _, _) => is_operator)
    tx.guard_rule("only an operator changes the keys", keys_are_managed)
  }
}
