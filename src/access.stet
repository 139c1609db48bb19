// What each key may do. Handlers don't test the caller themselves.
import error
import server/saved_state { Tx }
import ./state { State }

// Returns the name of the server that a change is made for, and refuses anyone else.
pub fn reporting_server(state: State, tx: Tx) -> Text {
  state.server_of_key(tx.user_id) else fail error.forbidden("Only an auction server can report.")
}
