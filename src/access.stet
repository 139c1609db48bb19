// What each key may do. Handlers don't test the caller themselves.
import error
import server/http { SignedIn }
import server/private_rows { Private }
import server/saved_state { Tx }
import ./minutes { Minute }
import ./state { operator_role, State }
import ./traffic { Row }

// Returns the name of the server that a change is made for, and refuses anyone else.
pub fn reporting_server(state: State, tx: Tx) -> Text {
  state.server_of_key(tx.user_id) else fail error.forbidden("Only an auction server can report.")
}

// The right to read one buyer's traffic, or everyone's if `buyer` is none.
pub check Viewer { buyer: Text? }

// `wanted` is the buyer that the caller asked about, if any.
pub fn viewer_for(state: State, caller: SignedIn<Text>, wanted: Text?) -> Viewer {
  claim if succeeds and caller.role != operator_role {
    state.keys.get(caller.id) is some(key)
      and (key.role is :engineer or (key.role is :buyer and result.buyer == key.name))
  }

  if caller.role == operator_role { return Viewer { buyer: wanted } }

  key = state.keys.get(caller.id) else fail error.new(401, code: "key_revoked")
  match key.role {
    :engineer => Viewer { buyer: wanted }
    :buyer if wanted is none or wanted == key.name => Viewer { buyer: key.name }
    :buyer => fail error.forbidden("A buyer can investigate only their own traffic.")
    :server => fail error.forbidden("A server's key can only report.")
  }
}

// Returns the rows of one report that the viewer may see.
pub fn visible_rows(state: State, viewer: Viewer, minute: Minute, server: Str) -> List<Row> {
  shares = match viewer.buyer {
    some(buyer) => [state.traffic.get((minute, server, buyer)) else return []]
    none => state.traffic.all().under((minute, server)).values()
  }

  shares.flat_map(share => open(viewer, share) else panic("traffic is filed under its buyer"))
}

pub fn open(viewer: Viewer, share: Private<List<Row>>) -> List<Row>? {
  claim (result is not none) == (viewer.buyer is none or viewer.buyer == share.owner)

  share.read(private_rows.read_as(viewer.buyer else share.owner))
}
