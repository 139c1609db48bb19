// What each key may do. Handlers don't test the caller themselves.
import error
import server/http { SignedIn }
import server/private_rows
import server/saved_state { Tx }
import ./minutes { Minute }
import ./state { has_only_owners_rows, operator_role, Share, State }
import ./traffic { Row }

// Returns the name of the server that a change is made for, and refuses anyone else.
pub fn reporting_server(state: State, tx: Tx) -> Text {
  state.server_of_key(tx.user_id) else fail error.forbidden("Only an auction server can report.")
}

// The right to read one buyer's traffic, or everyone's if `buyer` is none.
pub check Viewer { buyer: Text? }

pub spec fn Viewer.may_see(self, buyer: Str) -> Bool { @buyer is none or @buyer == buyer }

// `wanted` is the buyer that the caller asked about, if any.
pub fn viewer_for(state: State, caller: SignedIn<Text>, wanted: Text?) -> Viewer {
  claim if succeeds and caller.role != operator_role {
    state.keys.get(caller.id) is some(key)
      and (key.role is :engineer or (key.role is :buyer and result.buyer == key.name))
  }

  // Nobody gets a wider view than they asked for, and a buyer is never refused their own.
  claim if succeeds and wanted is not none { result.buyer == wanted }
  claim if state.keys.get(caller.id) is some(key)
      and key.role is :buyer
      and (wanted is none or wanted == key.name) {
    succeeds
  }

  if caller.role == operator_role { return Viewer { buyer: wanted } }

  key = state.keys.get(caller.id) else fail error.new(401, code: "key_revoked")
  match key.role {
    :engineer => Viewer { buyer: wanted }
    :buyer if wanted is none or wanted == key.name => Viewer { buyer: key.name }
    :buyer => fail error.forbidden("A buyer can investigate only their own traffic.")
    :server => fail error.forbidden("A server's key can only report.")
  }
}

// Returns the rows of one report that the viewer may see.
pub fn visible_rows(state: State, viewer: Viewer, minute: Minute, server: Str) -> List<Row> {
  claim if viewer.buyer is some(buyer) { result == state.rows_filed_under(minute, server, buyer) }

  // A buyer gets only rows that have their label.
  claim if state.is_filed_by_label() and viewer.buyer is some(buyer) {
    every row in result { row.buyer == buyer }
  }

  // They get all such rows, wherever those are in the report, and other viewers get every row.
  claim if state.is_filed_by_label() {
    every owner: Text {
      every row in state.rows_filed_under(minute, server, owner) {
        if viewer.buyer is none or viewer.buyer == row.buyer { result.has(row) }
      }
    }
  }

  // No row comes from another report.
  claim if state.is_filed_by_label() {
    every row in result { state.rows_filed_under(minute, server, row.buyer).has(row) }
  }

  shares = match viewer.buyer {
    some(buyer) => [state.traffic.get((minute, server, buyer)) else return []]
    none => state.traffic.all().under((minute, server)).values()
  }

  prove if state.is_filed_by_label() {
    every share in shares {
      state.traffic.row((minute, server, share.owner)) == share and has_only_owners_rows(share)
    }
  }

  shares.flat_map(share => open(viewer, share) else panic("traffic is filed under its buyer"))
}

pub fn open(viewer: Viewer, share: Share) -> List<Row>? {
  claim (result is not none) == (viewer.buyer is none or viewer.buyer == share.owner)

  share.read(private_rows.read_as(viewer.buyer else share.owner))
}
