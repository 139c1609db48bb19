// What each key may do. Handlers don't test the caller themselves.
import error
import server/http { SignedIn }
import server/private_rows
import server/saved_state { Tx }
import ./minutes { Minute }
import ./state { has_only_owners_rows, operator_role, rows_in, Share, State }
import ./traffic { Labels, Row, spend_on }

// Returns the name of the server that a change is made for, and refuses anyone else.
pub fn reporting_server(state: State, tx: Tx) -> Text {
  state.server_of_key(tx.user_id) else fail error.forbidden("Only an auction server can report.")
}

// The right to read one buyer's traffic, or everyone's if `buyer` is none.
pub check Viewer { buyer: Text? }

pub spec fn Viewer.may_see(self, buyer: Str) -> Bool { @buyer is none or @buyer == buyer }

// `wanted` is the buyer that the caller asked about, if any.
pub fn viewer_for(state: State, caller: SignedIn<Text>, wanted: Text?) -> Viewer {
  claim if succeeds and caller.role != operator_role {
    state.keys.get(caller.id) is some(key)
      and (key.role is :engineer or (key.role is :buyer and result.buyer == key.name))
  }

  // Nobody gets a wider view than they asked for, and a buyer is never refused their own.
  claim if succeeds and wanted is not none { result.buyer == wanted }
  claim if state.keys.get(caller.id) is some(key)
      and key.role is :buyer
      and (wanted is none or wanted == key.name) {
    succeeds
  }

  if caller.role == operator_role { return Viewer { buyer: wanted } }

  key = state.keys.get(caller.id) else fail error.new(401, code: "key_revoked")
  match key.role {
    :engineer => Viewer { buyer: wanted }
    :buyer if wanted is none or wanted == key.name => Viewer { buyer: key.name }
    :buyer => fail error.forbidden("A buyer can investigate only their own traffic.")
    :server => fail error.forbidden("A server's key can only report.")
  }
}

// Returns the shares of one report that the viewer may see. `read_rows` lends each one's rows,
// since copying them into one list would add a quarter to an investigation's time.
pub fn visible_shares(state: State, viewer: Viewer, minute: Minute, server: Str) -> List<Share> {
  claim if viewer.buyer is some(buyer) {
    all_rows(result) == state.rows_filed_under(minute, server, buyer)
  }

  // A buyer gets only rows that have their label.
  claim if state.is_filed_by_label() and viewer.buyer is some(buyer) {
    every row in all_rows(result) { row.buyer == buyer }
  }

  // They get all such rows, wherever those are in the report, and other viewers get every row.
  claim if state.is_filed_by_label() {
    every owner: Text {
      every row in state.rows_filed_under(minute, server, owner) {
        if viewer.buyer is none or viewer.buyer == row.buyer { all_rows(result).has(row) }
      }
    }
  }

  // No row comes from another report.
  claim if state.is_filed_by_label() {
    every row in all_rows(result) { state.rows_filed_under(minute, server, row.buyer).has(row) }
  }

  // No spending comes twice.
  claim every labels: Labels {
    if state.is_filed_by_label() and viewer.may_see(labels.buyer) {
      spend_on(all_rows(result), labels) == state.reported_spend(minute, server, labels)
    }
  }

  shares = load_shares(state, viewer, minute, server)
  prove every labels: Labels {
    if state.is_filed_by_label() and viewer.may_see(labels.buyer) {
      spend_on(all_rows(shares), labels) == state.reported_spend(minute, server, labels)
    }
  } by {
    spend_is_in_one_share(shares, labels)
  }

  shares
}

pub spec fn all_rows(shares: [Share]) -> [Row] { shares.flat_map(share => rows_in(share)) }

fn load_shares(state: State, viewer: Viewer, minute: Minute, server: Str) -> List<Share> {
  claim if viewer.buyer is some(buyer) {
    result.size <= 1 and result.first() == state.traffic.row((minute, server, buyer))
  }

  claim if state.is_filed_by_label() { are_stored_once(result, state, minute, server) }
  claim every buyer: Text {
    if viewer.may_see(buyer) and state.traffic.row((minute, server, buyer)) is some(share) {
      result.has(share)
    }
  }

  if viewer.buyer is some(buyer) {
    return [state.traffic.get((minute, server, buyer)) else return []]
  }

  // A proof wouldn't know that `values()` gives each share only once.
  var shares = List<Share>()
  for entry in state.traffic.all().under((minute, server)) {
    invariant if state.is_filed_by_label() {
      are_stored_once(shares, state, minute, server)
        and every share in shares { _rest.rows_left().get((minute, server, share.owner)) is none }
    }

    invariant every buyer: Text {
      if state.traffic.row((minute, server, buyer)) is some(share) {
        shares.has(share) or _rest.rows_left().get((minute, server, buyer)) is not none
      }
    }

    shares.push(entry.value())
  }

  shares
}

spec fn are_stored_once(shares: [Share], state: State, minute: Minute, server: Str) -> Bool {
  shares.all_distinct(share => share.owner) and every share in shares {
    state.traffic.row((minute, server, share.owner)) == share and has_only_owners_rows(share)
  }
}

proof fn spend_is_in_one_share(shares: [Share], labels: Labels) {
  require shares.all_distinct(share => share.owner)
  require every share in shares { has_only_owners_rows(share) }

  spec spend = spend_on(all_rows(shares), labels)
  claim every share in shares {
    if share.owner == labels.buyer { spend == spend_on(rows_in(share), labels) }
  }

  claim if every share in shares { share.owner != labels.buyer } { spend == 0 }

  if shares.last() is some(last) { spend_is_in_one_share(shares[..shares.size - 1], labels) }
}

pub fn read_rows(viewer: Viewer, share: Share) -> [Row] {
  claim result == rows_in(share)

  open(viewer, share) else panic("traffic is filed under its buyer")
}

pub fn open(viewer: Viewer, share: Share) -> [Row]? {
  claim (result is not none) == (viewer.buyer is none or viewer.buyer == share.owner)

  share.read(private_rows.read_as(viewer.buyer else share.owner))
}
