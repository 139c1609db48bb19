// The stored data, and the rules that every change to it follows.
import error
import json { Json }
import server/private_rows { Private }
import server/saved_state { Tx }
import server/store
import ./minutes { Minute }
import ./traffic { Label, Labels, Row, spend_on }

const name_characters = ascii_set_where(c => c.is_letter() or c.is_digit() or c is '.' | '_' | '-')

pub type ServerName = Text
  where 1 <= it.size <= 64 and it.bytes.all(c => name_characters.has(c)),
    "must be 1 to 64 letters, digits, dots, hyphens or underscores"

// An auction server. It owes a report for each minute from `from` on, and before `until`.
pub data Server { from: Minute, until: Minute? }

pub fn Server.owes(self, minute: Minute) -> Bool {
  @from <= minute and not (@until is some(end) and end <= minute)
}

pub fn Server.owes_any(self, start: Minute, minutes: Int) -> Bool {
  first = max(@from, start)
  first.number - start.number < minutes and @owes(first)
}

pub type Role = server | engineer | buyer
pub Role is Json

// `name` is the server's, the engineer's, or the label on the buyer's traffic.
pub data ApiKey { role: Role, name: Label, hash: Text }
pub data KeyIndexes { hash: store.Index<Text> }

pub KeyIndexes is store.Indexes<Text, ApiKey> {
  fn add_keys(edit self, _id: Text, key: ApiKey) { @hash.add_unique(key.hash) }
}

// Says that a server has reported a minute, even if it had no traffic.
pub data Receipt {}
pub data ReceiptIndexes { server: store.Index<(Text, Minute)> }

pub ReceiptIndexes is store.Indexes<(Minute, Text), Receipt> {
  fn add_keys(edit self, key: (Minute, Text), _receipt: Receipt) { @server.add((key.1, key.0)) }
}

// One buyer's rows of one report.
pub type Share = Private<List<Row>>

pub spec fn rows_in(share: Share) -> List<Row> {
  share.read(private_rows.read_as(share.owner)) else []
}

pub spec fn has_only_owners_rows(share: Share) -> Bool {
  every row in rows_in(share) { row.buyer == share.owner }
}

pub type State {
  pub servers: store.Table<Text, Server> = store.Table(),                           // by name
  pub keys: store.Table<Text, ApiKey, store.InMemory, KeyIndexes> = store.Table(),  // by id

  // By minute and server.
  pub receipts: store.Table<(Minute, Text), Receipt, store.OnDisk, ReceiptIndexes> = store.Table(),

  // By minute, server and buyer. Only access.stet can look inside these.
  pub traffic: store.Table<(Minute, Text, Text), Private<List<Row>>, store.OnDisk> = store.Table(),
}

pub State is store.Tables

pub const database = saved_state.Database<State>.new()

pub spec fn State.rows_filed_under(self, minute: Minute, server: Str, buyer: Str) -> List<Row> {
  if @traffic.row((minute, server, buyer)) is some(share) { rows_in(share) } else { [] }
}

pub spec fn State.reported_spend(self, minute: Minute, server: Str, labels: Labels) -> Int {
  spend_on(@rows_filed_under(minute, server, labels.buyer), labels)
}

// Each stored row is filed under the buyer whose label it has. `rules` proves that this stays true.
pub spec fn State.is_filed_by_label(self) -> Bool {
  every key: (Minute, Text, Text) {
    if @traffic.row(key) is some(share) { share.owner == key.2 and has_only_owners_rows(share) }
  }
}

pub proof fn new_state_is_filed_by_label() { claim State {}.is_filed_by_label() }

// Returns the server's name, if this is the id of a server's key.
pub fn State.server_of_key(self, id: Str) -> Text? {
  key = try @keys.get(id)
  if key.role is :server { key.name } else { none }
}

// The ranks that signing in gives. A key holder's id is that of the key, which has their Role.
pub const key_holder_role = 0
pub const operator_role = 1

pub State is saved_state.Stored {
  fn check_caller(self, user: saved_state.AppUser, _now: Moment) {
    if user.key_hash is not none and not @keys.has(user.id) {
      fail error.new(401, code: "key_revoked")
    }
  }

  fn rules(before: State, after: State, edit tx: Tx) {
    // A new table won't compile until it's listed here.
    State { servers, keys, receipts, traffic } = after

    // The rules about who is asking are only guarded, since a proof doesn't know which role the
    // router admits as Staff.
    is_operator = tx.role == operator_role
    fleet_is_managed = servers.all_changes(before.servers, (_, _, _) => is_operator)
    tx.guard_rule("only an operator changes the servers", fleet_is_managed)

    keys_are_managed = keys.all_changes(before.keys, (_, _, _) => is_operator)
    tx.guard_rule("only an operator changes the keys", keys_are_managed)

    sender = before.server_of_key(tx.user_id)
    receipts_are_own = receipts.all_changes(before.receipts, ((_, server), _, saved) => {
      sender == server or (is_operator and saved is none)
    })

    traffic_is_own = traffic.all_changes(before.traffic, ((_, server, _), _, saved) => {
      sender == server or (is_operator and saved is none)
    })

    tx.guard_rule("only a server itself reports its traffic", receipts_are_own and traffic_is_own)

    reports_were_owed = receipts.all_changes(before.receipts, ((minute, name), _, saved) => {
      saved is none or (servers.get(name) is some(server) and server.owes(minute))
    })

    kept_reports_were_owed = tx.keeps_rule("a report is for a minute in service", reports_were_owed)
    proved require kept_reports_were_owed

    traffic_is_filed = traffic.all_changes(before.traffic, ((minute, server, buyer), _, saved) => {
      share = saved else return true
      share.owner == buyer and receipts.has((minute, server))
    })

    kept_traffic_is_filed =
      tx.keeps_rule("traffic is filed under its buyer, and has a receipt", traffic_is_filed)
    proved require kept_traffic_is_filed
    if not tx.skips_proof {
      proved require if before.is_filed_by_label() { after.is_filed_by_label() }
    }

    reports_are_kept =
      receipts.all_changes(before.receipts, (_, _, saved) => saved is not none or is_operator)
    tx.guard_rule("only an operator removes a report", reports_are_kept)

    // A receipt that outlived any of its rows would read as a fall in demand, and not as missing
    // data. Only the server can say that, in a correction.
    no_receipt_is_left = traffic.all_changes(before.traffic, ((minute, server, _), _, saved) => {
      sender == server or (saved is none and not receipts.has((minute, server)))
    })

    no_traffic_is_left = receipts.all_changes(before.receipts, (report, _, saved) => {
      saved is not none or traffic.count_under(report) == 0
    })

    kept_removed_whole =
      tx.keeps_rule("a report is removed whole", no_receipt_is_left and no_traffic_is_left)
    proved require kept_removed_whole

    service_covers_reports =
      servers.all_changes(before.servers, (name, _, _) => not after.has_unowed_reports(name))
    tx.guard_rule("a server's time in service covers its reports", service_covers_reports)
  }
}

// Whether a server has reports outside its time in service, which no investigation would read.
fn State.has_unowed_reports(self, name: Str) -> Bool {
  reports = @receipts.all_by(it => it.server).under(name)
  server = @servers.get(name) else return reports.first() is not none
  reports.before((name, server.from)).first() is not none
    or (server.until is some(end) and reports.from((name, end)).first() is not none)
}
