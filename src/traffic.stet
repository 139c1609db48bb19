// What auction servers count, and the labels that they count it under.
import json { Json }

// This admits U+007F to U+009F, since stored reports may have them, and have to open and be asked
// about. reports.stet refuses them in a report that's sent.
pub type Label = Text
  where 1 <= it.size <= 64 and it.bytes.all(c => c >= ' '),
    "must be 1 to 64 bytes, with no control characters"

pub type Count = Int where 0 <= it <= 1_000_000_000
pub type Micros = Int where 0 <= it <= 10_000_000_000_000  // millionths of the currency's unit

pub data Labels { region: Text, device: Text, format: Text, buyer: Text }
pub Labels is Ordered

// The same, with no copy of their text.
pub data BorrowedLabels { region: Str, device: Str, format: Str, buyer: Str }

pub fn Labels.borrowed(self) -> BorrowedLabels {
  BorrowedLabels { region: @region, device: @device, format: @format, buyer: @buyer }
}

// One server's totals for one minute and one combination of labels. A request can draw several
// bids.
pub data Row {
  region: Label,
  device: Label,
  format: Label,
  buyer: Label,
  requests: Count,
  bids: Count,
  wins: Count,
  spend_micros: Micros,
}
  where bids == 0 or requests > 0, "can't have bids without requests",
    wins <= bids, "can't have more wins than bids",
    spend_micros == 0 or wins > 0, "can't have spending without wins"

pub Row is Json

pub fn Row.labels(self) -> Labels {
  Labels { region: @region, device: @device, format: @format, buyer: @buyer }
}

pub fn Row.borrowed_labels(self) -> BorrowedLabels {
  BorrowedLabels { region: @region, device: @device, format: @format, buyer: @buyer }
}

pub spec fn spend_on(rows: [Row], labels: Labels) -> Int {
  claim result >= 0

  rows.sum(row => if row.labels() == labels { row.spend_micros } else { 0 })
}
