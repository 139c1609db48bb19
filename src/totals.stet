// Sums of traffic, and the split of a change in spending into volume, win rate and price.
import ./scaled { is_rounded, Scaled }
import ./traffic { Labels }

// These are wide enough for any number of rows that a disk could hold.
pub data Totals { requests: Scaled = 0, bids: Scaled = 0, wins: Scaled = 0, spend_micros: i128 = 0 }

pub fn Totals.add(edit self, other: Totals) {
  @requests += other.requests
  @bids += other.bids
  @wins += other.wins
  @spend_micros += other.spend_micros
}

// Some traffic in the chosen period, beside its mean over the earlier ones.
pub data Compared { baseline: Totals = Totals {}, current: Totals = Totals {} }

pub fn Compared.add(edit self, other: Compared) {
  @baseline.add(other.baseline)
  @current.add(other.current)
}

pub fn Compared.change(self) -> i128 { @current.spend_micros - @baseline.spend_micros }

// Whether spending per win is the same on both sides. A side with no wins has no price to differ.
pub spec fn Compared.has_same_price(self) -> Bool {
  @baseline.wins >= 0
    and @current.spend_micros * i128(@baseline.wins) == @baseline.spend_micros * i128(@current.wins)
}

// The traffic that has one combination of all four labels.
pub data Cell { labels: Labels, traffic: Compared }

pub spec fn Compared.is_sum_of(self, cells: [Cell]) -> Bool {
  @baseline.requests == cells.sum(cell => cell.traffic.baseline.requests)
    and @baseline.bids == cells.sum(cell => cell.traffic.baseline.bids)
    and @baseline.wins == cells.sum(cell => cell.traffic.baseline.wins)
    and @baseline.spend_micros == cells.sum(cell => cell.traffic.baseline.spend_micros)
    and @current.requests == cells.sum(cell => cell.traffic.current.requests)
    and @current.bids == cells.sum(cell => cell.traffic.current.bids)
    and @current.wins == cells.sum(cell => cell.traffic.current.wins)
    and @current.spend_micros == cells.sum(cell => cell.traffic.current.spend_micros)
}

// These are micros.
pub data Split { volume: i128 = 0, win_rate: i128 = 0, price: i128 = 0 }

// Some cells together. Each is split by itself, since in a split of their summed traffic, a shift
// toward cheaper cells would read as a change in price.
pub type Sum { pub readonly traffic: Compared, pub readonly split: Split }
  claim @split.volume + @split.win_rate + @split.price
    == @traffic.current.spend_micros - @traffic.baseline.spend_micros

pub fn Sum.new() -> Sum { Sum { traffic: Compared {}, split: Split {} } }

pub fn Sum.add(edit self, cell: Cell) {
  claim every cells: [Cell] {
    if (old self).is_sum_of(cells) { @is_sum_of(cells + [cell]) }
  }

  split = cell.traffic.split()
  @traffic.add(cell.traffic)
  @split.volume += split.volume
  @split.win_rate += split.win_rate
  @split.price += split.price
}

pub spec fn Sum.is_sum_of(self, cells: [Cell]) -> Bool {
  opaque
  @traffic.is_sum_of(cells)
    and @split.volume == cells.sum(cell => cell.traffic.split().volume)
    and @split.win_rate == cells.sum(cell => cell.traffic.split().win_rate)
    and @split.price == cells.sum(cell => cell.traffic.split().price)
}

// Spending is requests, times wins per request, times spending per win. This moves those three from
// the baseline to the present in that order, and gives each the difference that its move makes.
pub fn Compared.split(self) -> Split {
  claim result.volume + result.win_rate + result.price
    == @current.spend_micros - @baseline.spend_micros

  // Volume is never blamed when there are as many requests as before.
  claim if @baseline.requests == @current.requests > 0 { result.volume == 0 }

  // Nor is price, when it's the same as before.
  claim if @has_same_price() { result.price == 0 }

  // To the nearest micro, volume is the change in requests at the old spending per request, and
  // price is what the new wins cost beyond the old price.
  claim if @baseline.requests > 0 and @baseline.wins > 0 {
    (requests, wins, spend) =
      (i128(@baseline.requests), i128(@baseline.wins), @baseline.spend_micros)
    is_rounded(result.volume, (i128(@current.requests) - requests) * spend, requests)
      and is_rounded(result.price, @current.spend_micros * wins - i128(@current.wins) * spend, wins)
  }

  (before, now) = (@baseline, @current)

  // New traffic has no earlier rate or price to be measured against.
  if before.requests == 0 { return Split { volume: @change() } }
  if before.wins == 0 { return Split { win_rate: @change() } }

  at_new_volume = rescaled(before.spend_micros, now.requests, before.requests)
  at_new_wins = rescaled(before.spend_micros, now.wins, before.wins)
  proof zero_rounds_to_zero(now.spend_micros - at_new_wins, i128(before.wins))
  Split {
    volume: at_new_volume - before.spend_micros,
    win_rate: at_new_wins - at_new_volume,
    price: now.spend_micros - at_new_wins,
  }
}

fn rescaled(spend: i128, new_count: Scaled, old_count: Scaled) -> i128 {
  spend.mul_div(i128(new_count), i128(old_count), :half_even)
    else panic("a row's limits keep this in range")
}

proof fn zero_rounds_to_zero(whole: Int, denominator: Int) {
  claim if denominator > 0 and is_rounded(whole, 0, denominator) { whole == 0 }
}
