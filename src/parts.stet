// The parts of an explanation, and spending that's shared among them.
import ./pairings { Side }
import ./segments { Segment }
import ./totals { Cell }

// A segment is given by its position, and is taken apart from the earlier ones.
pub type Part = total | segment(Int) | remainder

pub spec fn Part.includes(self, owner: Int?) -> Bool {
  match self {
    :total => true
    :segment(at) => owner == at
    :remainder => owner is none
  }
}

pub spec fn Part.spend_in(self, cells: [Cell], named: [Segment], side: Side) -> Int {
  cells.sum(cell => {
    owner = named.find_where(segment => segment.has(cell.labels))
    if @includes(owner) { side.spend_in(cell.traffic) } else { 0 }
  })
}

// These are micros. The total isn't kept, so it can't disagree with the rest.
pub data Amounts { segments: List<i128>, remainder: i128 }

pub spec fn Amounts.micros(self, part: Part) -> Int {
  match part {
    :total => @segments.sum() + @remainder
    :segment(at) => @segments.get(at) else 0
    :remainder => @remainder
  }
}

pub fn Amounts.zero(segment_count: Size) -> Amounts {
  claim result.segments.size == segment_count and every part: Part { result.micros(part) == 0 }

  Amounts { segments: List.filled(segment_count, i128(0)), remainder: 0 }
}

// `owner` is the position of the first segment that has the traffic, if any does.
pub fn Amounts.add(edit self, owner: Int?, amount: i128) {
  claim every part: Part {
    @micros(part) == (old self).micros(part) + if part.includes(owner) { amount } else { 0 }
  }

  match owner {
    some(at) => @segments[at] += amount
    none => @remainder += amount
  }
}

pub fn Amounts.add_all(edit self, other: Amounts) {
  require other.segments.size == @segments.size
  claim every part: Part {
    @micros(part) == (old self).micros(part) + other.micros(part)
  }

  for at, amount in other.segments { @segments[at] += amount }

  @remainder += other.remainder
}

pub fn Amounts.in_part(self, part: Part) -> i128 {
  claim result == @micros(part)

  match part {
    :total => @segments.sum() + @remainder
    :segment(at) => @segments[at]
    :remainder => @remainder
  }
}
