// The parts of an explanation, and spending that's shared among them.

// A segment is given by its position, and is taken apart from the earlier ones.
pub type Part = total | segment(Int) | remainder

// These are micros. The total isn't kept, so it can't disagree with the rest.
pub data Amounts { segments: List<i128>, remainder: i128 }

pub fn Amounts.zero(segment_count: Size) -> Amounts {
  Amounts { segments: List.filled(segment_count, i128(0)), remainder: 0 }
}

// `owner` is the position of the first segment that has the traffic, if any does.
pub fn Amounts.add(edit self, owner: Int?, amount: i128) {
  match owner {
    some(at) => @segments[at] += amount
    none => @remainder += amount
  }
}

pub fn Amounts.add_all(edit self, other: Amounts) {
  require other.segments.size == @segments.size

  for at, amount in other.segments { @segments[at] += amount }
  @remainder += other.remainder
}

pub fn Amounts.in_part(self, part: Part) -> i128 {
  match part {
    :total => @segments.sum() + @remainder
    :segment(at) => @segments[at]
    :remainder => @remainder
  }
}
