// Figures in 840ths. A baseline is a mean of one to eight periods, and in 840ths that's exact.

pub const scale = 840

// A count, or an amount of micros, in 840ths. A figure of any other type is in whole ones.
pub type Scaled = distinct i128

// What one counts for, in a mean of `count` figures.
pub fn weight_in_mean_of(count: Int) -> Scaled { Scaled(scale / count) }

pub const one = Scaled(scale)

pub fn Scaled.abs(self) -> Scaled { Scaled(i128(self).abs()) }

pub fn Scaled.rounded(self) -> i128 {
  claim is_rounded(result, i128(self), scale)
  claim result == nearest_whole(i128(self))

  i128(self).div_round(scale, :half_even) else panic("the scale is positive")
}

// Rounds a number of 840ths. A half goes to the even side.
pub spec fn nearest_whole(amount: Int) -> Int {
  opaque
  (below, rest) = (amount.floor_div(840), amount.floor_mod(840))
  if rest < 420 or (rest == 420 and below.floor_mod(2) == 0) { below } else { below + 1 }
}

// Whether no whole number is nearer to the fraction.
pub spec fn is_rounded(whole: Int, numerator: Int, denominator: Int) -> Bool {
  -denominator <= 2 * (whole * denominator - numerator) <= denominator
}
