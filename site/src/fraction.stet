// Exact fractions, for shades and for a dish's share of a pool.

// The parts are small, since no tray holds as much as a thousand measures.
pub data Fraction { top: Int, bottom: Int } where 0 <= top <= 1000 and 1 <= bottom <= 1000

pub fn Fraction.exceeds(self, other: Fraction) -> Bool { @top * other.bottom > other.top * @bottom }

pub fn Fraction.in_lowest_terms(self) -> Fraction {
  claim result.top * @bottom == @top * result.bottom

  for divisor in reverse 2..=@bottom {
    if @top % divisor == 0 and @bottom % divisor == 0 {
      return Fraction { top: @top / divisor, bottom: @bottom / divisor }
    }
  }

  self
}

// Gives "6/10", or just "2" for 2/1.
pub fn Fraction.written(self) -> Text {
  if @bottom == 1 { "{@top}" } else { "{@top}/{@bottom}" }
}

// This rounds, so it's only for choosing colors and sizes to paint with.
pub fn Fraction.to_float(self) -> F64 { F64(@top) / F64(@bottom) }

expect Fraction { top: 6, bottom: 10 }.in_lowest_terms().written() == "3/5"
expect Fraction { top: 12, bottom: 36 }.in_lowest_terms().written() == "1/3"
expect Fraction { top: 8, bottom: 4 }.in_lowest_terms().written() == "2"
expect Fraction { top: 0, bottom: 3 }.in_lowest_terms().written() == "0"
expect Fraction { top: 48, bottom: 95 }.exceeds(Fraction { top: 1, bottom: 2 })
expect not Fraction { top: 5, bottom: 10 }.exceeds(Fraction { top: 1, bottom: 2 })
