// An exact chance, and the ways to print one.
import big { Integer }

// The fraction part / whole, which needn't be in its lowest terms.
pub type Chance { pub readonly part: Integer, pub readonly whole: Integer }
  claim 0 <= @part.value() <= @whole.value() and @whole.value() > 0

pub fn Chance.new(take part: Integer, take whole: Integer) -> Chance {
  proved require 0 <= part.value() <= whole.value() and whole.value() > 0
  claim result.part == old part and result.whole == old whole

  Chance { part, whole }
}

// A half goes to the even side, so that two chances that total one are printed as totaling 100.0.
fn Chance.thousandths(self) -> Int {
  claim 0 <= result <= 1000
  claim big.is_rounded_quotient(result, 1000 * @part.value(), @whole.value(), :half_even)

  rounded = @part.mul_int(1000).div_rounded(@whole, :half_even) else panic("a whole isn't 0")
  rounded.to_int() else panic("a chance is at most one")
}

// Returns a percentage to one decimal place. Only a certainty is 0.0 or 100.0.
pub fn Chance.percent(self) -> Text {
  spec tenths = @thousandths()
  spec is_certain = @part.value() == 0 or @part.value() == @whole.value()
  claim if is_certain or 0 < tenths < 1000 {
    result == signed_decimal(tenths / 10) + "." + signed_decimal(tenths % 10)
  } else {
    result == if tenths == 0 { "<0.1" } else { ">99.9" }
  }

  thousandths = @thousandths()
  if thousandths == 0 and not @part.is_zero() { return "<0.1" }
  proof @part.equals_by_value(@whole)
  if thousandths == 1000 and @part != @whole { return ">99.9" }
  "{thousandths / 10}.{thousandths % 10}"
}

// Returns the fraction in its lowest terms, such as 3/4.
pub fn Chance.fraction(self) -> Text {
  common = @part.magnitude.gcd(@whole.magnitude)
  part = @part.magnitude.div_rem(common) else panic("a whole isn't 0")
  whole = @whole.magnitude.div_rem(common) else panic("a whole isn't 0")
  "{part.quotient}/{whole.quotient}"
}

// Whether the two chances are at most this many percentage points apart.
pub fn Chance.is_within(self, points: Size, other: Chance) -> Bool {
  spec gap = @part.value() * other.whole.value() - other.part.value() * @whole.value()
  claim result == (100 * gap.abs() <= points * @whole.value() * other.whole.value())

  apart = @part.mul(other.whole).sub(other.part.mul(@whole)).abs()
  apart.mul_int(100).compare(@whole.mul(other.whole).mul_int(points)) <= 0
}
