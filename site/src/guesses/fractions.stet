// Exact fractions, so that a guess is never rounded into agreeing.
import big { Integer, Nat }

// It's always in its lowest terms.
pub type Fraction { pub readonly top: Integer, pub readonly bottom: Nat }

pub fn Fraction.whole(take number: Integer) -> Fraction {
  Fraction { top: number, bottom: Nat.from_u64(1) }
}

pub fn Fraction.of_int(number: Int) -> Fraction { Fraction.whole(Integer.from_int(number)) }

pub fn Fraction.is_whole(self) -> Bool { @bottom.to_u64() == 1 }

pub fn Fraction.equals(self, count: Nat) -> Bool {
  claim result == (@bottom.value() == 1 and @top.value() == count.value())

  @is_whole() and @top.compare(count.to_integer()) == 0
}

pub fn Fraction.bits(self) -> Int { max(@top.magnitude.bit_length(), @bottom.bit_length()) }

pub fn Fraction.negated(self) -> Fraction { Fraction { top: @top.neg(), bottom: @bottom } }

pub fn Fraction.plus(self, other: Fraction) -> Fraction {
  top = scaled(@top, other.bottom).add(scaled(other.top, @bottom))
  reduced(top, @bottom.mul(other.bottom))
}

pub fn Fraction.times(self, other: Fraction) -> Fraction {
  reduced(@top.mul(other.top), @bottom.mul(other.bottom))
}

// Zero has none.
pub fn Fraction.inverse(self) -> Fraction? {
  if @top.is_zero() { return none }
  Fraction { top: Integer.from_sign_and_magnitude(@top.negative, @bottom), bottom: @top.magnitude }
}

pub fn Fraction.power(self, exponent: Size) -> Fraction {
  Fraction { top: @top.pow(exponent), bottom: @bottom.pow(exponent) }
}

pub fn Fraction.floor(self) -> Fraction {
  division = @top.div_rem_floor(@bottom.to_integer()) else panic("the bottom is never zero")
  Fraction.whole(division.quotient)
}

fn scaled(number: Integer, factor: Nat) -> Integer {
  Integer.from_sign_and_magnitude(number.negative, number.magnitude.mul(factor))
}

fn reduced(take top: Integer, take bottom: Nat) -> Fraction {
  if bottom.to_u64() == 1 { return Fraction { top, bottom } }
  common = top.magnitude.gcd(bottom)
  Fraction {
    top: Integer.from_sign_and_magnitude(top.negative, quotient(top.magnitude, common)),
    bottom: quotient(bottom, common),
  }
}

fn quotient(number: Nat, factor: Nat) -> Nat {
  (number.div_rem(factor) else panic("a factor of the bottom is never zero")).quotient
}
