// Exact fractions, so that a guess is never rounded into agreeing.
import big { Integer, Nat }
import ./divisors { are_coprime }
import ./ratios { Ratio }

pub type Fraction { pub readonly top: Integer, pub readonly bottom: Nat }
  // It's always in its lowest terms.
  claim @bottom.value() > 0 and are_coprime(@top.value(), @bottom.value())

pub spec fn Fraction.ratio(self) -> Ratio { Ratio { top: @top.value(), bottom: @bottom.value() } }

pub fn Fraction.whole(take number: Integer) -> Fraction {
  claim result.ratio() == Ratio { top: number.value() }

  Fraction { top: number, bottom: Nat.from_u64(1) }
}

pub fn Fraction.of_int(number: Int) -> Fraction { Fraction.whole(Integer.from_int(number)) }

pub fn Fraction.is_whole(self) -> Bool {
  claim result == @ratio().is_whole()

  prove divisors.Factor { value: @bottom.value() }.divides(@bottom.value())
  @bottom.to_u64() == 1
}

pub fn Fraction.equals(self, count: Nat) -> Bool {
  claim result == (@bottom.value() == 1 and @top.value() == count.value())
  claim result == @ratio().equals(Ratio { top: count.value() })

  @is_whole() and @top.compare(count.to_integer()) == 0
}

pub fn Fraction.bits(self) -> Int { max(@top.magnitude.bit_length(), @bottom.bit_length()) }

pub fn Fraction.negated(self) -> Fraction {
  claim result.ratio() == @ratio().negated()

  Fraction { top: @top.neg(), bottom: @bottom }
}

pub fn Fraction.plus(self, other: Fraction) -> Fraction {
  claim result.ratio().equals(@ratio().plus(other.ratio()))

  top = scaled(@top, other.bottom).add(scaled(other.top, @bottom))
  reduced(top, @bottom.mul(other.bottom))
}

pub fn Fraction.times(self, other: Fraction) -> Fraction {
  claim result.ratio().equals(@ratio().times(other.ratio()))

  reduced(@top.mul(other.top), @bottom.mul(other.bottom))
}

// Zero has none.
pub fn Fraction.inverse(self) -> Fraction? {
  claim (result is none) == (@top.value() == 0)
  claim if result is some(x) { x.ratio() == @ratio().inverse() }

  if @top.is_zero() { return none }
  Fraction { top: Integer.from_sign_and_magnitude(@top.negative, @bottom), bottom: @top.magnitude }
}

pub fn Fraction.power(self, exponent: Size) -> Fraction {
  claim result.ratio() == @ratio().power(exponent)

  proof divisors.powers_are_coprime(@top.value(), @bottom.value(), exponent)
  Fraction { top: @top.pow(exponent), bottom: @bottom.pow(exponent) }
}

pub fn Fraction.floor(self) -> Fraction {
  claim result.ratio() == Ratio { top: @ratio().floor() }

  division = @top.div_rem_floor(@bottom.to_integer()) else panic("the bottom is never zero")
  Fraction.whole(division.quotient)
}

fn scaled(number: Integer, factor: Nat) -> Integer {
  Integer.from_sign_and_magnitude(number.negative, number.magnitude.mul(factor))
}

fn reduced(take top: Integer, take bottom: Nat) -> Fraction {
  proved require bottom.value() > 0
  claim result.ratio().equals(Ratio { top: top.value(), bottom: bottom.value() })

  if bottom.to_u64() == 1 { return Fraction { top, bottom } }
  common = divisors.greatest_common(top.magnitude, bottom)
  proof divisors.quotients_are_coprime(top.magnitude.value(), bottom.value(), common.value())
  Fraction {
    top: Integer.from_sign_and_magnitude(top.negative, quotient(top.magnitude, common)),
    bottom: quotient(bottom, common),
  }
}

fn quotient(number: Nat, factor: Nat) -> Nat {
  (number.div_rem(factor) else panic("a factor of the bottom is never zero")).quotient
}
