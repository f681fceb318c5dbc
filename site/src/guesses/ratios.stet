// Fractions as they're taught at school, for claims. Nothing is ever canceled, so a Ratio doesn't
// depend on any of the code that puts a Fraction in its lowest terms.
import big

pub spec data Ratio { top: Int, bottom: Int = 1 } where bottom > 0

pub spec fn Ratio.equals(self, other: Ratio) -> Bool { @top * other.bottom == other.top * @bottom }

pub spec fn Ratio.is_whole(self) -> Bool { @top % @bottom == 0 }

pub spec fn Ratio.negated(self) -> Ratio { Ratio { top: -@top, bottom: @bottom } }

pub spec fn Ratio.plus(self, other: Ratio) -> Ratio {
  Ratio { top: @top * other.bottom + other.top * @bottom, bottom: @bottom * other.bottom }
}

pub spec fn Ratio.times(self, other: Ratio) -> Ratio {
  Ratio { top: @top * other.top, bottom: @bottom * other.bottom }
}

pub spec fn Ratio.inverse(self) -> Ratio {
  require @top != 0

  if @top < 0 {
    Ratio { top: -@bottom, bottom: -@top }
  } else {
    Ratio { top: @bottom, bottom: @top }
  }
}

pub spec fn Ratio.power(self, exponent: Int) -> Ratio {
  Ratio { top: big.power(@top, exponent), bottom: big.power(@bottom, exponent) }
}

pub spec fn Ratio.floor(self) -> Int {
  claim result * @bottom <= @top < (result + 1) * @bottom

  if @top % @bottom < 0 { @top / @bottom - 1 } else { @top / @bottom }
}

pub spec fn Ratio.ceiling(self) -> Int {
  claim (result - 1) * @bottom < @top <= result * @bottom

  if @is_whole() { @floor() } else { @floor() + 1 }
}

// It makes no difference to any operation which way a fraction is written.
pub proof fn equals_behave_alike(x: Ratio, like_x: Ratio) {
  require x.equals(like_x)
  claim x.is_whole() == like_x.is_whole()
  claim x.floor() == like_x.floor() and x.ceiling() == like_x.ceiling()
  claim (x.top == 0) == (like_x.top == 0)
  claim if x.top != 0 and like_x.top != 0 { x.inverse().equals(like_x.inverse()) }

  // Neither floor is less than the other.
  floor_is_no_less(x, like_x)
  floor_is_no_less(like_x, x)
}

pub proof fn equals_combine_alike(x: Ratio, like_x: Ratio, y: Ratio, like_y: Ratio) {
  require x.equals(like_x), y.equals(like_y)
  claim x.plus(y).equals(like_x.plus(like_y))
  claim x.times(y).equals(like_x.times(like_y))
}

pub proof fn equals_have_equal_powers(x: Ratio, like_x: Ratio, exponent: Int) {
  require x.equals(like_x)
  claim x.power(exponent).equals(like_x.power(exponent))
  decreases exponent

  if exponent > 0 { equals_have_equal_powers(x, like_x, exponent - 1) }
}

pub proof fn equals_is_transitive(x: Ratio, y: Ratio, z: Ratio) {
  require x.equals(y), y.equals(z)

  about x.equals(y), y.equals(z)
  claim x.equals(z)
}

proof fn floor_is_no_less(x: Ratio, like_x: Ratio) {
  require x.equals(like_x)
  claim x.floor() <= like_x.floor()

  prove x.floor() * x.bottom * like_x.bottom <= like_x.top * x.bottom
}
