// The greatest common divisor, which puts a fraction in its lowest terms. A match depends on that,
// and the library's `Nat.gcd` isn't proved.
import big { Nat }

// This many of a number's first bits are enough to take several of Euclid's steps at once.
const leading_bits = 52

// Any positive whole number. A claim's `every n: Int` would stop at 64 bits.
pub spec data Factor { value: Int } where value > 0

pub spec fn Factor.divides(self, number: Int) -> Bool { number % @value == 0 }

pub spec fn are_coprime(a: Int, b: Int) -> Bool {
  every factor: Factor {
    if factor.divides(a) and factor.divides(b) { factor.value == 1 }
  }
}

// Whatever divides both of a and b divides both of c and d, and the other way round.
pub spec fn share_divisors(a: Int, b: Int, c: Int, d: Int) -> Bool {
  every factor: Factor {
    (factor.divides(a) and factor.divides(b)) == (factor.divides(c) and factor.divides(d))
  }
}

// This is Lehmer's version of Euclid's algorithm.
pub fn greatest_common(a: Nat, b: Nat) -> Nat {
  claim share_divisors(result.value(), 0, a.value(), b.value())

  var (x, y) = (copy a, copy b)
  while not y.is_zero() {
    invariant share_divisors(x.value(), y.value(), a.value(), b.value())

    (x, y) = leap(x, y) else step(x, y)
  }

  x
}

fn step(x: Nat, y: Nat) -> (Nat, Nat) {
  claim share_divisors(result.0.value(), result.1.value(), x.value(), y.value())

  division = x.div_rem(y) else panic("the caller checked for zero")
  (copy y, division.remainder)
}

// Takes the steps that the first bits of x and y decide, or returns none if they decide none.
fn leap(x: Nat, y: Nat) -> (Nat, Nat)? {
  claim if result is some((p, q)) { share_divisors(p.value(), q.value(), x.value(), y.value()) }

  if min(x.bit_length(), y.bit_length()) <= leading_bits { return none }
  shift = max(x.bit_length(), y.bit_length()) - leading_bits
  var (u, v) = (first_bits(x, shift), first_bits(y, shift))

  // So far, the steps lead to the pair (a x + b y, c x + d y).
  var (a, b, c, d) = (1, 0, 0, 1)
  while v + c != 0 and v + d != 0 and (u + a) / (v + c) == (u + b) / (v + d) {
    spec p = a * x.value() + b * y.value()
    spec q = c * x.value() + d * y.value()

    invariant share_divisors(p, q, x.value(), y.value())

    times = (u + a) / (v + c)
    proof step_keeps_divisors(a * x.value() + b * y.value(), c * x.value() + d * y.value(), times)
    (a, b, c, d) = (c, d, a - times * c, b - times * d)
    (u, v) = (v, u - times * v)
  }

  if b == 0 { return none }
  proof signs_keep_divisors(a * x.value() + b * y.value(), c * x.value() + d * y.value())
  (combined(a, x, b, y), combined(c, x, d, y))
}

fn first_bits(number: Nat, shift: Size) -> Int {
  number.shr(shift).to_integer().to_int() else panic("few bits are left")
}

fn combined(a: Int, x: Nat, b: Int, y: Nat) -> Nat {
  claim result.value() == (a * x.value() + b * y.value()).abs()

  (copy x).to_integer().mul_int(a).add((copy y).to_integer().mul_int(b)).magnitude
}

// Taking any multiple of one number from the other keeps their common divisors. So a slip in
// choosing the multiple could only make the search slow.
proof fn step_keeps_divisors(x: Int, y: Int, times: Int) {
  claim share_divisors(y, x - times * y, x, y)
}

proof fn signs_keep_divisors(x: Int, y: Int) { claim share_divisors(x.abs(), y.abs(), x, y) }

pub proof fn quotients_are_coprime(a: Int, b: Int, common: Int) {
  require common >= 0, b > 0, share_divisors(common, 0, a, b)
  claim common > 0 and a / common * common == a and b / common * common == b
  claim are_coprime(a / common, b / common)

  prove Factor { value: b + 1 }.divides(b) == false
  prove Factor { value: common }.divides(common)
  prove every factor: Factor {
    if factor.divides(a / common) and factor.divides(b / common) { factor.value == 1 }
  } by {
    // Their product divides both numbers, and so divides the greatest common divisor.
    prove Factor { value: factor.value * common }.divides(a)
      and Factor { value: factor.value * common }.divides(b)
  }
}

pub proof fn powers_are_coprime(a: Int, b: Int, n: Int) {
  require are_coprime(a, b)
  claim are_coprime(big.power(a, n), big.power(b, n))

  // Raise one side, and then the other.
  power_is_coprime(a, b, n)
  power_is_coprime(b, big.power(a, n), n)
}

proof fn power_is_coprime(a: Int, b: Int, n: Int) {
  require are_coprime(a, b)
  claim are_coprime(big.power(a, n), b)
  decreases n

  if n > 0 {
    power_is_coprime(a, b, n - 1)
    product_is_coprime(a, big.power(a, n - 1), b)
  }
}

proof fn product_is_coprime(a: Int, other: Int, b: Int) {
  require are_coprime(a, b), are_coprime(other, b)
  claim are_coprime(a * other, b)

  (x, y) = bezout(a, b)
  prove x * a + y * b == 1
  prove other == x * (a * other) + y * other * b
  prove every factor: Factor {
    if factor.divides(a * other) and factor.divides(b) { factor.divides(other) }
  } by {
    divides_sum(factor, a * other, b, x, y * other)
  }
}

proof fn divides_sum(factor: Factor, a: Int, b: Int, x: Int, y: Int) {
  require factor.divides(a), factor.divides(b)
  claim factor.divides(x * a + y * b)
}

// Bézout's identity: x a + y b is the greatest common divisor.
spec fn bezout(a: Int, b: Int) -> (Int, Int) {
  decreases b.abs()
  claim if are_coprime(a, b) { result.0 * a + result.1 * b == 1 }

  if b == 0 {
    prove Factor { value: max(a.abs(), 2) }.divides(0)
    return (if a < 0 { -1 } else { 1 }, 0)
  }

  proof step_keeps_divisors(a, b, a / b)
  (x, y) = bezout(b, a % b)
  (y, x - a / b * y)
}
