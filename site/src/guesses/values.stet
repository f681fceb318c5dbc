// Works out a guess at each size, in exact arithmetic.
import big { Integer, Nat }
import ./formulas { Formula, Function, Guess, Operator }
import ./fractions { Fraction }
import ./meaning { Letter, Trouble }
import ./ratios { Ratio }

part proofs/values

pub type Value = number(Fraction) | missing(Trouble)

const max_bits = 8000

// The work that all of a guess's sizes may take together, in operations on small numbers.
const max_work = 1_000_000

type Calculator { work_left: Int }

// The value is what the formula means at this size, or has the true reason that it means nothing
// there, unless working it out passed one of the limits.
pub spec fn is_value_at(guess: Guess, counts: [Nat], size: Size, value: Value) -> Bool {
  require size <= counts.size

  match value {
    :number(x) =>
      meaning.meaning_at(guess.formula, counts, size) returns exact and x.ratio().equals(exact)
    :missing(trouble) => trouble.is_limit
      or (meaning.meaning_at(guess.formula, counts, size) fails reason and reason == trouble)
  }
}

// There's a value for each size from the guess's first one on.
pub fn values(guess: Guess, counts: [Nat]) -> List<Value> {
  claim result.size == max(counts.size - guess.first_size, 0)
  claim every i, value in result { is_value_at(guess, counts, guess.first_size + i, value) }

  // No work is done on a size that the guess isn't about, so none of those can use up the
  // allowance.
  claim before Calculator.value(_, _, earlier, _) { earlier.size >= guess.first_size }

  var found = List<Value>(), calculator = Calculator { work_left: max_work }
  for size in guess.first_size..counts.size {
    letters = [Letter { name: "n", value: size }]
    found.push(:number(calculator.value(guess.formula, counts[..size], letters)) catch trouble {
      :missing(trouble)
    })
  }

  found
}

fn Calculator.value(edit self, formula: Formula, earlier: [Nat], letters: [Letter]) -> Fraction
    fails Trouble {
  spec exact = meaning.meaning(formula, earlier, letters)
  claim if succeeds { exact succeeds and result.ratio().equals(exact) }
  claim if fails trouble {
    trouble.is_limit or (exact fails reason and reason == trouble)
  }

  // Working out one size never involves working out another.
  claim before Calculator.value(_, _, seen, _) { seen.size == earlier.size }

  @checked(match formula {
    :number(number) => Fraction.whole(number.to_integer())
    :variable(name) => {
      letter = letters.last_where(it => it.name == name) else panic("the reader checked it")
      Fraction.of_int(letter.value)
    }
    :apply(function, argument) => {
      x = @value(argument, earlier, letters)
      proof equals_apply_alike(
        function,
        x.ratio(),
        meaning.meaning(argument, earlier, letters),
        earlier,
      )
      @apply(function, x, earlier)
    }
    :combine(operator, left, right) => {
      (x, y) = (@value(left, earlier, letters), @value(right, earlier, letters))
      spec exact_x = meaning.meaning(left, earlier, letters)
      spec exact_y = meaning.meaning(right, earlier, letters)
      proof equals_operate_alike(operator, x.ratio(), exact_x, y.ratio(), exact_y)
      @combine(operator, x, y)
    }
    :sum(name, from, to, term) => {
      first = @bound(from, earlier, letters)
      last = @bound(to, earlier, letters)
      @sum(term, earlier, letters, name, first, last)
    }
  })
}

fn Calculator.bound(edit self, formula: Formula, earlier: [Nat], letters: [Letter]) -> Int
    fails Trouble {
  spec exact = meaning.bound(formula, earlier, letters)
  claim if succeeds { result == exact }
  claim if fails trouble {
    trouble.is_limit or (exact fails reason and reason == trouble)
  }

  claim before Calculator.value(_, _, seen, _) { seen.size == earlier.size }

  x = @value(formula, earlier, letters)
  proof ratios.equals_behave_alike(x.ratio(), meaning.meaning(formula, earlier, letters))
  small(x)
}

fn Calculator.apply(edit self, function: Function, x: Fraction, earlier: [Nat]) -> Fraction {
  spec exact = meaning.applied(function, x.ratio(), earlier)
  claim if succeeds { exact succeeds and result.ratio().equals(exact) }
  claim if fails trouble {
    trouble.is_limit or (exact fails reason and reason == trouble)
  }

  match function {
    :negate => x.negated()
    :floor => x.floor()
    :ceiling => x.negated().floor().negated()
    :factorial => @factorial(small(x))
    :fibonacci => @fibonacci(small(x))
    :earlier_count => {
      size = small(x)
      if size < 0 { fail Trouble.looks_too_far_back }
      Fraction.whole((earlier.get(size) else fail Trouble.looks_ahead).to_integer())
    }
  }
}

fn Calculator.combine(edit self, operator: Operator, x: Fraction, y: Fraction) -> Fraction {
  spec exact = meaning.combined(operator, x.ratio(), y.ratio())
  claim if succeeds { exact succeeds and result.ratio().equals(exact) }
  claim if fails trouble {
    trouble.is_limit or (exact fails reason and reason == trouble)
  }

  match operator {
    :add => x.plus(y)
    :subtract => x.plus(y.negated())
    :multiply => x.times(y)
    :divide => x.times(inverse(y))
    :modulo => {
      quotient = @checked(x.times(inverse(y)))
      proof ratios.equals_behave_alike(quotient.ratio(), x.ratio().times(y.ratio().inverse()))
      taken = quotient.floor().times(y).negated()
      spec exactly_taken = Ratio { top: quotient.ratio().floor() }.times(y.ratio()).negated()
      proof ratios.equals_combine_alike(x.ratio(), x.ratio(), taken.ratio(), exactly_taken)
      x.plus(taken)
    }
    :power => power(x, small(y))
    :binomial => @binomial(small(x), small(y))
  }
}

fn Calculator.sum(
  edit self,
  term: Formula,
  earlier: [Nat],
  letters: [Letter],
  name: Text,
  first: Int,
  last: Int,
) -> Fraction fails Trouble {
  spec exact = meaning.summed(term, earlier, letters, name, first, last)
  claim if succeeds { exact succeeds and result.ratio().equals(exact) }
  claim if fails trouble {
    trouble.is_limit or (exact fails reason and reason == trouble)
  }

  claim before Calculator.value(_, _, seen, _) { seen.size == earlier.size }

  var total = Fraction.of_int(0)
  for k in first..last + 1 {
    invariant meaning.summed(term, earlier, letters, name, first, k - 1) returns so_far
      and total.ratio().equals(so_far)

    inner = letters + [Letter { name, value: k }]
    next = @value(term, earlier, inner)
    spec before = meaning.summed(term, earlier, letters, name, first, k - 1)
    proof ratios.equals_combine_alike(
      total.ratio(),
      before,
      next.ratio(),
      meaning.meaning(term, earlier, inner),
    )
    total = @checked(total.plus(next))
  }

  total
}

fn Calculator.factorial(edit self, n: Int) -> Fraction {
  claim if succeeds {
    n >= 0 and result.ratio() == Ratio { top: meaning.factorial(n) }
  }

  claim if fails trouble {
    trouble.is_limit or (n < 0 and trouble == :negative_factorial)
  }

  if n < 0 { fail Trouble.negative_factorial }
  var product = Fraction.of_int(1)
  for k in 1..n {
    product = @checked(Fraction.whole(product.top.mul_int(k + 1)))
  }

  product
}

// F(0) is 0 and F(1) is 1, and the same rule carries on below 0.
fn Calculator.fibonacci(edit self, n: Int) -> Fraction {
  claim if succeeds { result.ratio() == Ratio { top: meaning.fibonacci(n) } }
  claim if fails trouble { trouble.is_limit }

  var (this, next) = (Fraction.of_int(0), Fraction.of_int(1))
  for i in 0..n.abs() {
    invariant this.ratio() == Ratio { top: meaning.fibonacci(i) }
    invariant next.ratio() == Ratio { top: meaning.fibonacci(i + 1) }

    (this, next) = (next, @checked(this.plus(next)))
  }

  proof fibonacci_reflects(n.abs())
  if n < 0 and n % 2 == 0 { this.negated() } else { this }
}

// This is n (n - 1) … (n - k + 1) / k!, and 0 if k is negative.
fn Calculator.binomial(edit self, n: Int, k: Int) -> Fraction {
  claim if succeeds { result.ratio() == Ratio { top: meaning.binomial(n, k) } }
  claim if fails trouble { trouble.is_limit }

  proof binomial_is_symmetric(n, k)
  if k < 0 or 0 <= n < k { return Fraction.of_int(0) }
  var product = Fraction.of_int(1)
  for i in 0..if n >= 0 { min(k, n - k) } else { k } {
    invariant product.ratio() == Ratio { top: meaning.binomial(n, i) }

    proof binomial_steps(n, i)
    division = product.top.mul_int(n - i).div_rem_floor(Integer.from_int(i + 1))
    product = @checked(Fraction.whole((division else panic("it isn't zero")).quotient))
  }

  product
}

// Charges for a result. Putting a fraction in its lowest terms is what costs the most.
fn Calculator.checked(edit self, take x: Fraction) -> Fraction {
  claim if succeeds { result == x }
  claim if fails trouble { trouble.is_limit }

  if x.bits() > max_bits { fail Trouble.too_large }
  length = x.bits() / 256
  @work_left -= 1 + length * length / 4 + x.bottom.bit_length() / 2 * (1 + length / 8)
  if @work_left < 0 { fail Trouble.too_slow }
  x
}

fn power(base: Fraction, exponent: Int) -> Fraction {
  spec exact = meaning.raised(base.ratio(), exponent)
  claim if succeeds { exact succeeds and result.ratio() == exact }
  claim if fails trouble {
    trouble.is_limit or (exact fails reason and reason == trouble)
  }

  if (base.bits() - 1) * exponent.abs() > max_bits { fail Trouble.too_large }
  if exponent < 0 { inverse(base).power(-exponent) } else { base.power(exponent) }
}

fn inverse(x: Fraction) -> Fraction { x.inverse() else fail Trouble.divides_by_zero }

fn small(x: Fraction) -> Int {
  claim if succeeds { x.ratio() == Ratio { top: result } }
  claim if fails trouble {
    trouble.is_limit or (trouble == :not_whole and not x.ratio().is_whole())
  }

  if not x.is_whole() { fail Trouble.not_whole }
  if x.bits() > 40 { fail Trouble.too_large }
  x.top.to_int() else panic("it has few bits")
}
