// Works out a guess at each size, in exact arithmetic.
import big { Integer, Nat }
import ./formulas { Formula, Function, Operator }
import ./fractions { Fraction }

// Why a guess has no value at some size. Each reason finishes the sentence "The guess …".
pub table Trouble    | reason: Str {
  looks_too_far_back | "needs a count from before size 0"
  looks_ahead        | "uses the count at its own size or a later one"
  divides_by_zero    | "divides by zero"
  not_whole          | "has a fraction where a whole number is needed"
  negative_factorial | "takes the factorial of a negative number"
  too_large          | "has a number that’s too large to work out"
  too_slow           | "takes too long to work out"
}

pub type Value = number(Fraction) | missing(Trouble)

const max_bits = 8000

// The work that all the sizes may take together, in operations on small numbers.
const max_work = 1_000_000

type Calculator { earlier: [Nat], variables: Map<Text, Int>, work_left: Int }

// A guess sees only the counts for smaller sizes, so it can't agree by copying the answer.
pub fn values(formula: Formula, counts: [Nat]) -> List<Value> {
  claim result.size == counts.size

  var found = List<Value>(), work_left = max_work
  for size in 0..counts.size {
    var calculator = Calculator { earlier: counts[..size], variables: Map(), work_left }
    calculator.variables["n"] = size
    found.push(:number(calculator.value(formula)) catch trouble { :missing(trouble) })
    work_left = calculator.work_left
  }

  found
}

fn Calculator.value(edit self, formula: Formula) -> Fraction fails Trouble {
  @checked(match formula {
    :number(number) => Fraction.whole(number.to_integer())
    :variable(name) => Fraction.of_int(@variables.get(name) else panic("the reader checked it"))
    :apply(function, argument) => @apply(function, @value(argument))
    :combine(operator, left, right) => @combine(operator, @value(left), @value(right))
    :sum(variable, from, to, term) => @sum(variable, small(@value(from)), small(@value(to)), term)
  })
}

fn Calculator.apply(edit self, function: Function, x: Fraction) -> Fraction {
  match function {
    :negate => x.negated()
    :floor => x.floor()
    :ceiling => x.negated().floor().negated()
    :factorial => @factorial(small(x))
    :fibonacci => @fibonacci(small(x))
    :earlier_count => {
      size = small(x)
      if size < 0 { fail Trouble.looks_too_far_back }
      Fraction.whole((@earlier.get(size) else fail Trouble.looks_ahead).to_integer())
    }
  }
}

fn Calculator.combine(edit self, operator: Operator, x: Fraction, y: Fraction) -> Fraction {
  match operator {
    :add => x.plus(y)
    :subtract => x.plus(y.negated())
    :multiply => x.times(y)
    :divide => x.times(inverse(y))
    :modulo => x.plus(@checked(x.times(inverse(y))).floor().times(y).negated())
    :power => power(x, small(y))
    :binomial => @binomial(small(x), small(y))
  }
}

fn Calculator.sum(edit self, variable: Str, from: Int, to: Int, term: Formula) -> Fraction {
  var total = Fraction.of_int(0)
  for k in from..=to {
    @variables[variable] = k
    total = @checked(total.plus(@value(term)))
  }

  total
}

fn Calculator.factorial(edit self, n: Int) -> Fraction {
  if n < 0 { fail Trouble.negative_factorial }
  var product = Fraction.of_int(1)
  for k in 2..=n { product = @checked(Fraction.whole(product.top.mul_int(k))) }
  product
}

// F(0) is 0 and F(1) is 1, and the same rule carries on below 0.
fn Calculator.fibonacci(edit self, n: Int) -> Fraction {
  var (this, next) = (Fraction.of_int(0), Fraction.of_int(1))
  for _ in 0..n.abs() { (this, next) = (next, @checked(this.plus(next))) }
  if n < 0 and n % 2 == 0 { this.negated() } else { this }
}

// This is n (n - 1) … (n - k + 1) / k!, and 0 if k is negative.
fn Calculator.binomial(edit self, n: Int, k: Int) -> Fraction {
  if k < 0 or 0 <= n < k { return Fraction.of_int(0) }
  var product = Fraction.of_int(1)
  for i in 0..if n >= 0 { min(k, n - k) } else { k } {
    division = product.top.mul_int(n - i).div_rem_floor(Integer.from_int(i + 1))
    product = @checked(Fraction.whole((division else panic("it isn't zero")).quotient))
  }

  product
}

// Charges for a result. Putting a fraction in its lowest terms is what costs the most.
fn Calculator.checked(edit self, take x: Fraction) -> Fraction {
  if x.bits() > max_bits { fail Trouble.too_large }
  length = x.bits() / 256
  @work_left -= 1 + length * length / 4 + x.bottom.bit_length() / 2 * (1 + length / 8)
  if @work_left < 0 { fail Trouble.too_slow }
  x
}

fn power(base: Fraction, exponent: Int) -> Fraction {
  if (base.bits() - 1) * exponent.abs() > max_bits { fail Trouble.too_large }
  if exponent < 0 { inverse(base).power(-exponent) } else { base.power(exponent) }
}

fn inverse(x: Fraction) -> Fraction { x.inverse() else fail Trouble.divides_by_zero }

fn small(x: Fraction) -> Int {
  if not x.is_whole() { fail Trouble.not_whole }
  if x.bits() > 40 { fail Trouble.too_large }
  x.top.to_int() else panic("it has few bits")
}
