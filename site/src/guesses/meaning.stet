// What a formula means, in the plainest terms and with no limits. values.stet is proved to agree
// with it, so this and ratios.stet are all that a reader has to take on trust about a guess's
// values.
import big { Nat }
import ./formulas { Formula, Function, Operator }
import ./ratios { Ratio }

// Why a guess has no value at some size. Each reason finishes the sentence "The guess …". A limit
// is the page's fault, and the others are the formula's.
pub table Trouble    | is_limit: Bool | reason: Str {
  looks_too_far_back | false          | "needs a count from before size 0"
  looks_ahead        | false          | "uses the count at its own size or a later one"
  divides_by_zero    | false          | "divides by zero"
  not_whole          | false          | "has a fraction where a whole number is needed"
  negative_factorial | false          | "takes the factorial of a negative number"
  too_large          | true           | "has a number that’s too large to work out"
  too_slow           | true           | "takes too long to work out"
}

// The value of n, or of a sum's letter.
pub data Letter { name: Text, value: Int }

// A guess sees only the counts for smaller sizes, so it can't agree by copying the answer.
pub spec fn meaning_at(formula: Formula, counts: [Nat], size: Size) -> Ratio fails Trouble {
  require size <= counts.size

  meaning(formula, counts[..size], [Letter { name: "n", value: size }])
}

pub spec fn meaning(formula: Formula, earlier: [Nat], letters: [Letter]) -> Ratio fails Trouble {
  decreases (depth(formula), 0)

  match formula {
    :number(number) => Ratio { top: number.value() }
    // The reader refuses a letter that has no value.
    :variable(name) => Ratio { top: letters.last_where(it => it.name == name)?.value else 0 }
    :apply(function, argument) => applied(function, meaning(argument, earlier, letters), earlier)
    :combine(operator, left, right) =>
      combined(operator, meaning(left, earlier, letters), meaning(right, earlier, letters))
    :sum(name, from, to, term) => {
      first = bound(from, earlier, letters)
      last = bound(to, earlier, letters)
      summed(term, earlier, letters, name, first, last)
    }
  }
}

pub spec fn applied(function: Function, x: Ratio, earlier: [Nat]) -> Ratio fails Trouble {
  match function {
    :negate => x.negated()
    :floor => Ratio { top: x.floor() }
    :ceiling => Ratio { top: x.ceiling() }
    :factorial if whole(x) < 0 => fail :negative_factorial
    :factorial => Ratio { top: factorial(whole(x)) }
    :fibonacci => Ratio { top: fibonacci(whole(x)) }
    :earlier_count if whole(x) < 0 => fail :looks_too_far_back
    :earlier_count if whole(x) >= earlier.size => fail :looks_ahead
    :earlier_count => Ratio { top: earlier[whole(x)].value() }
  }
}

pub spec fn combined(operator: Operator, x: Ratio, y: Ratio) -> Ratio fails Trouble {
  match operator {
    :add => x.plus(y)
    :subtract => x.plus(y.negated())
    :multiply => x.times(y)
    :divide => x.times(inverted(y))
    :modulo => x.plus(Ratio { top: x.times(inverted(y)).floor() }.times(y).negated())
    :power => raised(x, whole(y))
    :binomial => Ratio { top: binomial(whole(x), whole(y)) }
  }
}

// Where a sum begins or ends.
pub spec fn bound(formula: Formula, earlier: [Nat], letters: [Letter]) -> Int fails Trouble {
  decreases (depth(formula), 1)

  whole(meaning(formula, earlier, letters))
}

pub spec fn summed(
  term: Formula,
  earlier: [Nat],
  letters: [Letter],
  name: Text,
  first: Int,
  last: Int,
) -> Ratio fails Trouble {
  decreases (depth(term), max(last - first + 2, 1))

  if last < first { return Ratio { top: 0 } }
  before = summed(term, earlier, letters, name, first, last - 1)
  if not (Int.min_value() <= last <= Int.max_value()) { fail :too_large }
  before.plus(meaning(term, earlier, letters + [Letter { name, value: last }]))
}

pub spec fn raised(base: Ratio, exponent: Int) -> Ratio fails Trouble {
  if exponent < 0 { inverted(base).power(-exponent) } else { base.power(exponent) }
}

pub spec fn inverted(x: Ratio) -> Ratio fails Trouble {
  if x.top == 0 { fail :divides_by_zero }
  x.inverse()
}

pub spec fn whole(x: Ratio) -> Int fails Trouble {
  if not x.is_whole() { fail :not_whole }
  x.floor()
}

pub spec fn factorial(n: Int) -> Int {
  if n <= 0 { 1 } else { n * factorial(n - 1) }
}

// Each is the sum of the two before it, below 0 as well as above.
pub spec fn fibonacci(n: Int) -> Int {
  decreases (2 * n - 1).abs()

  if n is 0 | 1 { return n }
  if n > 1 { fibonacci(n - 2) + fibonacci(n - 1) } else { fibonacci(n + 2) - fibonacci(n + 1) }
}

// Pascal's triangle, where each is the sum of the two above it. That fills in rows above 0 too.
pub spec fn binomial(n: Int, k: Int) -> Int {
  decreases (k, n.abs())

  if k <= 0 or n == 0 {
    return if k == 0 { 1 } else { 0 }
  }

  if n > 0 {
    binomial(n - 1, k - 1) + binomial(n - 1, k)
  } else {
    binomial(n + 1, k) - binomial(n, k - 1)
  }
}

// This only shows that `meaning` comes to an end.
pub spec fn depth(formula: Formula) -> Int {
  claim result >= 0

  match formula {
    :number(_) | :variable(_) => 0
    :apply(_, argument) => depth(argument) + 1
    :combine(_, left, right) => max(depth(left), depth(right)) + 1
    :sum(_, from, to, term) => max(max(depth(from), depth(to)), depth(term)) + 1
  }
}
