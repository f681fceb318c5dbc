part of values

// A Fraction is in its lowest terms and a meaning isn't, but no function or operator can tell.
proof fn equals_apply_alike(function: Function, x: Ratio, like_x: Ratio, earlier: [Nat]) {
  require x.equals(like_x)

  spec one = meaning.applied(function, x, earlier)
  spec other = meaning.applied(function, like_x, earlier)
  claim if one succeeds { one.equals(other) }
  claim if one fails trouble { other fails reason and reason == trouble }

  ratios.equals_behave_alike(x, like_x)
}

proof fn equals_operate_alike(
  operator: Operator,
  x: Ratio,
  like_x: Ratio,
  y: Ratio,
  like_y: Ratio,
) {
  require x.equals(like_x), y.equals(like_y)

  spec one = meaning.combined(operator, x, y)
  spec other = meaning.combined(operator, like_x, like_y)
  claim if one succeeds { one.equals(other) }
  claim if one fails trouble { other fails reason and reason == trouble }

  ratios.equals_behave_alike(x, like_x)
  ratios.equals_behave_alike(y, like_y)
  match operator {
    :add | :multiply => ratios.equals_combine_alike(x, like_x, y, like_y)
    :subtract => ratios.equals_combine_alike(x, like_x, y.negated(), like_y.negated())
    :divide | :modulo if y.top != 0 => {
      ratios.equals_combine_alike(x, like_x, y.inverse(), like_y.inverse())
      ratios.equals_behave_alike(x.times(y.inverse()), like_x.times(like_y.inverse()))
      times = Ratio { top: x.times(y.inverse()).floor() }
      ratios.equals_combine_alike(times, times, y, like_y)
      ratios.equals_combine_alike(
        x,
        like_x,
        times.times(y).negated(),
        times.times(like_y).negated(),
      )
    }
    :power => {
      // The exponent may be positive, or negative.
      ratios.equals_have_equal_powers(x, like_x, y.floor())
      if x.top != 0 {
        ratios.equals_have_equal_powers(x.inverse(), like_x.inverse(), -y.floor())
      }
    }
    else => {}
  }
}

proof fn fibonacci_reflects(n: Int) {
  require n >= 0
  claim meaning.fibonacci(-n)
    == if n % 2 == 0 { -meaning.fibonacci(n) } else { meaning.fibonacci(n) }
  decreases n

  if n >= 2 {
    fibonacci_reflects(n - 1)
    fibonacci_reflects(n - 2)
  }
}

proof fn binomial_is_symmetric(n: Int, k: Int) {
  claim if n >= 0 { meaning.binomial(n, k) == meaning.binomial(n, n - k) }
  decreases n

  if n > 0 {
    binomial_is_symmetric(n - 1, k)
    binomial_is_symmetric(n - 1, k - 1)
  }
}

proof fn binomial_steps(n: Int, k: Int) {
  claim meaning.binomial(n, k) * (n - k) == meaning.binomial(n, k + 1) * (k + 1)
  decreases (k + 1, n.abs())

  if k >= 0 and n > 0 {
    binomial_steps(n - 1, k)
    binomial_steps(n - 1, k - 1)
  } else if k >= 0 and n < 0 {
    binomial_steps(n + 1, k)
    binomial_steps(n, k - 1)
  }
}
