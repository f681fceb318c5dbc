// Writes generated formulas as people do, with no brackets to spare, and compares what they come to
// with a slow model in machine integers. It shares none of the reader's or the calculator's code.
import big { Nat }
import unicode
import ./formulas { Formula, Function, Operator, Unreadable }
import ./meaning { Trouble }
import ./values

type Digit = Int where 0 <= it <= 9

// `letter` is the innermost sum's, or else n. `is_on_paper` picks another way to write an operator.
type Doodle =
  | digit(Digit)
  | n
  | letter
  | apply(Function, Doodle)
  | combine(Operator, Doodle, Doodle, is_on_paper: Bool)
  | sum(from: Doodle, to: Doodle, term: Doodle)

type Tightness = terms | factors | signed | factorial | simple

// A doodle where the grammar needs something this tight, and inside this many sums.
fn written(doodle: Doodle, needed: Tightness = :terms, sums: Int = 0) -> Text {
  (text, tightness) = unbracketed(doodle, sums)
  if Int(tightness) < Int(needed) { "({text})" } else { text }
}

fn unbracketed(doodle: Doodle, sums: Int) -> (Text, Tightness) {
  match doodle {
    :digit(digit) => ("{digit}", :simple)
    :n => ("n", :simple)
    :letter => (if sums == 0 { "n" } else { "k".repeat(sums) }, :simple)
    :apply(:negate, x) => ("-{written(x, :signed, sums)}", :signed)
    :apply(:factorial, x) => ("{written(x, :simple, sums)}!", :factorial)
    :apply(:fibonacci, x) => ("F({written(x, :terms, sums)})", :simple)
    :apply(:floor, x) => ("floor({written(x, :terms, sums)})", :simple)
    :apply(:ceiling, x) => ("ceil({written(x, :terms, sums)})", :simple)
    :apply(:earlier_count, x) => ("a({written(x, :terms, sums)})", :simple)
    :combine(:binomial, x, y, _) =>
      ("C({written(x, :terms, sums)}, {written(y, :terms, sums)})", :simple)
    :combine(:power, x, :digit(2), true) => ("{written(x, :factorial, sums)}²", :signed)
    :combine(:power, x, y, is_on_paper) => {
      sign = if is_on_paper { "^" } else { "**" }
      ("{written(x, :factorial, sums)}{sign}{written(y, :signed, sums)}", :signed)
    }
    :combine(operator, x, y, is_on_paper) if operator is :add | :subtract => {
      sign = if operator == :add { "+" } else if is_on_paper { " − " } else { "-" }
      ("{written(x, :terms, sums)}{sign}{written(y, :factors, sums)}", :terms)
    }
    :combine(operator, x, y, is_on_paper) => {
      right = written(y, :signed, sums)
      can_touch = x is not :combine(:divide | :modulo, _, _, _) and right[0] is not '0'..='9' | '-'
      sign = match operator {
        :modulo => " mod "
        :divide => if is_on_paper { " ÷ " } else { "/" }
        else => if not is_on_paper { "*" } else if can_touch { " " } else { "·" }
      }

      ("{written(x, :factors, sums)}{sign}{right}", :factors)
    }
    :sum(from, to, term) => {
      range = "{written(from, :terms, sums)}..{written(to, :terms, sums)}"
      ("sum({"k".repeat(sums + 1)} = {range}, {written(term, :terms, sums + 1)})", :simple)
    }
  }
}

const counts: List<u64> = [3, 1, 4, 15, 9]

// The model gives up on a formula whose numbers aren't small, so the page's limits never apply.
type Unmodeled {}
data Small { top: Int, bottom: Int }

fn small(top: Int, bottom: Int = 1) -> Small {
  if bottom == 0 { fail Trouble.divides_by_zero }
  common = if bottom < 0 { -top.gcd(bottom) } else { top.gcd(bottom) }
  if max(top.abs(), bottom.abs()) / common.abs() > 1 << 30 { fail Unmodeled {} }
  Small { top: top / common, bottom: bottom / common }
}

fn whole(x: Small) -> Int {
  if x.bottom != 1 { fail Trouble.not_whole }
  if x.top.abs() > 20 { fail Unmodeled {} }
  x.top
}

fn modeled(doodle: Doodle, n: Int, letter: Int) -> Small fails Trouble | Unmodeled {
  match doodle {
    :digit(digit) => small(digit)
    :n => small(n)
    :letter => small(letter)
    :apply(function, x) => applied(function, modeled(x, n, letter), n)
    :combine(operator, x, y, _) => combined(operator, modeled(x, n, letter), modeled(y, n, letter))
    :sum(from, to, term) => {
      var total = small(0)
      for k in whole(modeled(from, n, letter))..=whole(modeled(to, n, letter)) {
        total = combined(:add, total, modeled(term, n, k))
      }

      total
    }
  }
}

fn applied(function: Function, x: Small, n: Int) -> Small {
  match function {
    :negate => small(-x.top, x.bottom)
    :floor => small(x.top.floor_div(x.bottom))
    :ceiling => small(x.top.ceil_div(x.bottom))
    :factorial if whole(x) < 0 => fail Trouble.negative_factorial
    :factorial => product(whole(x), i => small(i))
    // This is Binet's formula.
    :fibonacci => {
      golden = (1.0 + F64(5).sqrt()) / 2.0
      exact = (golden.pow(F64(whole(x))) - (1.0 - golden).pow(F64(whole(x)))) / F64(5).sqrt()
      small(exact.round().to_int() else panic("it's small"))
    }
    :earlier_count if whole(x) < 0 => fail Trouble.looks_too_far_back
    :earlier_count if whole(x) >= n => fail Trouble.looks_ahead
    :earlier_count => small(Int(counts[whole(x)]))
  }
}

fn combined(operator: Operator, x: Small, y: Small) -> Small fails Trouble | Unmodeled {
  (left, right, bottom) = (x.top * y.bottom, y.top * x.bottom, x.bottom * y.bottom)
  match operator {
    :add => small(left + right, bottom)
    :subtract => small(left - right, bottom)
    :multiply => small(x.top * y.top, bottom)
    :divide => small(left, right)
    :modulo if right == 0 => fail Trouble.divides_by_zero
    :modulo => small(left.floor_mod(right), bottom)
    :power if whole(y) < 0 => product(-whole(y), _ => small(x.bottom, x.top))
    :power => product(whole(y), _ => x)
    :binomial => {
      (n, k) = (whole(x), whole(y))
      if k < 0 { small(0) } else { product(k, i => small(n + 1 - i, i)) }
    }
  }
}

fn product(count: Int, factor: fn(Int) -> Small fails Trouble | Unmodeled) -> Small
    fails Trouble | Unmodeled {
  var all = small(1)
  for i in 1..=count { all = combined(:multiply, all, factor(i)) }
  all
}

fn expect_modeled(doodle: Doodle) {
  typed = written(doodle)
  if typed.char_count() > 300 { return }
  found = values.values(formulas.parse(typed), counts.map(count => Nat.from_u64(count)))
  for n, value in found {
    exact = modeled(doodle, n, n) catch e {
      match e {
        Unmodeled(_) => return
        Trouble(trouble) => expect (typed, value) == (typed, :missing(trouble))
      }

      continue
    }

    :number(x) = value else panic("{typed} has no value at {n}")
    expect "{typed} = {x.top}/{x.bottom}" == "{typed} = {exact.top}/{exact.bottom}"
  }
}

test "a formula comes to what the model says" (doodle: Doodle) { expect_modeled(doodle) }

test "any two operators bind as they do on paper" {
  (x, y, z): (Doodle, Doodle, Doodle) = (:digit(7), :n, :digit(2))
  for inner in Operator.all {
    for is_on_paper in [false, true] {
      for outer in Operator.all {
        expect_modeled(:combine(outer, :combine(inner, x, y, is_on_paper), z, is_on_paper))
        expect_modeled(:combine(outer, x, :combine(inner, y, z, is_on_paper), is_on_paper))
      }

      for function in Function.all {
        expect_modeled(:apply(function, :combine(inner, y, z, is_on_paper)))
        expect_modeled(:combine(inner, :apply(function, y), z, is_on_paper))
        expect_modeled(:combine(inner, z, :apply(function, y), is_on_paper))
      }
    }
  }
}

// Whether the text has a ^ or **, then perhaps minus signs, and then digits that n or k touches.
fn has_two_readings(typed: Str) -> Bool {
  typed.replace("**", "^").split('^').list()[1..].any(rest => {
    start = rest.bytes.skip(0, ascii_set("-"))
    end = rest.bytes.skip(start, ascii_set("0123456789"))
    end > start and rest.bytes.get(end) is some('n' | 'k')
  })
}

// Closes up the spaces after digits, which only matter in an exponent.
fn expect_read_when_closed_up(doodle: Doodle) {
  spaced = written(doodle)
  if spaced.char_count() > 300 { return }
  var typed = copy spaced
  for digit in 0..=9 { typed = typed.replace("{digit} ", "{digit}") }
  if has_two_readings(typed) {
    expect formulas.parse(typed) fails Unreadable { .. }
  } else {
    expect formulas.parse(typed) == formulas.parse(spaced)
  }
}

test "closing up a power and a factor is refused or changes nothing" (base: Doodle, x: Doodle) {
  simple: List<Doodle> = [:digit(2), :apply(:negate, :digit(2)), :n, :letter, x]
  for exponent in simple {
    for factor in simple {
      for is_on_paper in [false, true] {
        term: Doodle =
          :combine(:multiply, :combine(:power, base, exponent, is_on_paper), factor, true)
        expect_read_when_closed_up(term)
        expect_read_when_closed_up(:sum(:digit(0), :n, term))
      }
    }
  }
}

const function_names: List<Text> = ["a", "F", "fib", "floor", "ceil", "C", "binomial", "sum"]

// The text with another word in place of the outermost sum's letter, k.
fn renamed(typed: Str, letter: Str) -> Text {
  var text = ""
  for (at, c) in unicode.char_indices(typed) {
    is_alone = c == 'k' and typed.bytes.get(at - 1) != 'k' and typed.bytes.get(at + 1) != 'k'
    if is_alone { text.add(letter) } else { text.push_char(c) }
  }

  text
}

// Whether the word is anywhere in the text with a bracket after it.
fn is_before_bracket(word: Str, typed: Str) -> Bool {
  parts = typed.split_text(word).list()
  for i in 1..parts.size {
    if parts[i].trim().starts_with("(") { return true }
  }

  false
}

fn with_letter(formula: Formula, letter: Str) -> Formula {
  match formula {
    :number(_) => formula
    :variable(name) => :variable(renamed(name, letter))
    :apply(function, x) => :apply(function, with_letter(x, letter))
    :combine(operator, x, y) => :combine(operator, with_letter(x, letter), with_letter(y, letter))
    :sum(name, from, to, term) => :sum(
      renamed(name, letter),
      with_letter(from, letter),
      with_letter(to, letter),
      with_letter(term, letter),
    )
  }
}

test "another letter changes no sum, unless it's refused for looking like a function" (x: Doodle) {
  around: List<Doodle> = [
    x,
    :combine(:multiply, :letter, :combine(:add, x, :n, false), true),
    :combine(:multiply, :letter, x, false),
  ]

  for term in around.map(it => written(it, sums: 1)) {
    for letter in function_names + ["j"] {
      typed = "sum({letter} = 1..2, {renamed(term, letter)})"
      if typed.char_count() > 300 { continue }
      if function_names.has(letter) and is_before_bracket(letter, renamed(term, letter)) {
        expect formulas.parse(typed) fails Unreadable { message }
          and message.contains("Choose another letter")
      } else {
        plain = formulas.parse("sum(k = 1..2, {term})").formula
        expect formulas.parse(typed).formula == with_letter(plain, letter)
      }
    }
  }
}
