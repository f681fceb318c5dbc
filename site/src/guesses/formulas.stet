// Reads a guess such as C(2n, n) / (n + 1), or a(n-1) + a(n-2) for n >= 2.
import big { Nat }
import scan

// Why a guess can't be read.
pub data Unreadable { message: Text }

pub type Operator = add | subtract | multiply | divide | modulo | power | binomial
pub type Function = negate | factorial | fibonacci | floor | ceiling | earlier_count

pub type Formula =
  | number(Nat)
  | variable(Text)
  | apply(function: Function, argument: Formula)
  | combine(operator: Operator, left: Formula, right: Formula)
  | sum(variable: Text, from: Formula, to: Formula, term: Formula)

// The guess is only about the sizes from `first_size` on.
pub data Guess { formula: Formula, first_size: Size }

// This also limits how deep a formula can be.
pub const max_length = 300

const letters = ascii_set_where(c => c is 'a'..='z' | 'A'..='Z')
const digits = ascii_set("0123456789")
const raised_digits: [Char; 10] = ['⁰', '¹', '²', '³', '⁴', '⁵', '⁶', '⁷', '⁸', '⁹']

// These are replaced in order, so ** comes before anything that makes a *.
const plain_signs: List<(Text, Text)> = [
  ("**", "^"), ("−", "-"), ("×", "*"), ("·", "*"), ("÷", "/"), ("≥", ">="),
]

type Call = function(Function) | binomial | sum

// The words that take a bracket.
table call_named(name: Str) -> Call? {
  "a"               => :function(:earlier_count)
  "F" or "fib"      => :function(:fibonacci)
  "floor"           => :function(:floor)
  "ceil"            => :function(:ceiling)
  "C" or "binomial" => :binomial
  "sum"             => :sum
  else              => none
}

type Reader { input: scan.Scanner, variables: List<Text> = ["n"] }

pub fn parse(typed: Str) -> Guess fails Unreadable {
  if typed.char_count() > max_length { fail Unreadable { message: "That’s too long for a guess." } }
  var text: Text = typed
  for (fancy, plain) in plain_signs { text = text.replace(fancy, plain) }

  var reader = Reader { input: scan.new(text) }
  _ = reader.input.eat_token("a(n) =") or reader.input.eat_token("a(n)=")
  guess = Guess { formula: reader.terms(), first_size: reader.first_size() }
  if reader.input.skip_to_token() is not none { fail reader.unexpected("the end of the guess") }
  guess
}

fn Reader.first_size(edit self) -> Size {
  if not @input.eat_keyword("for", letters) { return 0 }
  usage = Unreadable { message: "To skip the first sizes, end with something like “for n >= 1”." }
  if not @input.eat_token("n") or not @input.eat_token(">") { fail usage }
  includes_bound = @input.eat("=")
  bound = @input.eat_word(digits).to_int().map(n => u16.of(n)) else fail usage
  Size(bound else fail usage) + if includes_bound { 0 } else { 1 }
}

fn Reader.terms(edit self) -> Formula {
  var total = @factors()
  loop {
    operator: Operator = if @input.eat_token("+") {
      :add
    } else if @input.eat_token("-") {
      :subtract
    } else {
      return total
    }

    total = :combine(operator, total, @factors())
  }
}

fn Reader.factors(edit self) -> Formula {
  var product = @signed(), last = Operator.multiply
  loop {
    if @input.eat_token("*") {
      last = :multiply
    } else if @input.eat_token("/") {
      last = :divide
    } else if @input.eat_keyword("mod", letters) {
      last = :modulo
    } else if not @has_factor() {
      return product
    } else if last != :multiply {
      // People mean different things by 1/2n, so it isn't for the page to choose.
      fail Unreadable { message: "That could be read in two ways. Write 1/(2n) or 1/2 * n." }
    }

    product = :combine(last, product, @signed())
  }
}

// Whether a factor follows with no sign before it, as in 2n or n(n + 1).
fn Reader.has_factor(edit self) -> Bool {
  next = @input.skip_to_token() else return false
  var ahead = copy @input
  next == '(' or (letters.has(next) and not ahead.eat_keyword("for", letters))
}

fn Reader.signed(edit self) -> Formula {
  if @input.eat_token("-") { return :apply(:negate, @signed()) }
  var base = @simple()
  if @input.eat_token("!") { base = :apply(:factorial, base) }
  if @raised_number() is some(exponent) { return :combine(:power, base, :number(exponent)) }
  if @input.eat_token("^") { :combine(:power, base, @exponent()) } else { base }
}

// People mean different things by 2^2n too, where a variable touches the exponent's digits.
fn Reader.exponent(edit self) -> Formula {
  var ahead = copy @input
  while ahead.eat_token("-") {}
  if ahead.eat_word(digits).is_empty() { return @signed() }
  touching = ahead.eat_while(letters)
  if @variables.has(touching) {
    refuse_if_also_call(touching, ahead)
    fail Unreadable { message: "That could be read in two ways. Write 2^(2n) or 2^2 * n." }
  }

  @signed()
}

// The whole of an exponent such as the one in 2²³.
fn Reader.raised_number(edit self) -> Nat? {
  _ = @input.skip_to_token()
  var lowered = ""
  for c in @input.eat_chars_while(it => raised_digits.has(it)).chars {
    lowered.add("{try raised_digits.find(c)}")
  }

  Nat.parse_decimal(lowered)
}

fn Reader.simple(edit self) -> Formula {
  if @input.skip_to_token() == '(' { return @bracketed() }
  if Nat.parse_decimal(@input.eat_word(digits)) is some(number) { return :number(number) }
  name: Text = @input.eat_word(letters)
  if @variables.has(name) {
    refuse_if_also_call(name, @input)
    return :variable(name)
  }

  match call_named(name) {
    some(:function(function)) => :apply(function, @bracketed())
    some(:binomial) => @binomial()
    some(:sum) => @sum()
    none if name.is_empty() => fail @unexpected("a number, n or a bracket")
    none => fail Unreadable {
      message: "“{name}” isn’t known. A guess can use n, C, F, a, sum, floor, ceil and mod.",
    }
  }
}

// Inside sum(a = …), a(n - a) could be a count or a product.
fn refuse_if_also_call(name: Str, rest: scan.Scanner) {
  var ahead = copy rest
  if call_named(name) is not none and ahead.eat_token("(") {
    fail Unreadable {
      message: "“{name}” is both a sum’s letter and a function here. Choose another letter for the sum.",
    }
  }
}

fn Reader.bracketed(edit self) -> Formula {
  @need("(")
  @terms_before(")")
}

fn Reader.binomial(edit self) -> Formula {
  @need("(")
  :combine(:binomial, @terms_before(","), @terms_before(")"))
}

fn Reader.sum(edit self) -> Formula {
  @need("(")
  variable: Text = @input.eat_word(letters)
  if variable.is_empty() or @variables.has(variable) or not @input.eat_token("=") {
    fail Unreadable { message: "Write a sum with a new letter, as in sum(k = 0..n, k^2)." }
  }

  (from, to) = (@terms_before(".."), @terms_before(","))
  @variables.push(variable)
  term = @terms_before(")")
  _ = @variables.pop()
  :sum(variable, from, to, term)
}

fn Reader.terms_before(edit self, sign: Str) -> Formula {
  formula = @terms()
  @need(sign)
  formula
}

fn Reader.need(edit self, sign: Str) {
  if not @input.eat_token(sign) { fail @unexpected("“{sign}”") }
}

fn Reader.unexpected(self, wanted: Str) -> Unreadable {
  found = @input.peek() else return Unreadable { message: "It still needs {wanted}." }
  if found == '.' {
    return Unreadable { message: "Write a fraction such as 1/2, and not a decimal." }
  }

  Unreadable { message: "There’s a “{found}” where {wanted} should be." }
}
