fn complaint(typed: Str) -> Text {
  _ = parse(typed) catch problem { return problem.message }
  "no problem"
}

test "a formula can be written as it is on paper" {
  expect parse("a(n) = 2n(n − 1)²") == parse("2 * n * ((n - 1)^2)")
  expect parse("-2^n!") == parse("-(2^(n!))")
  expect parse("2^3^n") == parse("2^(3^n)")
  expect parse("n - 1 - 2 / n / 3") == parse("(n - 1) - ((2 / n) / 3)")
}

test "raised digits are one whole exponent, which nothing after them joins" {
  expect parse("2²³") == parse("2^23")
  expect parse("10¹⁰ - 2^n² n") == parse("10^10 - 2^(n^2) * n")
  expect complaint("n²3") == "There’s a “3” where the end of the guess should be."
  expect complaint("n²!") == "There’s a “!” where the end of the guess should be."
}

test "a doubled times sign isn't a power" {
  expect complaint("2××n") == "There’s a “*” where a number, n or a bracket should be."
}

test "two signs mean the same whether they touch or not, apart from ** and raised digits" {
  signs = ["+", "-", "−", "*", "×", "·", "/", "÷", "^", "!", "²"]
  (first, second) = (each(signs), each(signs))
  if first == second and first is "*" | "²" { return }
  (touching, apart) = ("2{first}{second}n", "2{first} {second}n")
  expect complaint(touching) == complaint(apart)
  if complaint(apart) == "no problem" { expect parse(touching) == parse(apart) }
}

const two_readings = "That could be read in two ways. Write 2^(2n) or 2^2 * n."

test "an exponent's digits can't be touched by a variable, wherever the power is" {
  around = each("_", "1 - 3_ + 1", "2^_", "C(_, 2)", "_!", "sum(j = 0.._, j)")
  power = each("2^", "n**", "(n + 1) ^ ") + each("", "-", "− ", "--") + each("2", "10")
  for (outer, variable) in [
    ("_ for n >= 1", "n"), ("sum(k = 0..n, _)", "n"), ("sum(k = 0..n, _)", "k"),
    ("sum(up = 0..n, _)", "up"),
  ] {
    typed = outer.replace("_", around)
    expect complaint(typed.replace("_", "{power}{variable}")) == two_readings
    expect parse(typed.replace("_", "{power} {variable}"))
      == parse(typed.replace("_", "{power} * {variable}"))
  }
}

test "whatever else touches an exponent is read as coming after the power" {
  for (touching, plain) in [
    ("2²n", "(2^2) * n"),
    ("n^2(n+1)", "(n^2) * (n+1)"),
    ("2^n(n+1)", "(2^n) * (n+1)"),
    ("2^(2)n", "(2^2) * n"),
    ("2^2!n", "(2^(2!)) * n"),
    ("2^2²n", "(2^(2^2)) * n"),
    ("2^2F(n)", "(2^2) * F(n)"),
    ("2^2a(n-1)", "(2^2) * a(n-1)"),
    ("n^2mod 3", "(n^2) mod 3"),
    ("n^2for n >= 1", "(n^2) for n >= 1"),
    ("n^2-2n", "(n^2) - 2 * n"),
    ("sum(f = 0..n, 2^2floor(f))", "sum(f = 0..n, (2^2) * floor(f))"),
  ] {
    expect parse(touching) == parse(plain)
  }

  expect complaint("sum(k = 0..n, k) + 2^2k").starts_with("“k” isn’t known.")
}

test "a sum's letter only hides a function in that sum's term" {
  for term in ["2^2a(n - a)", "sum(k = 0..a(1), k)", "sum(C = 0..n, C(n, C))"] {
    expect complaint("sum(a = 1..2, {term})").ends_with("Choose another letter for the sum.")
  }

  expect complaint("sum(a = 1..2, 2^2a)") == two_readings
  expect parse("sum(a = 1..a(0), a)").formula is :sum("a", _, :apply(:earlier_count, _), _)
}

test "a guess can begin at a later size" {
  expect ["n", "n for n >= 2", "n for n>2", "n for n ≥ 0"].map(it => parse(it).first_size)
    == [0, 2, 3, 0]
}

test "each mistake gets a sentence" {
  expect complaint("2 +") == "It still needs a number, n or a bracket."
  expect complaint("C(n") == "It still needs “,”."
  expect complaint("n)") == "There’s a “)” where the end of the guess should be."
  expect complaint("n!!") == "There’s a “!” where the end of the guess should be."
  expect complaint("0.5n") == "Write a fraction such as 1/2, and not a decimal."
  expect complaint("(2n)!/n!(n+1)!").starts_with("That could be read in two ways.")
  expect complaint("sqrt(5)").starts_with("“sqrt” isn’t known.")
  expect complaint("sum(k = 0..n, k) + k").starts_with("“k” isn’t known.")
  expect complaint("sum(n = 0..3, n)").starts_with("Write a sum with a new letter")
  expect complaint("n for n < 3").starts_with("To skip the first sizes")
  expect complaint("(".repeat(301)) == "That’s too long for a guess."
}
