fn complaint(typed: Str) -> Text {
  _ = parse(typed) catch problem { return problem.message }
  "no problem"
}

test "a formula can be written as it is on paper" {
  expect parse("a(n) = 2n(n − 1)²") == parse("2 * n * ((n - 1)^2)")
  expect parse("-2^n!") == parse("-(2^(n!))")
  expect parse("2^3^n") == parse("2^(3^n)")
  expect parse("n - 1 - 2 / n / 3") == parse("(n - 1) - ((2 / n) / 3)")
}

test "raised digits are one whole exponent, which nothing after them joins" {
  expect parse("2²³") == parse("2^23")
  expect parse("10¹⁰ - 2^n² n") == parse("10^10 - 2^(n^2) * n")
  expect complaint("n²3") == "There’s a “3” where the end of the guess should be."
  expect complaint("n²!") == "There’s a “!” where the end of the guess should be."
}

test "a doubled times sign isn't a power" {
  expect complaint("2××n") == "There’s a “*” where a number, n or a bracket should be."
}

test "two signs mean the same whether they touch or not, apart from ** and raised digits" {
  signs = ["+", "-", "−", "*", "×", "·", "/", "÷", "^", "!", "²"]
  (first, second) = (each(signs), each(signs))
  if first == second and first is "*" | "²" { return }
  (touching, apart) = ("2{first}{second}n", "2{first} {second}n")
  expect complaint(touching) == complaint(apart)
  if complaint(apart) == "no problem" { expect parse(touching) == parse(apart) }
}

test "a guess can begin at a later size" {
  expect ["n", "n for n >= 2", "n for n>2", "n for n ≥ 0"].map(it => parse(it).first_size)
    == [0, 2, 3, 0]
}

test "each mistake gets a sentence" {
  expect complaint("2 +") == "It still needs a number, n or a bracket."
  expect complaint("C(n") == "It still needs “,”."
  expect complaint("n)") == "There’s a “)” where the end of the guess should be."
  expect complaint("n!!") == "There’s a “!” where the end of the guess should be."
  expect complaint("0.5n") == "Write a fraction such as 1/2, and not a decimal."
  expect complaint("(2n)!/n!(n+1)!").starts_with("That could be read in two ways.")
  expect complaint("sqrt(5)").starts_with("“sqrt” isn’t known.")
  expect complaint("sum(k = 0..n, k) + k").starts_with("“k” isn’t known.")
  expect complaint("sum(n = 0..3, n)").starts_with("Write a sum with a new letter")
  expect complaint("n for n < 3").starts_with("To skip the first sizes")
  expect complaint("(".repeat(301)) == "That’s too long for a guess."
}
