import ./formulas

// The guess at sizes 0 to 5, where the counts are 10, 20, 30 and so on.
fn worked_out(typed: Str) -> Text {
  counts = List.filled_by(6, size => Nat.from_u64(u64(10 * size + 10)))
  values(formulas.parse(typed), counts).map(written).join(" ")
}

fn written(value: Value) -> Text {
  match value {
    :number(x) => if x.is_whole() { "{x.top}" } else { "{x.top}/{x.bottom}" }
    :missing(trouble) => trouble.name
  }
}

test "each operation gives its usual values" {
  expect worked_out("C(2n, n) / (n + 1)") == "1 1 2 5 14 42"
  expect worked_out("(2n)! / (n! (n+1)!)") == "1 1 2 5 14 42"
  expect worked_out("C(3, n - 1)") == "0 1 3 3 1 0"
  expect worked_out("C(-2, n)") == "1 -2 3 -4 5 -6"
  expect worked_out("F(2n - 3)") == "2 1 1 2 5 13"
  expect worked_out("F(-n)") == "0 1 -1 2 -3 5"
  expect worked_out("(-2)^(n - 2)") == "1/4 -1/2 1 -2 4 -8"
  expect worked_out("0^n + n/4 - 1/2") == "1/2 -1/4 0 1/4 1/2 3/4"
  expect worked_out("floor((n - 3)/2)") == "-2 -1 -1 0 0 1"
  expect worked_out("ceil((n - 3)/2)") == "-1 -1 0 0 1 1"
  expect worked_out("(n - 2) mod 3") == "1 2 0 1 2 0"
  expect worked_out("sum(i = 1..n, sum(j = 1..i, j))") == "0 1 4 10 20 35"
  expect worked_out("10^30 + n - 10^30") == "0 1 2 3 4 5"
}

test "a recurrence reads only earlier counts" {
  expect worked_out("a(n - 1) + 1") == "looks_too_far_back 11 21 31 41 51"
  expect worked_out("a(n)") == List.filled(6, "looks_ahead").join(" ")
}

expect worked_out("n for n >= 4") == "4 5"
expect worked_out("n for n >= 9") == ""

test "a guess that can't be worked out says why, and doesn't hang" {
  set_time_limit(120s)
  expect worked_out("6 / (n - 2)") == "-3 -6 divides_by_zero 6 3 2"
  expect worked_out("((n - 1)/2)!") == "not_whole 1 not_whole 1 not_whole 2"
  expect worked_out("(n - 1)!").starts_with("negative_factorial 1 ")
  expect worked_out("0^-1").starts_with("divides_by_zero")
  expect worked_out("9^9^9^n").ends_with("too_large")
  expect worked_out("(10^9)!").starts_with("too_large")
  expect worked_out("sum(k = 0..10^11, 0)").starts_with("too_slow")
  expect worked_out("sum(k = 0..999, 3^4000 mod 7^2000)").starts_with("too_slow")
}
