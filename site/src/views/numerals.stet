import big { Nat }
import ../guesses/fractions { Fraction }

// Puts narrow spaces between the thousands, which reads the same in Hungarian and in English.
pub fn grouped(number: Nat) -> Text {
  digits = number.decimal()
  if digits.size <= 4 { return digits }
  var out = ""
  for i, digit in digits.bytes {
    if i > 0 and (digits.size - i) % 3 == 0 { out.add("\u{2009}") }
    out.push_char(Char(digit))
  }

  out
}

pub fn written(x: Fraction) -> Text {
  top = if x.top.negative { "−" + grouped(x.top.magnitude) } else { grouped(x.top.magnitude) }
  if x.is_whole() { top } else { "{top}/{grouped(x.bottom)}" }
}

expect grouped(Nat.from_u64(4862)) == "4862"
expect grouped(Nat.from_u64(2674440)) == "2\u{2009}674\u{2009}440"
expect grouped(Nat.from_u64(208012)) == "208\u{2009}012"

test "grouping keeps every digit, in threes from the right" (limbs: List<u64>) {
  number = Nat.from_limbs(limbs)
  groups = grouped(number).split_text("\u{2009}").list()
  expect groups.join("") == number.decimal()
  expect 1 <= groups[0].size <= (if groups.size == 1 { 4 } else { 3 })
  expect groups[1..].all(group => group.size == 3)
}
