import ./formulas

fn compared(typed: Str, counts: [u64]) -> Comparison {
  Comparison.of(formulas.parse(typed), counts.map(count => Nat.from_u64(count)))
}

const regions: List<u64> = [1, 2, 4, 8, 16, 31]
const fibonacci: List<u64> = [1, 1, 2, 3, 5, 8]

expect compared("2^n", regions[..5]).verdict == :agrees(0, 4)
expect compared("2^n", regions).verdict == :breaks(0, 5)
expect compared("a(n-1) + a(n-2)", fibonacci).verdict == :agrees(2, 5)
expect compared("n for n >= 1", fibonacci).verdict == :breaks(1, 4)
expect compared("n for n >= 6", fibonacci).verdict == :begins_too_late
expect compared("a(n - 6)", fibonacci).verdict == :always_looks_too_far_back

test "a near miss, a wrong sign or a missing value never agrees" {
  for typed in ["1 + 1/10^40", "-1", "1/2", "0/0", "a(n)"] {
    expect compared(typed, [1]).verdict == :breaks(0, 0)
  }

  expect compared("a(0) + 0 a(2 - n) for n >= 2", [1, 1, 1, 1]).verdict == :breaks(2, 3)
}

expect compared("2^(n-1)", [1, 1, 2, 4, 8, 16]).settles_at() == 1
expect compared("2^n", regions).settles_at() is none
