import ./formulas

fn tried(typed: Str, counts: [u64]) -> Trial {
  Trial.of(formulas.parse(typed), counts.map(count => Nat.from_u64(count)))
}

const regions: List<u64> = [1, 2, 4, 8, 16, 31]
const fibonacci: List<u64> = [1, 1, 2, 3, 5, 8]

expect tried("2^n", regions[..5]).verdict == :agrees(0, 4)
expect tried("2^n", regions).verdict == :breaks(0, 5)
expect tried("a(n-1) + a(n-2)", fibonacci).verdict == :agrees(2, 5)
expect tried("n for n >= 1", fibonacci).verdict == :breaks(1, 4)
expect tried("n for n >= 6", fibonacci).verdict == :begins_too_late
expect tried("a(n - 6)", fibonacci).verdict == :always_looks_too_far_back

test "a near miss, a wrong sign or a missing value never agrees" {
  for typed in ["1 + 1/10^40", "-1", "1/2", "0/0", "a(n)"] {
    expect tried(typed, [1]).verdict == :breaks(0, 0)
  }

  expect tried("a(0) + 0 a(2 - n) for n >= 2", [1, 1, 1, 1]).verdict == :breaks(2, 3)
}

expect tried("2^(n-1)", [1, 1, 2, 4, 8, 16]).settles_at() == 1
expect tried("2^n", regions).settles_at() is none

const paths: List<u64> = [1, 0, 1, 0, 2, 0, 5, 0, 14, 0, 42, 0]

test "a size with no objects is skipped for three reasons, and for no other" {
  for typed in ["1^(n/2)", "1/(n-1)^2", "((n-1)^2 - 1)!"] {
    found = tried(typed, [1, 0, 1])
    expect found.verdict == :agrees(0, 2) and found.has_skipped()
    expect [0, 1, 2].map(size => found.is_checked(size)) == [true, false, true]
    expect tried(typed, [1, 1, 1]).verdict == :breaks(0, 1)
  }

  // These look ahead, look too far back, are too large and give a fraction, each at size 1 alone.
  for term in ["a(1)", "a(-1)", "9^9^9", "1/2"] {
    found = tried("1 - n + sum(k = 1..n, {term})", [1, 0])
    expect found.verdict == :breaks(0, 1) and not found.has_skipped()
  }
}

test "skipping alone never agrees" {
  expect tried("1/0", [0, 0, 0]).verdict == :skips_all_it_could_check
  expect tried("1/0 for n >= 11", paths).verdict == :skips_all_it_could_check
  expect tried("a(n/2 - 9)", paths).verdict == :skips_all_it_could_check
  expect tried("a(n - 12)", paths).verdict == :always_looks_too_far_back
}

test "the hint passes over skipped sizes, but has to leave one to check" {
  expect tried("C(n, n/2)/(n/2 + 1) + C(2, n)", paths).settles_at() == 3
  expect tried("C(n, n/2)/(n/2 + 1) + C(4, n)", paths).settles_at() is none
  expect tried("1/0", [1, 0, 0, 0, 0, 0]).settles_at() is none
}

expect tried("1^(n/2)", paths).last_agreement() == 2
expect tried("2", paths).last_agreement() is none

// All that the page says about a guess.
fn report(found: Trial) -> (Verdict, Bool, Size?, Size?, List<Value?>) {
  column = List<Value?>.filled_by(found.counts.size, size => if found.is_checked(size) {
    found.values[size]
  } else {
    none
  })

  (found.verdict, found.has_skipped(), found.last_agreement(), found.settles_at(), column)
}

test "whatever a formula does before its first size, nothing that's said about it changes" {
  set_time_limit(120s)
  first = each(1, 2, 11)
  trouble =
    each("1", "1/0", "(1/2)!", "(-1)!", "a(n)", "a(-1)", "9^9^9", "sum(j = 0..999, 1/3^4000)")

  // This sum has terms just at the sizes before the first.
  early = "sum(k = n..{first - 1}, {trouble})"
  for formula in ["C(n, n/2)/(n/2 + 1)", "C(n, n/2)/(n/2 + 1) + C(2, n)", "(n/2)!", "a(n - 4)"] {
    expect report(tried("{early} + {formula} for n >= {first}", paths))
      == report(tried("{formula} for n >= {first}", paths))
  }
}
