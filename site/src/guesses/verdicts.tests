import ./formulas

fn tried(typed: Str, counts: [u64]) -> Trial {
  Trial.of(formulas.parse(typed), counts.map(count => Nat.from_u64(count)))
}

fn between(first: Size, last: Size) -> Agreement { Agreement { first, last } }

// Where a guess that breaks agreed, and the size where it's first wrong.
fn breaking(found: Trial) -> (Agreement?, Size) {
  :breaks(size, _, before) = found.verdict else panic("the guess doesn't break")
  (before, size)
}

const regions: List<u64> = [1, 2, 4, 8, 16, 31]
const fibonacci: List<u64> = [1, 1, 2, 3, 5, 8]

expect tried("2^n", regions[..5]).verdict == :agrees(between(0, 4))
expect breaking(tried("2^n", regions)) == (between(0, 4), 5)
expect tried("a(n-1) + a(n-2)", fibonacci).verdict == :agrees(between(2, 5))
expect breaking(tried("n for n >= 1", fibonacci)) == (between(1, 3), 4)
expect tried("n for n >= 6", fibonacci).verdict == :begins_too_late
expect tried("a(n - 6)", fibonacci).verdict == :always_looks_too_far_back

test "a near miss, a wrong sign or a missing value never agrees" {
  for typed in ["1 + 1/10^40", "-1", "1/2", "0/0", "a(n)"] {
    expect breaking(tried(typed, [1])) == (none, 0)
  }

  expect breaking(tried("a(0) + 0 a(2 - n) for n >= 2", [1, 1, 1, 1])) == (between(2, 2), 3)
}

expect tried("2^(n-1)", [1, 1, 2, 4, 8, 16]).settles_at() == 1
expect tried("2^n", regions).settles_at() is none

const paths: List<u64> = [1, 0, 1, 0, 2, 0, 5, 0, 14, 0, 42, 0]

test "a size with no objects is skipped for three reasons, and for no other" {
  for typed in ["1^(n/2)", "1/(n-1)^2", "((n-1)^2 - 1)!"] {
    found = tried(typed, [1, 0, 1])
    expect found.verdict == :agrees(between(0, 2)) and found.has_skipped()
    expect found.standings == [:right, :skipped, :right]
    expect breaking(tried(typed, [1, 1, 1])) == (between(0, 0), 1)
  }

  // These look ahead, look too far back, are too large and give a fraction, each at size 1 alone.
  for term in ["a(1)", "a(-1)", "9^9^9", "1/2"] {
    found = tried("1 - n + sum(k = 1..n, {term})", [1, 0])
    expect breaking(found) == (between(0, 0), 1) and not found.has_skipped()
  }
}

test "skipping alone never agrees" {
  expect tried("1/0", [0, 0, 0]).verdict == :skips_all_it_could_check
  expect tried("1/0 for n >= 11", paths).verdict == :skips_all_it_could_check
  expect tried("a(n/2 - 9)", paths).verdict == :skips_all_it_could_check
  expect tried("a(n - 12)", paths).verdict == :always_looks_too_far_back
}

test "the hint passes over skipped sizes, but has to leave one to check" {
  expect tried("C(n, n/2)/(n/2 + 1) + C(2, n)", paths).settles_at() == 3
  expect tried("C(n, n/2)/(n/2 + 1) + C(4, n)", paths).settles_at() is none
  expect tried("1/0", [1, 0, 0, 0, 0, 0]).settles_at() is none
}

expect breaking(tried("1^(n/2)", paths)) == (between(0, 2), 4)
expect breaking(tried("2", paths)) == (none, 0)

test "a size is too early, a starting value or skipped, or else it's right or wrong" {
  expect tried("1^(n/2) + a(n - 4) for n >= 2", paths).standings[..7]
    is [:too_early, :too_early, :starting_value, :skipped, :right, :skipped, :wrong(:number(_))]
}

// All that the page says about a guess.
fn report(found: Trial) -> (Verdict, Bool, Size?, List<Standing>) {
  (found.verdict, found.has_skipped(), found.settles_at(), found.standings)
}

test "whatever a formula does before its first size, nothing that's said about it changes" {
  set_time_limit(120s)
  first = each(1, 2, 11)
  trouble =
    each("1", "1/0", "(1/2)!", "(-1)!", "a(n)", "a(-1)", "9^9^9", "sum(j = 0..999, 1/3^4000)")

  // This sum has terms just at the sizes before the first.
  early = "sum(k = n..{first - 1}, {trouble})"
  for formula in ["C(n, n/2)/(n/2 + 1)", "C(n, n/2)/(n/2 + 1) + C(2, n)", "(n/2)!", "a(n - 4)"] {
    expect report(tried("{early} + {formula} for n >= {first}", paths))
      == report(tried("{formula} for n >= {first}", paths))
  }
}
