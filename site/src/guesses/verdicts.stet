// Sums up how a guess stands at each size. There is no verdict that says a guess is right, only one
// that says which sizes it agreed at.
import big { Nat }
import ./formulas { Guess }
import ./meaning { meaning_at }
import ./standings { Standing, are_standings_of, is_excused, is_right }
import ./values { Value }

// A formula often misses just the first few sizes. One that misses more is probably wrong.
const latest_start_to_hint = 4

// The first and last sizes where a guess is right. Any between them are right too, or skipped.
pub data Agreement { first: Size, last: Size }

pub type Verdict =
  // These three had no size to check. In the last, some were skipped, and any others were starting
  // values.
  | begins_too_late
  | always_looks_too_far_back
  | skips_all_it_could_check
  | agrees(Agreement)
  // It's first wrong at `size`, where it has `value`, and may have agreed before that.
  | breaks(size: Size, value: Value, before: Agreement?)

pub type Attempt = blank | unreadable(Text) | tried(Trial)

pub type Trial {
  pub readonly guess: Guess,
  pub readonly counts: List<Nat>,
  pub readonly standings: List<Standing>,
  pub readonly verdict: Verdict,
}
  claim are_standings_of(@guess, @counts, @standings)
  claim is_verdict_on(@standings, @verdict)

// Reads what was typed, and tries it against the counts.
pub fn try_guess(typed: Str, counts: [Nat]) -> Attempt {
  claim (result is :blank) == typed.is_blank()
  claim if not typed.is_blank() and formulas.parse(typed) returns guess {
    result is :tried(found) and found.guess == guess and found.counts == counts
  }

  claim if result is :tried(_) { formulas.parse(typed) succeeds }

  if typed.is_blank() { return :blank }
  guess = formulas.parse(typed) catch problem { return :unreadable(problem.message) }
  :tried(Trial.of(guess, counts))
}

pub fn Trial.of(guess: Guess, counts: [Nat]) -> Trial {
  claim result.guess == guess and result.counts == counts

  // The only sizes that aren't checked are those that the guess leaves out, a recurrence's starting
  // values, and those that are skipped.
  claim every size, standing in result.standings {
    if not standing.is_checked() {
      size < guess.first_size
        or meaning_at(guess.formula, counts, size) fails :looks_too_far_back
        or is_excused(guess, counts, size)
    }
  }

  all = standings.standings(guess, counts)
  Trial { guess, counts, verdict: verdict_on(all), standings: all }
}

fn verdict_on(all: [Standing]) -> Verdict {
  claim is_verdict_on(all, result)

  var so_far: Agreement? = none
  for size, standing in all {
    if standing is :wrong(value) { return :breaks(size, value, so_far) }
    if standing is :right {
      so_far = Agreement { first: so_far?.first else size, last: size }
    }
  }

  if so_far is some(agreement) { :agrees(agreement) } else { why_nothing_was_checked(all) }
}

fn why_nothing_was_checked(all: [Standing]) -> Verdict {
  if all.any(it => it is :skipped) { return :skips_all_it_could_check }
  if all.any(it => it is :starting_value) { :always_looks_too_far_back } else { :begins_too_late }
}

pub fn Trial.has_skipped(self) -> Bool {
  claim result == any standing in @standings { standing is :skipped }

  @standings.any(it => it is :skipped)
}

// If the guess is only wrong at a few of the first sizes, this is the size after those. It has to
// be right at some later one, or starting there would check nothing.
pub fn Trial.settles_at(self) -> Size? {
  claim every start: Size {
    (result == start) == (start < min(5, @counts.size / 2) and is_right_from(@standings, start))
  }

  last_wrong = try @standings.find_last_where(it => it is :wrong(_))
  start = last_wrong + 1

  // Being right at only the last few of a short list of counts would mean little.
  leaves_most_sizes = start < @counts.size / 2
  if start > latest_start_to_hint or not leaves_most_sizes { return none }
  if @standings[start..].any(it => it is :right) { start } else { none }
}

spec fn is_verdict_on(all: [Standing], verdict: Verdict) -> Bool {
  match verdict {
    :begins_too_late => every it in all { it is :too_early }
    :always_looks_too_far_back => (every it in all { it is :too_early | :starting_value })
      and any it in all { it is :starting_value }
    :skips_all_it_could_check => is_agreement_below(all, all.size, none)
      and any it in all { it is :skipped }
    :agrees(agreement) => is_agreement_below(all, all.size, agreement)
    :breaks(size, value, before) =>
      size < all.size and all[size] == :wrong(value) and is_agreement_below(all, size, before)
  }
}

// No size below `end` is wrong, and the agreement names the first and last that are right, if any
// is.
spec fn is_agreement_below(all: [Standing], end: Size, agreement: Agreement?) -> Bool {
  require end <= all.size

  (every size in 0..end { all[size] is not :wrong(_) }) and match agreement {
    none => every size in 0..end { all[size] is not :right }
    some(Agreement { first, last }) => first <= last < end
      and all[first] is :right
      and all[last] is :right
      and every size in 0..end { first <= size <= last or all[size] is not :right }
  }
}

// The guess is wrong just before `start` and never again, and is right at some later size.
spec fn is_right_from(all: [Standing], start: Int) -> Bool {
  0 < start < all.size
    and all[start - 1] is :wrong(_)
    and (every size in start..all.size { all[size] is :right | :skipped })
    and any size in start..all.size { all[size] is :right }
}

// What must never happen: a right guess is told that it differs, or a wrong one that it agrees.
pub proof fn verdict_is_fair(found: Trial, size: Size) {
  require size < found.counts.size

  spec is_equal = is_right(found.guess, found.counts, size)
  spec is_fine = is_equal or is_excused(found.guess, found.counts, size)
  claim if found.verdict is :agrees(agreed) and agreed.first <= size { is_fine }
  claim if found.verdict is :breaks(at, _, some(agreed)) and agreed.first <= size < at { is_fine }
  claim if found.verdict is :breaks(at, value, _) and size == at and is_fine {
    value is :missing(trouble) and trouble.is_limit
  }

  // Both of the sizes that are named were really compared, and no later one could have been.
  claim if found.verdict is :agrees(agreed) | :breaks(_, _, some(agreed))
      and (size == agreed.first or size == agreed.last) {
    is_equal
  }

  claim if found.verdict is :agrees(agreed) and size > agreed.last {
    is_excused(found.guess, found.counts, size)
  }
}

// Nor must skipping ever hide a size that has objects, or a number that the guess gives.
pub proof fn skipping_hides_nothing(found: Trial, size: Size) {
  require size < found.counts.size

  spec exact = meaning_at(found.guess.formula, found.counts, size)
  spec could_be_compared = found.counts[size].value() > 0 or exact succeeds
  claim if could_be_compared { found.standings[size] is not :skipped }
  claim if could_be_compared and size >= found.guess.first_size {
    found.standings[size].is_checked() or exact fails :looks_too_far_back
  }
}
