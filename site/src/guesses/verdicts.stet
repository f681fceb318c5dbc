// Compares a guess with the counts. There is no verdict that says a guess is right, only one that
// says which sizes it agreed at.
import big { Nat }
import ./formulas { Guess }
import ./meaning { meaning_at }
import ./ratios { Ratio }
import ./values { Value, is_value_at }

pub type Verdict =
  // These two had no size to check.
  | begins_too_late
  | always_looks_too_far_back
  | agrees(first: Size, last: Size)
  // It agrees from `first` until just before `size`, and not there.
  | breaks(first: Size, size: Size)

pub type Attempt = blank | unreadable(Text) | compared(Comparison)

pub type Comparison {
  pub readonly guess: Guess,
  pub readonly counts: List<Nat>,
  pub readonly values: List<Value>,
  pub readonly verdict: Verdict,
}
  claim @values.size == @counts.size
  claim every size, value in @values { is_value_at(@guess.formula, @counts, size, value) }
  claim match @verdict {
    :begins_too_late => @guess.first_size >= @counts.size
    :always_looks_too_far_back => @guess.first_size < @counts.size
    :agrees(first, last) => first <= last
      and last + 1 == @counts.size
      and every size in first..=last { is_match(@values[size], @counts[size]) }
    :breaks(first, at) => first <= at < @counts.size
      and not is_match(@values[at], @counts[at])
      and every size in first..at { is_match(@values[size], @counts[size]) }
  }
  // Checking begins at the first size that the guess is about and that isn't a starting value.
  claim match @verdict {
    :begins_too_late | :always_looks_too_far_back => every size in 0..@values.size {
      is_left_out(@guess, size, @values[size])
    }
    :agrees(first, _) | :breaks(first, _) => first < @values.size
      and not is_left_out(@guess, first, @values[first])
      and every size in 0..first { is_left_out(@guess, size, @values[size]) }
  }

pub spec fn is_left_out(guess: Guess, size: Size, value: Value) -> Bool {
  size < guess.first_size or value is :missing(:looks_too_far_back)
}

// What must never happen: a right guess is told that it differs, or a wrong one that it agrees.
pub proof fn verdict_is_fair(found: Comparison, size: Size) {
  require size < found.counts.size

  spec is_right = meaning_at(found.guess.formula, found.counts, size) returns exact
    and exact.equals(Ratio { top: found.counts[size].value() })
  claim if found.verdict is :agrees(first, _) and first <= size { is_right }
  claim if found.verdict is :breaks(first, at) and first <= size < at { is_right }
  claim if found.verdict is :breaks(_, at) and size == at and is_right {
    found.values[size] is :missing(trouble) and trouble.is_limit
  }
}

// Reads what was typed, and compares it with the counts.
pub fn try_guess(typed: Str, counts: [Nat]) -> Attempt {
  claim (result is :blank) == typed.is_blank()
  claim if not typed.is_blank() and formulas.parse(typed) returns guess {
    result is :compared(found) and found.guess == guess and found.counts == counts
  }

  claim if result is :compared(_) { formulas.parse(typed) succeeds }

  if typed.is_blank() { return :blank }
  guess = formulas.parse(typed) catch problem { return :unreadable(problem.message) }
  :compared(Comparison.of(guess, counts))
}

// The only sizes that aren't checked are those that the guess leaves out, and a recurrence's
// starting values.
pub fn Comparison.of(guess: Guess, counts: [Nat]) -> Comparison {
  claim result.guess == guess and result.counts == counts
  claim every size in 0..counts.size {
    if not result.is_checked(size) {
      size < guess.first_size or result.values[size] is :missing(:looks_too_far_back)
    }
  }

  found = values.values(guess.formula, counts)
  var first = guess.first_size
  while found.get(first) is some(:missing(:looks_too_far_back)) { first += 1 }
  if first >= counts.size {
    verdict: Verdict = if guess.first_size >= counts.size {
      :begins_too_late
    } else {
      :always_looks_too_far_back
    }

    return Comparison { guess, counts, values: found, verdict }
  }

  for size in first..counts.size {
    if not is_match(found[size], counts[size]) {
      return Comparison { guess, counts, values: found, verdict: :breaks(first, size) }
    }
  }

  Comparison { guess, counts, values: found, verdict: :agrees(first, counts.size - 1) }
}

pub fn Comparison.is_checked(self, size: Size) -> Bool {
  @verdict is :agrees(first, _) | :breaks(first, _) and size >= first
}

// If the guess is only wrong at a few of the first sizes, this is the size after those.
pub fn Comparison.settles_at(self) -> Size? {
  claim if result is some(start) {
    start < @counts.size
      and every size in start..@counts.size { is_match(@values[size], @counts[size]) }
  }

  if @verdict is not :breaks(_, _) { return none }
  var size = @counts.size
  while size > 0 and is_match(@values[size - 1], @counts[size - 1]) { size -= 1 }
  if size <= 4 and size < @counts.size / 2 { size } else { none }
}

pub fn is_match(value: Value, count: Nat) -> Bool { value is :number(x) and x.equals(count) }
