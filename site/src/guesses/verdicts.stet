// Compares a guess with the counts. There is no verdict that says a guess is right, only one that
// says which sizes it agreed at.
import big { Nat }
import ./formulas { Guess }
import ./values { Value }

pub type Verdict =
  | nothing_to_check
  | agrees(first: Size, last: Size)
  // It agrees from `first` until just before `size`, and not there.
  | breaks(first: Size, size: Size)

pub type Comparison {
  pub readonly counts: List<Nat>,
  pub readonly values: List<Value>,
  pub readonly verdict: Verdict,
}
  claim @values.size == @counts.size
  claim match @verdict {
    :nothing_to_check => true
    :agrees(first, last) => first <= last
      and last + 1 == @counts.size
      and every size in first..=last { is_match(@values[size], @counts[size]) }
    :breaks(first, at) => first <= at < @counts.size
      and not is_match(@values[at], @counts[at])
      and every size in first..at { is_match(@values[size], @counts[size]) }
  }

// The only sizes that aren't checked are those that the guess leaves out, and a recurrence's
// starting values.
pub fn Comparison.of(guess: Guess, counts: [Nat]) -> Comparison {
  claim result.counts == counts
  claim every size in 0..counts.size {
    if not result.is_checked(size) {
      size < guess.first_size or result.values[size] is :missing(:looks_too_far_back)
    }
  }

  found = values.values(guess.formula, counts)
  var first = guess.first_size
  while found.get(first) is some(:missing(:looks_too_far_back)) { first += 1 }
  if first >= counts.size {
    return Comparison { counts, values: found, verdict: :nothing_to_check }
  }

  for size in first..counts.size {
    if not is_match(found[size], counts[size]) {
      return Comparison { counts, values: found, verdict: :breaks(first, size) }
    }
  }

  Comparison { counts, values: found, verdict: :agrees(first, counts.size - 1) }
}

pub fn Comparison.is_checked(self, size: Size) -> Bool {
  @verdict is :agrees(first, _) | :breaks(first, _) and size >= first
}

// If the guess is only wrong at a few of the first sizes, this is the size after those.
pub fn Comparison.settles_at(self) -> Size? {
  if @verdict is not :breaks(_, _) { return none }
  var size = @counts.size
  while size > 0 and is_match(@values[size - 1], @counts[size - 1]) { size -= 1 }
  if size <= 4 and size < @counts.size / 2 { size } else { none }
}

pub fn is_match(value: Value, count: Nat) -> Bool { value is :number(x) and x.equals(count) }
