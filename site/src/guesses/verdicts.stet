// Compares a guess with the counts. There is no verdict that says a guess is right, only one that
// says which sizes it agreed at.
import big { Nat }
import ./formulas { Guess }
import ./meaning { meaning_at }
import ./ratios { Ratio }
import ./values { Value, is_value_at }

pub type Verdict =
  // These three had no size to check. In the last, some were skipped, and any others were starting
  // values.
  | begins_too_late
  | always_looks_too_far_back
  | skips_all_it_could_check
  // Both of these pass over the sizes that are skipped, so `last` is the last that was compared.
  | agrees(first: Size, last: Size)
  // It agrees from `first` until just before `size`, and not there.
  | breaks(first: Size, size: Size)

pub type Attempt = blank | unreadable(Text) | tried(Trial)

pub type Trial {
  pub readonly guess: Guess,
  pub readonly counts: List<Nat>,
  pub readonly values: List<Value>,
  pub readonly verdict: Verdict,
}
  claim @values.size == @counts.size
  claim every size, value in @values { is_value_at(@guess, @counts, size, value) }
  claim match @verdict {
    :begins_too_late => @guess.first_size >= @counts.size
    :always_looks_too_far_back => @guess.first_size < @counts.size
      and every size in @guess.first_size..@counts.size {
        @values[size] is :missing(:looks_too_far_back)
      }
    :skips_all_it_could_check => any size in @guess.first_size..@counts.size {
      can_skip(@values[size], @counts[size])
    }
    :agrees(first, last) => first <= last < @counts.size
      and is_match(@values[last], @counts[last])
      and (every size in first..last { passes(@values[size], @counts[size]) })
      and every size in last + 1..@counts.size { can_skip(@values[size], @counts[size]) }
    :breaks(first, at) => first <= at < @counts.size
      and @values[at] is not :unasked
      and not passes(@values[at], @counts[at])
      and every size in first..at { passes(@values[size], @counts[size]) }
  }
  // Checking begins at the first size that the guess is about, and that's neither a starting value
  // nor skipped.
  claim match @verdict {
    :begins_too_late | :always_looks_too_far_back
      | :skips_all_it_could_check => every size in 0..@values.size {
        is_left_out(@guess, size, @values[size], @counts[size])
      }
    :agrees(first, _) | :breaks(first, _) => first < @values.size
      and not is_left_out(@guess, first, @values[first], @counts[first])
      and every size in 0..first { is_left_out(@guess, size, @values[size], @counts[size]) }
  }

pub spec fn is_left_out(guess: Guess, size: Size, value: Value, count: Nat) -> Bool {
  size < guess.first_size or value is :missing(:looks_too_far_back) or can_skip(value, count)
}

// The rule for skipping, in terms of what the formula means and not of what was worked out.
pub spec fn is_excused(found: Trial, size: Size) -> Bool {
  require size < found.counts.size

  found.counts[size].value() == 0
    and meaning_at(found.guess.formula, found.counts, size) fails reason
    and reason is :not_whole | :divides_by_zero | :negative_factorial
}

// What must never happen: a right guess is told that it differs, or a wrong one that it agrees.
pub proof fn verdict_is_fair(found: Trial, size: Size) {
  require size < found.counts.size

  spec is_right = meaning_at(found.guess.formula, found.counts, size) returns exact
    and exact.equals(Ratio { top: found.counts[size].value() })
  spec is_fine = is_right or is_excused(found, size)
  claim if found.verdict is :agrees(first, _) and first <= size { is_fine }
  claim if found.verdict is :breaks(first, at) and first <= size < at { is_fine }
  claim if found.verdict is :breaks(_, at) and size == at and is_fine {
    found.values[size] is :missing(trouble) and trouble.is_limit
  }

  // Both of the sizes that are named were really compared, and no later one could have been.
  claim if found.verdict is :agrees(first, last) and (size == first or size == last) { is_right }
  claim if found.verdict is :agrees(_, last) and size > last { is_excused(found, size) }
}

// Nor must skipping ever hide a size that has objects, or a number that the guess gives.
pub proof fn skipping_hides_nothing(found: Trial, size: Size) {
  require size < found.counts.size

  spec could_be_compared =
    found.counts[size].value() > 0 or meaning_at(found.guess.formula, found.counts, size) succeeds
  claim if could_be_compared { not found.skips(size) }
  claim if could_be_compared and size >= found.guess.first_size {
    found.is_checked(size) or found.values[size] is :missing(:looks_too_far_back)
  }
}

// Reads what was typed, and compares it with the counts.
pub fn try_guess(typed: Str, counts: [Nat]) -> Attempt {
  claim (result is :blank) == typed.is_blank()
  claim if not typed.is_blank() and formulas.parse(typed) returns guess {
    result is :tried(found) and found.guess == guess and found.counts == counts
  }

  claim if result is :tried(_) { formulas.parse(typed) succeeds }

  if typed.is_blank() { return :blank }
  guess = formulas.parse(typed) catch problem { return :unreadable(problem.message) }
  :tried(Trial.of(guess, counts))
}

// The only sizes that aren't checked are those that the guess leaves out, a recurrence's starting
// values, and those that are skipped.
pub fn Trial.of(guess: Guess, counts: [Nat]) -> Trial {
  claim result.guess == guess and result.counts == counts
  claim every size in 0..counts.size {
    if not result.is_checked(size) {
      size < guess.first_size
        or result.values[size] is :missing(:looks_too_far_back)
        or is_excused(result, size)
    }
  }

  found = values.values(guess, counts)
  var first = guess.first_size, has_skipped = false
  while first < counts.size {
    if can_skip(found[first], counts[first]) {
      has_skipped = true
    } else if found[first] is not :missing(:looks_too_far_back) {
      break
    }

    first += 1
  }

  if first >= counts.size {
    verdict: Verdict = if guess.first_size >= counts.size {
      :begins_too_late
    } else if has_skipped {
      :skips_all_it_could_check
    } else {
      :always_looks_too_far_back
    }

    return Trial { guess, counts, values: found, verdict }
  }

  var last = first
  for size in first..counts.size {
    invariant size == last == first
      or (first <= last < size and is_match(found[last], counts[last]))
    invariant every later in last + 1..size { can_skip(found[later], counts[later]) }

    if is_match(found[size], counts[size]) {
      last = size
    } else if not can_skip(found[size], counts[size]) {
      return Trial { guess, counts, values: found, verdict: :breaks(first, size) }
    }
  }

  Trial { guess, counts, values: found, verdict: :agrees(first, last) }
}

pub fn Trial.is_checked(self, size: Size) -> Bool {
  @verdict is :agrees(first, _) | :breaks(first, _) and size >= first and not @skips(size)
}

// A size before the guess begins isn't skipped in this way, since the guess isn't about it.
pub fn Trial.skips(self, size: Size) -> Bool {
  require size < @counts.size
  claim if result { is_excused(self, size) }

  size >= @guess.first_size and can_skip(@values[size], @counts[size])
}

pub fn Trial.has_skipped(self) -> Bool {
  claim result == any size in 0..@counts.size { @skips(size) }

  for size in 0..@counts.size {
    if @skips(size) { return true }
  }

  false
}

// The last size where a wrong guess equals the count, before it goes wrong.
pub fn Trial.last_agreement(self) -> Size? {
  claim if @verdict is :breaks(first, at) {
    match result {
      some(last) => first <= last < at
        and is_match(@values[last], @counts[last])
        and every size in last + 1..at { @skips(size) }
      none => first == at
    }
  }

  :breaks(first, at) = @verdict else return none
  for size in reverse first..at {
    if is_match(@values[size], @counts[size]) { return size }
  }

  none
}

// If the guess is only wrong at a few of the first sizes, this is the size after those. It has to
// be right at some later one, or starting there would check nothing.
pub fn Trial.settles_at(self) -> Size? {
  claim if result is some(start) { is_right_from(self, start) }
  claim every start in 1..min(5, @counts.size / 2) {
    if @verdict is :breaks(_, _) and is_right_from(self, start) { result == start }
  }

  if @verdict is not :breaks(_, _) { return none }
  var size = @counts.size, has_matched = false
  while size > 0 and passes(@values[size - 1], @counts[size - 1]) {
    invariant has_matched
      == any later in size..@counts.size { is_match(@values[later], @counts[later]) }

    size -= 1
    if is_match(@values[size], @counts[size]) { has_matched = true }
  }

  if has_matched and size <= 4 and size < @counts.size / 2 { size } else { none }
}

// The guess is wrong just before `start` and never again, and isn't skipped at all the later sizes.
pub spec fn is_right_from(found: Trial, start: Int) -> Bool {
  0 < start < found.counts.size
    and not passes(found.values[start - 1], found.counts[start - 1])
    and (every size in start..found.counts.size { passes(found.values[size], found.counts[size]) })
    and any size in start..found.counts.size { is_match(found.values[size], found.counts[size]) }
}

pub fn is_match(value: Value, count: Nat) -> Bool { value is :number(x) and x.equals(count) }

fn can_skip(value: Value, count: Nat) -> Bool {
  count.is_zero() and value is :missing(:not_whole | :divides_by_zero | :negative_factorial)
}

fn passes(value: Value, count: Nat) -> Bool { is_match(value, count) or can_skip(value, count) }
