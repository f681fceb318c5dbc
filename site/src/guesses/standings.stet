// Decides what becomes of a guess at each size: whether it's right, wrong or left out, and why.
import big { Nat }
import ./formulas { Guess }
import ./meaning { meaning_at }
import ./ratios { Ratio }
import ./values { Value, is_value_at }

pub type Standing =
  // These three are left out. The first comes before the guess's `for n >= …`.
  | too_early
  // A recurrence needs a count from before size 0, and no earlier size was checked.
  | starting_value
  // There are no objects, and the guess has no value.
  | skipped
  // These two are checked.
  | right
  | wrong(Value)

pub fn Standing.is_checked(self) -> Bool { self is :right | :wrong(_) }

pub fn standings(guess: Guess, counts: [Nat]) -> List<Standing> {
  claim are_standings_of(guess, counts, result)

  var all = List.filled(min(guess.first_size, counts.size), Standing.too_early), has_checked = false
  for i, value in values.values(guess, counts) {
    invariant all.size == min(guess.first_size, counts.size) + i
    invariant has_checked == any earlier in all { earlier is :right | :wrong(_) }

    standing = standing_of(value, counts[guess.first_size + i], has_checked)
    if standing.is_checked() { has_checked = true }
    all.push(standing)
  }

  all
}

fn standing_of(value: Value, count: Nat, has_checked: Bool) -> Standing {
  match value {
    :number(x) if x.equals(count) => :right
    :missing(:looks_too_far_back) if not has_checked => :starting_value
    :missing(:not_whole | :divides_by_zero | :negative_factorial) if count.is_zero() => :skipped
    else => :wrong(value)
  }
}

// The rest says the same in terms of what the formula means, and not of what was worked out.
pub spec fn are_standings_of(guess: Guess, counts: [Nat], all: [Standing]) -> Bool {
  all.size == counts.size
    and (every size, standing in all { is_standing_at(guess, counts, size, standing) })
    and starts_once(all)
}

spec fn is_standing_at(guess: Guess, counts: [Nat], size: Size, standing: Standing) -> Bool {
  require size < counts.size

  (standing is :too_early) == (size < guess.first_size) and match standing {
    :too_early => true
    :starting_value => meaning_at(guess.formula, counts, size) fails :looks_too_far_back
    :skipped => is_excused(guess, counts, size)
    :right => is_right(guess, counts, size)
    :wrong(value) => is_value_at(guess, counts, size, value)
      and if is_right(guess, counts, size) or is_excused(guess, counts, size) {
        value is :missing(trouble) and trouble.is_limit
      }
  }
}

// Looking too far back is a starting value until a size has been checked, and a mistake after that.
spec fn starts_once(all: [Standing]) -> Bool {
  every size, standing in all {
    if standing is :starting_value | :wrong(:missing(:looks_too_far_back)) {
      (standing is :wrong(_)) == any earlier in 0..size { all[earlier] is :right | :wrong(_) }
    }
  }
}

pub spec fn is_right(guess: Guess, counts: [Nat], size: Size) -> Bool {
  require size < counts.size

  meaning_at(guess.formula, counts, size) returns exact
    and exact.equals(Ratio { top: counts[size].value() })
}

pub spec fn is_excused(guess: Guess, counts: [Nat], size: Size) -> Bool {
  require size < counts.size

  counts[size].value() == 0
    and meaning_at(guess.formula, counts, size) fails reason
    and reason is :not_whole | :divides_by_zero | :negative_factorial
}
