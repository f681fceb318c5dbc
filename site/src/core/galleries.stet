// The constructions of one size: all of them, or a run of them from a size that has too many.
import big { Nat }
import ./counts { Counts, count }
import ./finite { Finite }
import ./grammar { Construction, Rule, RuleId, builds, size_of }
import ./numbering { nth, number_is_in_range, number_of, numbers_differ }

// The list has every construction of this size exactly once, and nothing else.
pub spec fn is_complete(rules: [Rule], id: RuleId, size: Size, gallery: [Construction]) -> Bool {
  (every one in gallery { builds(rules, id, one) and size_of(one) == size })
    and (every j in 0..gallery.size {
      every i in 0..j { gallery[i] != gallery[j] }
    })
    and every one: Construction {
      if builds(rules, id, one) and size_of(one) == size { gallery.has(one) }
    }
}

// Returns none if there are more than `most`.
pub fn complete(counts: Counts, id: RuleId, size: Size, most: Size) -> List<Construction>? {
  require counts.has(id, size)
  claim (result is none) == (counts.at(id, size).value() > most)
  claim if result is some(gallery) { gallery.size == counts.at(id, size).value() }
  claim if result is some(gallery) { is_complete(counts.finite.rules, id, size, gallery) }

  if counts.at(id, size).compare(Nat.from_u64(u64(most))) > 0 { return none }
  gallery = run_from(counts, id, size, Nat.zero(), most)
  prove every one: Construction {
    if builds(counts.finite.rules, id, one) and size_of(one) == size { gallery.has(one) }
  } by {
    is_listed(counts.finite, id, size, gallery, one)
  }

  gallery
}

// The constructions that are numbered from `first` on, up to `most` of them.
pub fn run_from(
  counts: Counts,
  id: RuleId,
  size: Size,
  first: Nat,
  most: Size,
) -> List<Construction> {
  require counts.has(id, size)
  claim result.size == (counts.at(id, size).value() - first.value()).clamp(0, most)
  claim is_run(counts.finite, id, size, first.value(), result)

  var run = List<Construction>(), number = copy first
  while run.size < most and number.compare(counts.at(id, size)) < 0 {
    invariant number.value() == first.value() + run.size and run.size <= most

    run.push(nth(counts, id, size, number))
    number = number.add(Nat.from_u64(1))
  }

  run
}

pub spec fn is_run(
  finite: Finite,
  id: RuleId,
  size: Size,
  first: Int,
  run: [Construction],
) -> Bool {
  every i, one in run {
    builds(finite.rules, id, one)
      and size_of(one) == size
      and number_of(finite, id, one) == first + i
  }
}

proof fn is_listed(finite: Finite, id: RuleId, size: Size, all: [Construction], one: Construction) {
  require id < finite.rules.size,
    is_run(finite, id, size, 0, all),
    all.size == count(finite, id, size)
  claim if builds(finite.rules, id, one) and size_of(one) == size { all.has(one) }

  if builds(finite.rules, id, one) and size_of(one) == size {
    number_is_in_range(finite, id, one)
    numbers_differ(finite, id, one, all[number_of(finite, id, one)])
  }
}
