// A few constructions from a size that has no complete gallery.
import big { Nat }
import random
import ../core/galleries
import ../core/grammar { Construction, builds, size_of }
import ../core/numbering { number_of }
import ../notation/compiler { root }
import ./exhibits { Exhibit }

pub const handful_size = 12

// The constructions from one number on, or some that a seed picks.
pub type Choice = run(first: Nat) | lucky(seed: u64)

// People count from 1, so this number is one more than the construction's own.
pub data Numbered { number: Nat, construction: Construction }

// The sizes beyond the galleries that have something to draw.
pub fn sizes(exhibit: Exhibit) -> List<Size> {
  List<Size>
    .filled_by(exhibit.drawn_sizes, size => size)
    .filter(size => size >= exhibit.galleries.size and not exhibit.counts.at(root, size).is_zero())
}

pub fn handful(exhibit: Exhibit, size: Size, choice: Choice) -> List<Numbered> {
  require exhibit.counts.has(root, size)
  claim every it in result { is_numbered(exhibit, size, it) }
  claim if choice is :run(first) {
    result.size == (exhibit.counts.at(root, size).value() - first.value()).clamp(0, handful_size)
      and every i, it in result { it.number.value() == first.value() + i + 1 }
  }

  total = exhibit.counts.at(root, size)
  var found = List<Numbered>()
  for at, number in numbers(total, choice) {
    invariant if choice is :run(first) {
      found.size == (total.value() - first.value()).clamp(0, at)
        and every i, it in found { it.number.value() == first.value() + i + 1 }
    }

    if galleries.run_from(exhibit.counts, root, size, number, 1) is [construction] {
      found.push(Numbered { number: plus(number, 1), construction })
    }
  }

  found
}

// It's a construction of this size, and is shown with its own number.
pub spec fn is_numbered(exhibit: Exhibit, size: Size, it: Numbered) -> Bool {
  builds(exhibit.counts.finite.rules, root, it.construction)
    and size_of(it.construction) == size
    and it.number.value() == number_of(exhibit.counts.finite, root, it.construction) + 1
}

pub fn is_all(total: Nat) -> Bool { total.compare(Nat.from_u64(handful_size)) <= 0 }

pub fn next_run(first: Nat, total: Nat) -> Choice? {
  claim (result is none) == (first.value() + handful_size >= total.value())
  claim if result is some(choice) {
    choice is :run(next) and next.value() == first.value() + handful_size
  }

  next = plus(first, handful_size)
  if next.compare(total) < 0 { :run(next) } else { none }
}

pub fn previous_run(first: Nat) -> Choice? {
  :run(try first.checked_sub(Nat.from_u64(handful_size)))
}

fn numbers(total: Nat, choice: Choice) -> List<Nat> {
  claim if choice is :run(first) {
    result.size == handful_size
      and every i, number in result { number.value() == first.value() + i }
  }

  match choice {
    :lucky(seed) if not is_all(total) => lucky_numbers(total, seed)
    :lucky(_) => numbers(total, :run(Nat.zero()))
    :run(first) => List.filled_by(handful_size, i => plus(first, u64(i)))
  }
}

// Different numbers below the total. Each is as likely as any other, since a draw that's too large
// is thrown away.
fn lucky_numbers(total: Nat, seed: u64) -> List<Nat> {
  var rng = random.new(seed), found = List<Nat>()
  while found.size < handful_size {
    bytes = List.filled_by(total.bytes().size, _ => u8(rng.below(256)))
    number = Nat.from_bytes(bytes).low_bits(total.bit_length())
    if number.compare(total) < 0 and not found.has(number) { found.push(number) }
  }

  found.sort_with((a, b) => a.compare(b) < 0)
  found
}

fn plus(number: Nat, more: u64) -> Nat { number.add(Nat.from_u64(more)) }

test "a lucky handful has different numbers, and can have any of them" {
  var seen = Set<Nat>()
  for seed in 0..20 {
    found = lucky_numbers(Nat.from_u64(20), u64(seed))
    expect Set.of(found).size == handful_size
    for number in found { _ = seen.add(number) }
  }

  expect seen == Set.of(List.filled_by(20, n => Nat.from_u64(u64(n))))
}

test "a lucky handful is as likely to have one number as another" {
  // If a draw that's too large were wrapped round, the first 56 would come up twice as often.
  var times = List.filled(200, 0)
  for seed in 0..2000 {
    for number in lucky_numbers(Nat.from_u64(200), u64(seed)) {
      times[number.to_integer().to_int() else panic("it's below 200")] += 1
    }
  }

  // Each should come up 120 times, give or take 11.
  expect times.all(count => 75 <= count <= 165)
}
