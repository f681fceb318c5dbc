// A few constructions from a size that has no complete gallery.
import big { Nat }
import random
import ../core/galleries
import ../core/grammar { Construction }
import ../notation/compiler { root }
import ./exhibits { Exhibit }

pub const handful_size = 12

// The constructions from one number on, or some that a seed picks.
pub type Choice = run(first: Nat) | lucky(seed: u64)

// People count from 1, so this number is one more than the construction's own.
pub data Numbered { number: Nat, construction: Construction }

// The sizes beyond the galleries that have something to draw.
pub fn sizes(exhibit: Exhibit) -> List<Size> {
  List<Size>
    .filled_by(exhibit.drawn_sizes, size => size)
    .filter(size => size >= exhibit.galleries.size and not exhibit.counts.at(root, size).is_zero())
}

pub fn handful(exhibit: Exhibit, size: Size, choice: Choice) -> List<Numbered> {
  total = exhibit.counts.at(root, size)
  var found = List<Numbered>()
  for number in numbers(total, choice) {
    for construction in galleries.run_from(exhibit.counts, root, size, number, 1) {
      found.push(Numbered { number: plus(number, 1), construction })
    }
  }

  found
}

pub fn is_all(total: Nat) -> Bool { total.compare(Nat.from_u64(handful_size)) <= 0 }

pub fn next_run(first: Nat, total: Nat) -> Choice? {
  next = plus(first, handful_size)
  if next.compare(total) < 0 { :run(next) } else { none }
}

pub fn previous_run(first: Nat) -> Choice? {
  :run(try first.checked_sub(Nat.from_u64(handful_size)))
}

fn numbers(total: Nat, choice: Choice) -> List<Nat> {
  match choice {
    :lucky(seed) if not is_all(total) => lucky_numbers(total, seed)
    :lucky(_) => numbers(total, :run(Nat.zero()))
    :run(first) => List.filled_by(handful_size, i => plus(first, u64(i)))
  }
}

// Different numbers below the total. Each is as likely as any other, since a draw that's too large
// is thrown away.
fn lucky_numbers(total: Nat, seed: u64) -> List<Nat> {
  var rng = random.new(seed), found = List<Nat>()
  while found.size < handful_size {
    bytes = List.filled_by(total.bytes().size, _ => u8(rng.below(256)))
    number = Nat.from_bytes(bytes).low_bits(total.bit_length())
    if number.compare(total) < 0 and not found.has(number) { found.push(number) }
  }

  found.sort_with((a, b) => a.compare(b) < 0)
  found
}

fn plus(number: Nat, more: u64) -> Nat { number.add(Nat.from_u64(more)) }

test "a lucky handful has different numbers, and can have any of them" {
  var seen = Set<Nat>()
  for seed in 0..20 {
    found = lucky_numbers(Nat.from_u64(20), u64(seed))
    expect Set.of(found).size == handful_size
    for number in found { _ = seen.add(number) }
  }

  expect seen == Set.of(List.filled_by(20, n => Nat.from_u64(u64(n))))
}
