// Counts the constructions of one object, by counting those of each goal on the way just once.
import big { Nat }
import ../core/grammar { Construction }
import ../notation/compiler { root }
import ../notation/study { max_parts }
import ./goals { Goal, Target, Way }
import ./meaning { Listing, has_exactly, is_construction_of }
import ./stretches { is_whole_object }

part proofs/charts

// Trying one way takes one step. Starting a goal takes about as long as this many.
const steps_per_goal = 10

// `fewest_parts` is the number of rules in the simplest construction. It stops just past the most
// that can be drawn, and is that too if there's no construction. Only the proof lists them `all`.
type Tally {
  count: Nat = Nat.zero(),
  fewest_parts: Int = max_parts + 1,
  all: ProofOnly<Listing> = proof_only(Listing { items: [] }),
}

pub type Chart { pub readonly target: Target, tallies: Map<Goal, Tally> }
  claim are_right(@target, @tallies)

// A goal whose first `done` ways have been counted.
type Job { goal: Goal, ways: List<Way>, done: Size, tally: Tally }

// Returns none if that would take too many steps. The jobs are kept in a list, since a long chain
// of definitions would be too deep for a recursion.
pub fn Chart.of(target: Target, most_steps: Int) -> Chart? {
  claim if result is some(chart) { identical(chart.target, target) }

  var tallies = Map<Goal, Tally>(), waiting = List<Job>()
  var job = Job.start(target, whole(target)), steps = 0
  while steps <= most_steps {
    invariant are_right(target, tallies) and job.is_right(target)
    invariant every other in waiting { other.is_right(target) }

    if job.done == job.ways.size {
      tallies[job.goal] = job.tally
      job = waiting.pop() else return Chart { target, tallies }
    } else if job.advance(target, tallies, edit steps) is some(needed) {
      waiting.push(job)
      job = Job.start(target, needed)
      steps += steps_per_goal
    }
  }

  none
}

pub fn Chart.count(self) -> Nat {
  claim has_exactly(@target.form.grammar, @target.object, result.value())

  tally = @tallies[whole(@target)]
  proof whole_is_listed(@target, tally.all)
  tally.count
}

fn whole(target: Target) -> Goal {
  Goal { id: root, from: 0, to: target.object.size, depth: 0, is_divided: false }
}

fn Job.start(target: Target, goal: Goal) -> Job {
  claim result.is_right(target)

  Job { goal, ways: target.ways(goal), done: 0, tally: Tally {} }
}

// Counts the next way, or else returns a goal that has to be counted first.
fn Job.advance(edit self, target: Target, tallies: Map<Goal, Tally>, edit steps: Int) -> Goal? {
  proved require are_right(target, tallies) and @is_right(target) and @done < @ways.size
  claim @is_right(target)

  match @ways[@done] {
    :atom(size) => @tally.add(Nat.from_u64(1), 1, proof_only(Listing { items: [:atom(size)] }))
    :wrap(inner) | :first(inner) | :second(inner) => {
      found = tallies.get(inner) else return inner
      @tally.add(found.count, found.fewest_parts + 1, proof_only(enclosed(@ways[@done], found.all)))
    }
    :pair(left, right) => {
      lefts = tallies.get(left) else return left
      if not lefts.count.is_zero() {
        rights = tallies.get(right) else return right
        @tally.add(
          lefts.count.mul(rights.count),
          lefts.fewest_parts + rights.fewest_parts + 1,
          proof_only(paired(lefts.all.items, rights.all.items)),
        )
        steps += lefts.count.limbs.size * rights.count.limbs.size / 8
      }
    }
  }

  steps += 1 + @tally.count.limbs.size / 8
  @done += 1
  none
}

fn Tally.add(edit self, count: Nat, parts: Int, all: ProofOnly<Listing>) {
  if not count.is_zero() { @count = @count.add(count) }
  @fewest_parts = min(@fewest_parts, parts)
  @all = proof_only(Listing { items: @all.items + all.items })
}

// Up to `most` constructions that are simple enough to draw. There are only fewer if that's all.
pub fn Chart.drawable(self, most: Size) -> List<Construction> {
  @within(whole(@target), most, max_parts).map(it => it.0)
}

// Up to `most` constructions that use at most `room` rules, each with the number that it uses.
fn Chart.within(self, goal: Goal, most: Size, room: Int) -> List<(Construction, Int)> {
  var found = List<(Construction, Int)>()
  if @tallies[goal].fewest_parts > room { return found }
  for way in @target.ways(goal) {
    wanted = most - found.size
    if wanted == 0 { break }
    match way {
      :atom(size) => found.push((:atom(size), 1))
      :wrap(inner) => for (one, parts) in @within(inner, wanted, room - 1) {
        found.push((:wrap(one), parts + 1))
      }
      :first(inner) => for (one, parts) in @within(inner, wanted, room - 1) {
        found.push((:first(one), parts + 1))
      }
      :second(inner) => for (one, parts) in @within(inner, wanted, room - 1) {
        found.push((:second(one), parts + 1))
      }
      :pair(left, right) => found += @pairs_within(left, right, wanted, room - 1)
    }
  }

  found
}

// The left half leaves room for the simplest right half, so no work leads to a dead end.
fn Chart.pairs_within(self, a: Goal, b: Goal, most: Size, room: Int) -> List<(Construction, Int)> {
  var found = List<(Construction, Int)>()
  if @tallies[a].count.is_zero() { return found }
  for (left, used) in @within(a, most, room - @tallies[b].fewest_parts) {
    for (right, parts) in @within(b, most - found.size, room - used) {
      found.push((:pair(left, right), used + parts + 1))
    }
  }

  found
}
