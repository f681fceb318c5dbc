// Counts the constructions of one object, by counting those of each goal on the way just once.
import big { Nat }
import ../notation/compiler { root }
import ./goals { Goal, Target, Way }

// Trying one way takes one step. Starting a goal takes about as long as this many.
const steps_per_goal = 4

type Tally { count: Nat }

pub type Chart { pub readonly target: Target, tallies: Map<Goal, Tally> }

// A goal whose first `done` ways have been counted.
type Job { goal: Goal, ways: List<Way>, done: Size, tally: Tally }

// Returns none if that would take too many steps. The jobs are kept in a list, since a long chain
// of definitions would be too deep for a recursion.
pub fn Chart.of(target: Target, most_steps: Int) -> Chart? {
  var tallies = Map<Goal, Tally>(), waiting = List<Job>()
  var job = Job.start(target, whole(target)), steps = 0
  while steps <= most_steps {
    if job.done == job.ways.size {
      tallies[job.goal] = job.tally
      job = waiting.pop() else return Chart { target, tallies }
    } else if job.advance(tallies, edit steps) is some(needed) {
      waiting.push(job)
      job = Job.start(target, needed)
      steps += steps_per_goal
    }
  }

  none
}

pub fn Chart.count(self) -> Nat { @tallies[whole(@target)].count }

fn whole(target: Target) -> Goal {
  Goal { id: root, from: 0, to: target.object.size, depth: 0, is_divided: false }
}

fn Job.start(target: Target, goal: Goal) -> Job {
  Job { goal, ways: target.ways(goal), done: 0, tally: Tally { count: Nat.zero() } }
}

// Counts the next way, or else returns a goal that has to be counted first.
fn Job.advance(edit self, tallies: Map<Goal, Tally>, edit steps: Int) -> Goal? {
  match @ways[@done] {
    :atom(_) => @tally.add(Nat.from_u64(1))
    :wrap(inner) | :first(inner) | :second(inner) => {
      found = tallies.get(inner) else return inner
      @tally.add(found.count)
    }
    :pair(left, right) => {
      lefts = tallies.get(left) else return left
      if not lefts.count.is_zero() {
        rights = tallies.get(right) else return right
        @tally.add(lefts.count.mul(rights.count))
        steps += lefts.count.limbs.size * rights.count.limbs.size / 8
      }
    }
  }

  steps += 1 + @tally.count.limbs.size / 8
  @done += 1
  none
}

fn Tally.add(edit self, count: Nat) {
  if not count.is_zero() { @count = @count.add(count) }
}
