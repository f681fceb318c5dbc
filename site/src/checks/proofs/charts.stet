part of charts

// Each goal's list has each construction that meets it once, and is as long as its count says.
spec fn are_right(target: Target, tallies: Map<Goal, Tally>) -> Bool {
  every goal, tally in tallies {
    tally.all.items.size == tally.count.value() and lists(target, goal, tally.all)
  }
}

spec fn lists(target: Target, goal: Goal, all: Listing) -> Bool {
  every one: Construction {
    all.items.count_of(one) == if target.meets(goal, one) { 1 } else { 0 }
  }
}

spec fn Job.is_right(self, target: Target) -> Bool {
  @done <= @ways.size
    and target.are_ways(@goal, @ways)
    and @tally.all.items.size == @tally.count.value()
    and every one: Construction {
      @tally.all.items.count_of(one) == @ways[..@done].count(way => target.goes(way, one))
    }
}

// Puts each construction inside the step that a way with one goal takes.
spec fn enclosed(way: Way, all: Listing) -> Listing {
  decreases all.items.size
  claim result.items.size == all.items.size
  claim every one: Construction {
    result.items.count_of(one) == match (way, one) {
      (:first(_), :first(inner)) | (:second(_), :second(inner)) => all.items.count_of(inner)
      (:first(_) | :second(_), _) => 0
      (_, :wrap(inner)) => all.items.count_of(inner)
      else => 0
    }
  }

  inner = all.items.first() else return all
  outer: Construction = match way {
    :first(_) => :first(inner)
    :second(_) => :second(inner)
    else => :wrap(inner)
  }

  Listing { items: [outer] + enclosed(way, Listing { items: all.items[1..] }).items }
}

// Each left half with each right half.
spec fn paired(lefts: [Construction], rights: [Construction]) -> Listing {
  claim result.items.size == lefts.size * rights.size
  claim every one: Construction {
    result.items.count_of(one)
      == if one is :pair(left, right) { lefts.count_of(left) * rights.count_of(right) } else { 0 }
  }

  left = lefts.first() else return Listing { items: [] }
  Listing { items: beside(left, rights) + paired(lefts[1..], rights).items }
}

spec fn beside(left: Construction, rights: [Construction]) -> [Construction] {
  claim result.size == rights.size
  claim every one: Construction {
    result.count_of(one)
      == if one is :pair(own, right) and own == left { rights.count_of(right) } else { 0 }
  }

  right = rights.first() else return []
  [Construction.pair(left, right)] + beside(left, rights[1..])
}

proof fn whole_is_listed(target: Target, all: Listing) {
  require lists(target, whole(target), all)
  claim has_exactly(target.form.grammar, target.object, all.items.size)

  prove every one: Construction {
    all.items.count_of(one)
      == if is_construction_of(target.form.grammar, target.object, one) { 1 } else { 0 }
  } by {
    is_whole_object(target.form.grammar, one)
  }
}
