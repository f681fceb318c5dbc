// Compares the checks with the pictures' model, which lists a draft's constructions by brute force.
import ../notation/compiler { Grammar }
import ../notation/drafts { Draft, Term }
import ../notation/outcomes { fate_of }
import ../pictures/helpers { Counted, counted }
import ../pictures/model { Built, Spot, object_in, pictured, story }
import ./comparisons { Surplus }
import ./lookups { look_up }
import ./samples { compared }

const largest: Size = 5

// A draft with one thing changed, so that its objects are near misses for the other's.
fn variant_of(draft: Draft, seed: u64) -> Draft {
  other = Draft.from_seed(seed +% 1)
  match seed % 5 {
    0 => Draft { ..draft, a: (draft.a.1 else :empty, draft.a.0) }
    1 => Draft { ..draft, a: (draft.a.0, other.a.1) }
    2 => Draft { ..draft, a: (draft.a.0, :choice(draft.a.1 else :empty, other.a.0)) }
    3 => Draft { ..draft, b: (draft.b.0, other.b.1), c: (other.c.0, draft.c.1) }
    else => Draft { ..draft, a: (regrouped(draft.a.0), draft.a.1.map(it => regrouped(it))) }
  }
}

// The same term with a comma fewer in each node that had one, and one more in each that had none.
fn regrouped(term: Term) -> Term {
  match term {
    :choice(a, b) => :choice(regrouped(a), regrouped(b))
    :row(a, b) => :row(regrouped(a), regrouped(b))
    :repeat(item, times) => :repeat(regrouped(item), times)
    :branch(own, first, []) => :branch(own, first, [:repeat(first, :maybe)])
    :branch(own, first, more) => :branch(own, :row(first, more[0]), more[1..])
    else => term
  }
}

// Returns none if the draft is refused, or has too much to list.
fn listed(draft: Draft) -> List<Built>? {
  written = draft.written()
  if fate_of(written) != :counted { return none }
  model.constructions(written, largest) catch _ { return none }
}

// A row of objects, as a student would type it.
fn typed(spots: [Spot], between: Str) -> Text {
  var words = List<Text>(), at = 0
  while spots.get(at) is some(spot) {
    count = spots[at + 1..].find_where(it => it.depth <= spot.depth) else spots.size - at - 1
    inside = spots[at + 1..at + 1 + count]
    has_dividers = inside.any(it => it.depth == spot.depth + 1 and it.label == "|")
    word = match spot.label {
      "_" => "empty"
      "|" => ","
      "•" => ""
      else => spot.label.replace("'", "\"")
    }

    words.push(
      if count == 0 {
        word
      } else {
        "{word}({typed(inside, if has_dividers { " " } else { ", " })})"
      }
    )
    at += count + 1
  }

  if words.is_empty() { "empty" } else { words.join(between) }
}

// Looks up the objects of a draft and of its variant, and returns the count of each.
fn expect_lookups(draft: Draft, seed: u64) -> List<Int> {
  all = listed(draft) else return []
  Counted { notes, grammar, exhibit, .. } = counted(draft.written().text, name: "A", largest: 0)
  objects = Map.of(all + (listed(variant_of(draft, seed)) else []), it => (object_in(it.spots), it))
  objects.map((object, example) => {
    // Without any quotes, a definition that has only letters would take a node's name for a word.
    text = typed(example.spots.filter(it => it.is_in_object), " ") + ` ""`
    answer = look_up(notes, grammar, exhibit.counts.finite, text)
    :counted(size, count, drawn, _) = answer else panic("{text} gets no number")

    var stories = all.filter(it => object_in(it.spots) == object).map(it => story(object, it.spots))
    modeled = stories.size
    expect (size, count.decimal(), drawn.size) == (example.size, "{modeled}", min(modeled, 12))
    for one in drawn {
      _ = stories.remove(stories.find(pictured(grammar, one).1) else panic("{text} is misdrawn"))
    }

    modeled
  })
}

test "a lookup counts and draws the constructions that the model lists" (draft: Draft, seed: u64) {
  set_time_limit(120s)
  _ = expect_lookups(draft, seed)
}

test "so does a lookup in a longer notepad" (seed: u64) {
  set_time_limit(120s)
  _ = expect_lookups(Draft.from_seed(seed), seed)
}

test "the model gets to look up plenty of objects with none, one, several and over twelve" {
  set_time_limit(120s)
  counts = List
    .filled_by(200, seed => expect_lookups(Draft.from_seed(u64(seed)), u64(seed)))
    .flat_map(it => it)
  for (least, most) in [(0, 0), (1, 1), (2, 12), (13, 300)] {
    expect counts.count(count => least <= count <= most) >= 5
  }
}

fn only_in(ours: [Built], theirs: [Built], size: Int) -> Set<Text> {
  others = Set.of(theirs.map(it => object_in(it.spots)))
  objects = ours.filter(it => it.size == size).map(it => object_in(it.spots))
  Set.of(objects.filter(it => not others.has(it)))
}

fn expect_surplus(grammar: Grammar, found: Surplus, modeled: Set<Text>) {
  drawn = found.drawn.map(one => pictured(grammar, one).0)
  expect found.count == modeled.size and drawn.all(it => modeled.has(it))
  expect drawn.size == min(modeled.size, 12) and Set.of(drawn).size == drawn.size
}

// Compares a draft with its variant, and returns how many sizes were the same.
fn expect_comparison(draft: Draft, seed: u64) -> Int? {
  variant = variant_of(draft, seed)
  (ours, theirs) = (try listed(draft), try listed(variant))

  // The variant's definitions are called X, Y and Z, and share the draft's size lines.
  renamed = variant.written().text.cut_text("Spare").0.replace("A", "X").replace("Bé", "Y")
  (our_grammar, comparison) =
    compared(renamed.replace("C", "Z") + draft.written().text, "A", "X", largest)
  :compared(their_grammar, likeness) = comparison else panic("both are counted")

  surpluses =
    List.filled_by(largest + 1, size => (only_in(ours, theirs, size), only_in(theirs, ours, size)))
  first = surpluses.find_where(it => it.0.size + it.1.size > 0)
  expect likeness.equal_sizes == (first else largest + 1)
  expect (likeness.difference is none) == (first is none)
  if likeness.difference is some((here, there)) {
    expect_surplus(our_grammar, here, surpluses[likeness.equal_sizes].0)
    expect_surplus(their_grammar, there, surpluses[likeness.equal_sizes].1)
  }

  likeness.equal_sizes
}

test "a comparison finds the first difference between the model's lists" (draft: Draft, seed: u64) {
  set_time_limit(120s)
  _ = expect_comparison(draft, seed)
}

test "so does a comparison of longer notepads" (seed: u64) {
  set_time_limit(120s)
  _ = expect_comparison(Draft.from_seed(seed), seed)
}

test "the model gets to compare notepads that first differ at each size, and at none" {
  set_time_limit(120s)
  found = List.filled_by(400, seed => expect_comparison(Draft.from_seed(u64(seed)), u64(seed)))
  for sizes in 0..=largest + 1 { expect found.has(sizes) }
}
