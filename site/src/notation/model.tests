// Compares the counts and refusals with a slow model that works straight from the syntax. It shares
// none of the compiler's or the counter's code.
import ./parser { parse }
import ./study { Study }
import ./syntax { Notes, Pattern, Problem }

// A notepad to generate. Its two definitions are A and B.
pub type Sketch =
  | empty
  | a
  | b
  | letter(is_x: Bool)
  | leaf
  | tile
  | node(Sketch, Sketch)
  | row(Sketch, Sketch)
  | choice(Sketch, Sketch)
  | star(Sketch)
  | plus(Sketch)
  | maybe(Sketch)
  | thrice(Sketch)

pub fn notepad(first: Sketch, second: Sketch) -> Text {
  "A = {written(first)} | \"x\"\nB = {written(second)} | [2]\nC = leaf\nsize leaf = 0"
}

fn written(sketch: Sketch) -> Text {
  match sketch {
    :empty => "empty"
    :a => "A"
    :b => "B"
    :letter(is_x) => if is_x { `"x"` } else { `"xy"` }
    :leaf => "(leaf)"
    :tile => "[2]"
    :node(left, right) => "node({written(left)}, {written(right)})"
    :row(left, right) => "({written(left)} ({written(right)}))"
    :choice(left, right) => "({written(left)} | {written(right)})"
    :star(item) => "({written(item)})*"
    :plus(item) => "({written(item)})+"
    :maybe(item) => "({written(item)})?"
    :thrice(item) => "({written(item)})^3"
  }
}

// A series has a count for each size. This many stands for infinitely many.
const flood = 1 << 30

fn single(size: Int, length: Size) -> List<Int> {
  List.filled_by(length, n => if n == size { 1 } else { 0 })
}

fn sum(a: [Int], b: [Int]) -> List<Int> { List.filled_by(a.size, n => min(a[n] + b[n], flood)) }

fn product(a: [Int], b: [Int]) -> List<Int> {
  var out = List.filled(a.size, 0)
  for i in 0..a.size {
    for j in 0..a.size - i { out[i + j] = min(out[i + j] + a[i] * b[j], flood) }
  }

  out
}

fn star(item: [Int]) -> List<Int> {
  var all = single(0, item.size)
  for n in 1..item.size {
    for first in 1..=n { all[n] = min(all[n] + item[first] * all[n - first], flood) }
  }

  if item[0] > 0 { all.map(count => min(count * flood, flood)) } else { all }
}

fn series(notes: Notes, known: Map<Text, List<Int>>, pattern: Pattern, length: Size) -> List<Int> {
  match pattern.form {
    :empty => single(0, length)
    :name(name) => known.get(name) else single(-1, length)
    :piece(piece) => single(notes.size_of(piece), length)
    :branch(name, slots) => product(
      single(notes.size_of(:node(name)), length),
      series(notes, known, Pattern { ..pattern, form: :row(slots) }, length),
    )
    :row(items) => {
      var all = single(0, length)
      for item in items { all = product(all, series(notes, known, item, length)) }
      all
    }
    :choice(items) => {
      var all = single(-1, length)
      for item in items { all = sum(all, series(notes, known, item, length)) }
      all
    }
    :repeat(inner, times) => {
      item = series(notes, known, inner, length)
      match times {
        :any_number => star(item)
        :at_least_one => product(item, star(item))
        :at_most_one => sum(item, single(0, length))
        :exactly(_) => product(item, product(item, item))
      }
    }
  }
}

// A's counts after expanding every definition so many times.
fn expanded(notes: Notes, length: Size, rounds: Int) -> List<Int> {
  var known = Map<Text, List<Int>>()
  for _ in 0..rounds {
    for it in notes.definitions {
      known[it.name] =
        series(notes, known, Pattern { form: :choice(it.choices), span: it.span }, length)
    }
  }

  known.get("A") else []
}

fn expect_modeled(a: Sketch, b: Sketch) {
  notes = parse(notepad(a, b))
  found = Study.of(notes, notes.definitions[0], 5) catch Problem(problem) {
    expect problem.message is "A is too large to count." | "A is too long to count."
    return
  }

  match found.outcome {
    :counted(counts) => {
      exact = counts.rows.map(row => min(row[0].to_integer().to_int() else flood, flood))
      expect exact == expanded(notes, 6, 20)[..exact.size]
    }
    :infinite(evidence, _, _) => {
      size = evidence.size()
      later = expanded(notes, size + 1, 2 * size + 12)[size]
      expect later == flood or later > expanded(notes, size + 1, 2 * size + 8)[size]
    }
  }
}

test "counts match the model, and a refused size never stops growing there" (a: Sketch, b: Sketch) {
  set_time_limit(120s)
  expect_modeled(a, b)
}

test "a sketch that's bigger than those that are generated is turned away" {
  var huge = Sketch.tile
  for _ in 0..6 { huge = :thrice(huge) }
  expect_modeled(huge, :empty)
}
