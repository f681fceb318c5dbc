import test_tabs { BrowserTab, css, role, wait }
import ../steps { click, column, open_page, open_with, write }

with test_tabs

const strip = "Strip = ([1] | [2])*"
const paths = `P = empty | "U" P "D" P`

const caveat = "That’s as far as it was checked, so it isn’t a proof."
const skipping = "{caveat} Some sizes with no objects were skipped."

fn verdict(tab: BrowserTab) -> Text { tab.texts(css("#verdict")).join("") }

fn guess(tab: BrowserTab, formula: Str) -> Text {
  tab.type("Guess a formula", formula)
  verdict(tab)
}

// Typing a slow formula would work it out again at each key.
fn pasted(tab: BrowserTab, formula: Str) -> Text {
  tab.type("Guess a formula", "")
  tab.paste("Guess a formula", formula)
  verdict(tab)
}

fn hint(start: Size) -> Text {
  "To check only the later sizes, make it end with for n >= {start}."
}

fn one_too_many(size: Size) -> Text {
  "Differs at size {size}, where it gives 2 and the count is 1."
}

// The Guess column of a guess that's right at every `step` sizes from `first`.
fn ticks(step: Size, first: Size = 0) -> List<Text> {
  List.filled_by(31, size => if size >= first and size % step == 0 { "✓" } else { "skipped" })
}

// Agreeing, differing, and checking nothing.

test "a matching guess only agrees up to the size that was checked" {
  tab = open_page()
  expect guess(tab, "C(2n, n)/(n + 1)") == "Agrees up to size 30. {caveat}"
  click(tab, "Count up to size 100")
  expect verdict(tab) == "Agrees up to size 100. {caveat}"
}

test "a guess that agrees at first is caught by counting further" {
  tab = open_with("A = a*")
  click(tab, "Count up to size 10")
  expect guess(tab, "1 + C(n, 11)") == "Agrees up to size 10. {caveat}"
  click(tab, "Count up to size 30")
  expect verdict(tab)
    == "Differs at size 11, where it gives 2 and the count is 1. It agrees from size 0 to size 10."
  expect column(tab, 3)[9..13] == ["✓", "✓", "2", "13"]
}

test "a wrong guess is only told how far it agrees if that's more than one size" {
  tab = open_with(`W = "a"*`)
  expect guess(tab, "1 + C(n, 2)") == "{one_too_many(2)} It agrees from size 0 to size 1."
  expect guess(tab, "1 + C(n, 1)") == one_too_many(1)
}

test "a guess that's unfinished, undefined or about no size never agrees" {
  tab = open_with("A = a*")
  expect guess(tab, "1 +") == "It still needs a number, n or a bracket." and column(tab, 3) == []
  expect guess(tab, "(n-1)/(n-1)")
    .starts_with("Can’t be compared at size 1, where it divides by zero.")
  expect guess(tab, "-1").starts_with("Differs at size 0, where it gives −1 and")
  expect guess(tab, "1 for n > 30")
    == "Nothing was checked, since the guess only begins after size 30."
  expect guess(tab, " ").starts_with("Try")
}

test "a recurrence that always reaches before size 0 is told so" {
  tab = open_page()
  expect guess(tab, "sum(k = 0..n, a(k-1) a(n-k))")
    == "Nothing was checked, since the guess needs a count from before size 0 at every size from 0 to 30."
}

// Reading a formula.

test "F and C can be written as fib and binomial" {
  tab = open_with(strip)
  for formula in ["fib(n + 1)", "sum(k = 0..n, binomial(n - k, k))"] {
    expect guess(tab, formula) == "Agrees up to size 30. {caveat}"
  }
}

test "an exponent that could be read in two ways gets no verdict, until it's written in one" {
  tab = open_with(`W = ("a" | "b" | "c" | "d")*`)
  for formula in ["2^(2n)", "2^n(2^n)"] {
    expect guess(tab, formula) == "Agrees up to size 30. {caveat}"
    expect column(tab, 3) == List.filled(31, "✓")
  }

  for formula in ["2^2n", "2**2n", "2^-2n", "sum(k = 0..n, 2^2k)"] {
    expect guess(tab, formula) == "That could be read in two ways. Write 2^(2n) or 2^2 * n."
    expect column(tab, 3) == [] and tab.count(css(".count-table :is(.success, .danger)")) == 0
  }
}

test "any other exponent ends with its digits" {
  tab = open_with(`W = "a"* "b" "a"*`)
  for formula in ["2^2 * n / 4", "2^2 n / 4", "2²n / 4", "2^2(n + 1)/4 - 1", "2^2F(1) n / 4"] {
    expect guess(tab, formula) == "Agrees up to size 30. {caveat}"
  }
}

test "a sum's letter that could also be a function gets no verdict" {
  tab = open_with(strip)
  for (formula, letter) in [
    ("sum(a = 1..2, a(n - a))", "a"),
    ("sum(a = 1..2, a (n - a))", "a"),
    ("sum(a = 1..1, sum(k = 1..2, a(n - k)))", "a"),
    ("sum(F = 1..1, F(n + F))", "F"),
  ] {
    expect guess(tab, formula)
      == "“{letter}” is both a sum’s letter and a function here. Choose another letter for the sum."
    expect column(tab, 3) == []
  }
}

test "any other use of a sum's letter is compared" {
  tab = open_with(strip)
  expect guess(tab, "sum(a = 0..floor(n/2), C(n-a, a))") == "Agrees up to size 30. {caveat}"
  for formula in ["sum(a = 1..1, a) * a(n-1) + a(n-2)", "sum(k = 1..2, a(n - k))"] {
    expect guess(tab, formula) == "Agrees up to size 30, starting from size 2. {caveat}"
  }

  for formula in ["sum(k = 1..2, k(n - k))", "sum(a = 1..2, a * (n - a))"] {
    expect guess(tab, formula) == "Differs at size 0, where it gives −5 and the count is 1."
  }
}

// Skipped sizes.

test "a size with no objects is skipped if the guess has no value there" {
  tab = open_with(paths)
  expect guess(tab, "C(n, n/2)/(n/2 + 1)") == "Agrees up to size 30. {skipping}"
  expect tab.count(css(".verdict.agrees")) == 1 and column(tab, 3) == ticks(2)
  click(tab, "Count up to size 100")
  expect verdict(tab) == "Agrees up to size 100. {skipping}"

  // A table this long only draws the rows that are in view.
  expect column(tab, 3)[..9] == ticks(2)[..9]
  tab.scroll_by(css(".count-table tbody"), 0.0, 99999.0)
  wait(1s)
  expect column(tab, 1).last() == "100" and column(tab, 3).reversed()[..9] == ticks(2)[..9]
}

test "a size isn't skipped if the guess gives a number, or has none for another reason" {
  tab = open_with(`E = "aa"*`)
  expect guess(tab, "1") == "Differs at size 1, where it gives 1 and the count is 0."
  expect guess(tab, "(n + 1) mod 2") == "Agrees up to size 30. {caveat}"
  expect column(tab, 3) == ticks(1)
  expect guess(tab, "a(n) for n >= 1")
    == "Can’t be compared at size 1, where it uses the count at its own size or a later one."
}

test "a size that has objects isn't skipped" {
  tab = open_with(`W = ("a" | "b")*`)
  expect guess(tab, "2^(n/2) * 2^(n/2)")
    == "Can’t be compared at size 1, where it has a fraction where a whole number is needed."
  expect column(tab, 2)[1] == "2" and column(tab, 3)[..3] == ["✓", "?", "✓"]
}

test "skipped sizes at the start are left out of the verdict's range" {
  tab = open_with(`A = "a"+`)
  expect guess(tab, "n/n") == "Agrees up to size 30, starting from size 1. {skipping}"
  expect guess(tab, "n/n for n >= 1") == "Agrees up to size 30, starting from size 1. {caveat}"
  write(tab, `Two = "a"* "b" "a"* "b" "a"*`)
  expect guess(tab, "n!/(2 * (n-2)!)") == "Agrees up to size 30, starting from size 2. {skipping}"
  expect column(tab, 3) == ticks(1, first: 2)
}

test "a guess only agrees up to the last size that was compared" {
  tab = open_with("S = ([3] | [3 red])*")
  expect guess(tab, "2^(n/3)") == "Agrees up to size 30. {skipping}" and column(tab, 3) == ticks(3)
  click(tab, "Count up to size 10")
  expect verdict(tab) == "Agrees up to size 9. {skipping}"

  write(tab, "T = leaf | node(T, T)")
  click(tab, "Count up to size 30")
  expect guess(tab, "C(n-1, (n-1)/2)/((n+1)/2)")
    == "Agrees up to size 29, starting from size 1. {skipping}"
  expect column(tab, 3)[28..] == ["skipped", "✓", "skipped"]
  click(tab, "Count up to size 100")
  expect verdict(tab) == "Agrees up to size 99, starting from size 1. {skipping}"
}

test "skipped sizes are mentioned even if they all come after the size that's named" {
  tab = open_with("L = [20]*")
  expect guess(tab, "(n/20)!") == "Agrees up to size 20. {skipping}"
  write(tab, `V = "a" | "bb"`)
  expect guess(tab, "1 + 0 * (2-n)! for n >= 1")
    == "Agrees up to size 2, starting from size 1. {skipping}"
}

test "a wrong guess that skips sizes is told where it first goes wrong" {
  tab = open_with(paths)
  expect guess(tab, "C(n, n/2)") == "Differs at size 2, where it gives 2 and the count is 1."
  expect column(tab, 3)[..5] == ["✓", "skipped", "2", "skipped", "6"]
  expect guess(tab, "(n/2)!")
    == "Differs at size 6, where it gives 6 and the count is 5. It agrees from size 0 to size 4."
}

test "a skipped size doesn't end a recurrence's starting values" {
  tab = open_with(`D = ("aa" | "bb")*`)
  expect guess(tab, "3 * 2^(n/2 - 2) + a(n-4)")
    == "Agrees up to size 30, starting from size 4. {skipping}"
  expect column(tab, 3) == ticks(2, first: 4)
}

test "a guess that's skipped at every size is told that nothing was checked" {
  tab = open_with(`A = "a"`)
  expect guess(tab, "1/0 for n >= 2")
    == "Nothing was checked, since the guess has no value at any size from 2 to 30."
  expect tab.count(css(".verdict.agrees")) == 0 and column(tab, 3) == List.filled(31, "skipped")
  expect guess(tab, "1/0") == "Can’t be compared at size 1, where it divides by zero."
}

// The hint to start later.

test "a guess that's only wrong at the start can be told to skip it" {
  tab = open_with("Sum = Part*\nPart = x+")
  expect guess(tab, "2^(n-1)")
    == "Differs at size 0, where it gives 1/2 and the count is 1. {hint(1)}"
  expect guess(tab, "2^(n-1) for n >= 1") == "Agrees up to size 30, starting from size 1. {caveat}"
  expect column(tab, 3)[..2] == ["skipped", "✓"]
}

test "the hint to start later never names a size over 4" {
  tab = open_with(`W = "a"*`)
  expect guess(tab, "1 + C(3, n)") == "{one_too_many(0)} {hint(4)}"
  expect guess(tab, "1 + C(4, n)") == one_too_many(0)
}

test "the hint to start later leaves out fewer sizes when few are counted" {
  tab = open_with("A = (a (B^30)^4)*\nB = empty | empty")
  expect guess(tab, "2^(120n)") == "Agrees up to size 8. {caveat}" and column(tab, 1).last() == "8"
  expect guess(tab, "2^(120n) + C(2, n)") == "{one_too_many(0)} {hint(3)}"
  expect guess(tab, "2^(120n) + C(3, n)") == one_too_many(0)
}

test "a skipped size doesn't hold back the hint to start later" {
  tab = open_with(paths)
  recurrence = "sum(k = 0..n/2 - 1, a(2k) * a(n - 2 - 2k))"
  expect guess(tab, recurrence)
    == "Differs at size 0, where it gives 0 and the count is 1. {hint(1)}"
  expect guess(tab, "{recurrence} for n >= 1")
    == "Agrees up to size 30, starting from size 2. {skipping}"
}

// The limit on work.

test "the sizes before a guess begins can't make it too slow" {
  set_time_limit(120s)
  tab = open_with(`W = "a"*`)
  halving = "sum(k = 0..2^(30-n) - 1, 1)"
  expect pasted(tab, "{halving} for n >= 30")
    == "Agrees up to size 30, starting from size 30. {caveat}"
  expect column(tab, 3) == ticks(1, first: 30)
  expect pasted(tab, "{halving} for n >= 29")
    == "Differs at size 29, where it gives 2 and the count is 1."
  expect pasted(tab, halving) == "Can’t be compared at size 0, where it takes too long to work out."
}

test "a slow formula can be tried on just the last sizes" {
  set_time_limit(120s)
  tab = open_with("S = ([1] | [2] | [3])*")
  click(tab, "Count up to size 100")
  expect pasted(tab, "sum(i=0..n, sum(j=0..i, C(i,j) C(j,n-i-j))) for n >= 99")
    == "Agrees up to size 100, starting from size 99. {caveat}"
}

// The field and the table.

test "each definition keeps its own guess, which is checked again after an edit" {
  tab = open_with("S = T*\nT = [1] | [2]")
  expect guess(tab, "a(n-1) + a(n-2)") == "Agrees up to size 30, starting from size 2. {caveat}"
  click(tab, role(:tab, "T"))
  expect tab.value("Guess a formula") == ""
  click(tab, role(:tab, "S"))
  write(tab, "S = T*\nT = [1] | [2] | [3]")
  expect verdict(tab).starts_with("Differs at size 3, where it gives 3 and the count is 4.")
}

test "a guess stays with its definition's name, and doesn't follow a renaming" {
  tab = open_with("A = a*")
  expect guess(tab, "1") == "Agrees up to size 30. {caveat}"
  write(tab, "B = a*")
  expect tab.value("Guess a formula") == "" and verdict(tab).starts_with("Try")
  write(tab, "A = a*")
  expect tab.value("Guess a formula") == "1" and verdict(tab) == "Agrees up to size 30. {caveat}"
}

test "no digit of a wrong guess is cut off" {
  tab = open_page()
  tab.resize(1200, 700)
  _ = guess(tab, "9^n")
  (aside, cells) = (tab.bounding_box(css("aside")), tab.bounding_box(css(".count-table table")))
  expect cells.x + cells.width <= aside.x + aside.width - 8.0
}
