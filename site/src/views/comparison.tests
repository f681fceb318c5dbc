import test_tabs { css, role, wait }
import ../checks/samples { sums, words }
import ../steps { click, column, compare, comparison_answer, look_up, lookup_answer, marked }
import ../steps { open_with, pictures, write }

with test_tabs

const ours = ".surplus:first-child"
const theirs = ".surplus:last-child"

fn same(names: Str, size: Int) -> Text {
  "{names} build the same objects up to size {size}. Larger sizes weren’t compared."
}

test "a definition can be compared with each of the others, or with none" {
  set_time_limit(120s)
  tab = open_with(words)
  expect tab.texts(css("#comparison option")) == ["none", "Any", "Good", "Bad"]
  expect comparison_answer(tab) == ""
  expect compare(tab, "Good") == same("Word and Good", 10) and pictures(tab, "#comparison") == []
  expect compare(tab, "Bad")
    == "Word and Bad first differ at size 3. Only Word builds 1 object of that size. "
      + "Bad has nothing of its own at that size."
  expect pictures(tab, ours) == ["bab"] and pictures(tab, theirs) == []
  expect compare(tab, "Any")
    == "Word and Any first differ at size 0. Word has nothing of its own at that size. "
      + "Only Any builds 1 object of that size."
  expect pictures(tab, ours) == [] and pictures(tab, theirs) == ["ε"]
  expect compare(tab, "none") == "" and pictures(tab, "#comparison") == []
  click(tab, role(:tab, "Good"))
  expect compare(tab, "Word") == same("Good and Word", 10)
}

test "clicks and arrow keys highlight a clause of the other definition" {
  tab = open_with(words)
  click(tab, role(:tab, "Bad"))
  _ = compare(tab, "Word")
  click(tab, css("{theirs} g:nth-of-type(2)"))
  expect marked(tab) == `Any"ab"Any` and tab.count(css(".lit")) == 3
  expect tab.texts(css(".picked")) == [`Built by Any "ab" Any, the definition of Word on line 1.`]
  expect tab.count(css(`.clauses [aria-pressed="true"]`)) == 0

  // Both use Any, so its clause has one ink and one button.
  tab.press_in(css("{theirs} .picture"), "left")
  expect marked(tab) == `"b"` and tab.texts(css(`.clauses [aria-pressed="true"]`)) == [`"b"`]
  click(tab, `the definition of Bad: "a"+ "b" Any`)
  expect tab.count(css("{theirs} .lit")) == 0 and tab.count(css("{theirs} .ink-0")) == 0
  click(tab, `a choice inside Any: "b"`)
  expect tab.texts(css("{theirs} .lit text")) == ["b"]
}

test "two sides that are built alike are told apart, by their labels, inks and clicks" {
  tab = open_with("A = bud\nB = leaf")
  _ = compare(tab, "B")
  expect tab.texts(css("#comparison text")) == ["b", "l"]
  expect tab.count(css("{ours} .ink-0")) == 1 and tab.count(css("{theirs} .ink-1")) == 1
  click(tab, css("{theirs} g"))
  expect marked(tab) == "leaf" and tab.count(css(".lit")) == 1
}

test "each side's own objects are drawn, up to twelve" {
  tab = open_with("A = (\"b\" | \"ab\")* \"a\"?\nB = (\"a\" | \"ba\")* \"b\"?")
  expect compare(tab, "B").starts_with("A and B first differ at size 2.")
  expect pictures(tab, ours) == ["bb"] and pictures(tab, theirs) == ["aa"]

  write(tab, "X = (\"a\" | \"a\" | \"b\")^5\nY = \"aaaaa\"")
  expect compare(tab, "Y")
    == "X and Y first differ at size 5. Only X builds 31 objects of that size. "
      + "Twelve are drawn, and there are more. Y has nothing of its own at that size."
  expect pictures(tab, ours).size == 12 and Set.of(pictures(tab, ours)).size == 12

  write(tab, "X = \"a\" (\"a\" | \"b\" | \"c\") (\"a\" | \"b\")^2\nY = \"aaaaa\"")
  expect comparison_answer(tab).contains("Only X builds 12 objects of that size. Y has nothing")
}

test "the verdict follows how far the counts go, and says if nothing was compared" {
  set_time_limit(120s)
  tab = open_with("{sums}\nOnce = \"1\" \"+1\"*")
  expect compare(tab, "Once") == same("Sum and Once", 18)
  tab.click("Count up to size 10")
  expect not comparison_answer(tab).contains("18")
  wait(1s)
  expect comparison_answer(tab) == same("Sum and Once", 10)
  click(tab, "Count up to size 60")
  expect comparison_answer(tab) == same("Sum and Once", 18)
  write(tab, "Sum = empty\nOnce = (empty | empty)^13")
  expect comparison_answer(tab) == "Nothing was compared, since there’s too much of size 0."
}

test "the choice outlasts the other definition being refused, deleted and written again" {
  set_time_limit(120s)
  tab = open_with(words)
  (found, counts, gallery) = (look_up(tab, "abab"), column(tab, 2), pictures(tab, "#size-4"))
  expect compare(tab, "Bad").starts_with("Word and Bad first differ")
  others = words.cut_text("Bad = ").0

  write(tab, others + `Bad = ("a"?)*`)
  expect comparison_answer(tab) == "Bad is refused, so there’s no verdict. Its own tab says why."
  expect (lookup_answer(tab), column(tab, 2), pictures(tab, "#size-4")) == (found, counts, gallery)
  write(tab, others)
  expect comparison_answer(tab) == "Bad is no longer there, so there’s no verdict."
  expect tab.value("Compare with") == "Bad"
  write(tab, others + "Bad = Good")
  expect comparison_answer(tab) == same("Word and Bad", 10) and tab.value("Compare with") == "Bad"

  click(tab, role(:tab, "Good"))
  expect [tab.value("Look up an object"), tab.value("Compare with")] == ["", ""]
  expect [lookup_answer(tab), comparison_answer(tab)] == ["", ""]
}

test "a verdict goes as soon as the notepad changes" {
  tab = open_with("B = a\nA = a")
  expect compare(tab, "A") == same("B and A", 30)
  tab.press_in("Definitions", "a")
  expect comparison_answer(tab) == "Comparing…"
  wait(1s)
  expect comparison_answer(tab).starts_with("B and A first differ at size 1.")
  tab.press_in("Definitions", "(")
  wait(1s)
  expect comparison_answer(tab) == "" and pictures(tab, "#comparison") == []
}
