import test_tabs { css, role, wait }
import ./steps { click, column, compare, look_up, marked, open_page, open_with, write }

with test_tabs

test "the page opens on the Catalan numbers" {
  tab = open_page()
  expect tab.texts(css(".sequence")) == ["1, 1, 2, 5, 14, 42, 132, 429, 1430, 4862, …"]
  click(tab, "Count up to size 10")
  expect column(tab, 1).join(" ") == "0 1 2 3 4 5 6 7 8 9 10"
  expect column(tab, 2).join(" ") == "1 1 2 5 14 42 132 429 1430 4862 16796"
}

test "the example in README.md runs as it's shown" {
  tab = open_page()
  tab.click("My notepads")
  click(tab, "New notepad")
  tab.paste("Definitions", "Strip = ([1] | [2])*")
  wait(1s)
  expect tab.texts(css(".sequence")) == ["1, 1, 2, 3, 5, 8, 13, 21, 34, 55, 89, 144, 233, …"]
  tab.type("Guess a formula", "F(n)")
  expect tab.texts(css("#verdict")) == ["Differs at size 0, where it gives 0 and the count is 1."]
  tab.type("Guess a formula", "F(n + 1)")
  expect tab.texts(css("#verdict"))
    == ["Agrees up to size 30. That’s as far as it was checked, so it isn’t a proof."]
}

test "each definition has its own counts, and the first is shown when the chosen one goes" {
  tab = open_with("Strip = Tile*\nTile = [1] | [2] | [2 red]")
  expect column(tab, 2)[..6].join(" ") == "1 1 3 5 11 21"
  click(tab, role(:tab, "Tile"))
  expect column(tab, 2)[..4].join(" ") == "0 1 2 0"
  write(tab, "Strip = [2]*")
  expect column(tab, 2)[..4].join(" ") == "1 0 1 0"
}

test "a mistake is pointed at, and the old preview says that it's old until that's mended" {
  tab = open_with("A = a*")
  write(tab, "# Mine\nA = a B")
  expect tab.has_text(css(".problem"), "Line 2. B isn't defined.") and marked(tab) == "B"
  expect tab.count(css(".stale-note")) == 1
  write(tab, "A = a a")
  expect tab.count(css(".problem, .stale-note")) == 0 and marked(tab) == ""
  expect column(tab, 2)[..4].join(" ") == "0 0 1 0"
}

test "a + that's written for a choice is refused, and one that touches is a repeat" {
  tab = open_page()
  for text in [`S = ("a" + "b")*`, "T = leaf + node(T, T)"] {
    write(tab, text)
    expect tab.texts(css(".problem"))
      == ["Line 1. Write a choice with |. A repeat's + has to touch what it repeats, as in A+."]
    expect marked(tab) == "+" and tab.count(css(".stale-note")) == 1
  }

  for text in [`S = "a"+ "b"`, `S = "a"+"b"`] {
    write(tab, text)
    expect tab.count(css(".problem")) == 0 and column(tab, 2)[..5].join(" ") == "0 0 1 1 1"
  }

  write(tab, `X = "1" | X " + " X # a + b`)
  expect column(tab, 2)[..10].join(" ") == "0 1 0 0 0 1 0 0 0 2"
}

test "ϵ means what ε does, outside quotes" {
  tab = open_with(`S = ϵ | "a" S "b" S`)
  expect column(tab, 2)[..5].join(" ") == "1 0 1 0 2"
  expect look_up(tab, `"a" ϵ "b"`) == "It has size 2, and 1 construction of S builds it."
  write(tab, `E = "ϵ"`)
  expect column(tab, 2)[..3].join(" ") == "0 1 0"
}

fn bracketed(depth: Size) -> Text { "(".repeat(depth) + "a" + ")".repeat(depth) }

test "brackets go 30 deep in a notepad, and 200 deep in a lookup" {
  set_time_limit(120s)
  tab = open_with("A = {bracketed(30)}")
  expect column(tab, 2)[..3].join(" ") == "0 1 0"
  write(tab, "A = {bracketed(31)}")
  expect tab.texts(css(".problem")) == ["Line 1. These brackets are too deep."]

  write(tab, "A = a")
  expect look_up(tab, bracketed(200)) == "It has size 1, and 1 construction of A builds it."
  expect look_up(tab, bracketed(201))
    == "Can’t be looked up because of (. These brackets are too deep, so this is too large to look up."
}

test "a node can be called size, even at the start of a line" {
  tab = open_with("T = leaf |\nsize(T, T)\nsize size = 2")
  expect column(tab, 2)[..8].join(" ") == "0 1 0 0 1 0 0 2"
  expect look_up(tab, "size(leaf, leaf)") == "It has size 4, and 1 construction of T builds it."
  expect look_up(tab, "size (leaf, leaf)")
    == "It has size 4, and no construction of T builds it. A node’s bracket has to touch its name."
}

test "an empty notepad says what to do" {
  tab = open_with("# Nothing yet")
  expect tab.has_text(css(".blank"), "Write a definition") and column(tab, 2) == []
}

test "a definition with no base case gets no counts" {
  tab = open_with("Tree = node(Tree, Tree)")
  expect tab.has_text(css(".problem"), "Line 1. Tree can never be finished")
  expect column(tab, 2) == []
}

test "the table says so when it stops early" {
  tab = open_with("A = (a (B^30)^4)*\nB = empty | empty")
  notice = "Counting stops at size 8, since a part of this definition has a count of over 300 "
    + "digits at the next size."
  expect tab.is_visible(notice)
  expect column(tab, 2)[1] == "1329227995784915872903807060280344576"

  // A's own count at size 9 is 0, so the notice mustn't say that it's huge.
  write(tab, "A = [30] (a (B^30)^4)*\nB = empty | empty")
  expect tab.is_visible(notice) and column(tab, 2).all(count => count == "0")
}

test "on a phone, the pictures and the counts take turns, and nothing is too wide" {
  set_time_limit(120s)
  tab = open_with("Strip = ([1] | [9])*")
  tab.resize(360, 740)
  wait(1s)
  expect tab.is_visible("All the small ones") and not tab.is_visible("Guess a formula")
  click(tab, "Counts and guess")
  expect tab.is_visible("Guess a formula") and not tab.is_visible("All the small ones")
  expect not tab.overflows_horizontally(css("html"))
  click(tab, "See size 10")
  expect tab.is_visible("All 3 of size 10.") and not tab.overflows_horizontally(css("html"))
}

test "on a phone, both checks are in sight, and a wide picture scrolls in its card" {
  set_time_limit(120s)
  tab = open_with("W = (\"a\" | \"b\")*\nV = \"a\"*")
  tab.resize(360, 740)
  wait(1s)
  unused = tab.bounding_box(css(".checks"))
  expect unused.y + unused.height < 740.0 and unused.height < 110.0
  expect look_up(tab, "ab".repeat(20)).contains("1 construction")
  expect compare(tab, "V").contains("size 1.") and not tab.overflows_horizontally(css("html"))

  // Going left from the first mark leads to the last letter.
  tab.press_in(css("#lookup .picture"), "left")
  tab.press("left")
  wait(1s)
  letter = tab.bounding_box(css("#lookup .clicked"))
  expect letter.width > 10.0 and 0.0 < letter.x < 350.0
}

test "the page survives being used at random" {
  set_time_limit(300s)
  tab = open_page()
  tab.run_random_steps(80)
}
