import test_tabs { BrowserTab, css, role }
import ../notation/drafts { Draft }
import ../notation/outcomes { fate_of }
import ../pictures/helpers { Counted, counted }
import ../pictures/model { Built }
import ../pictures/shelves
import ../steps { click, marked, open_page, open_with, write }

with test_tabs

const hint = "Click any part of a picture to find the clause that built it."

// One mark, by its picture's place in the gallery of that size and its own place in the picture.
fn mark(size: Int, picture: Int, number: Int) -> Text {
  css("#size-{size} li:nth-child({picture}) g:nth-of-type({number})")
}

test "clicking a node highlights its clause, and the subtree that the clause built" {
  tab = open_page()
  click(tab, mark(2, 1, 3))
  expect marked(tab) == "node(Tree,Tree)"
  expect tab.has_text(css(".picked"), "Built by node(Tree, Tree), choice 2 of Tree on line")
  expect tab.count(css(".lit")) == 3 and tab.count(css("#size-2 li:first-child .lit")) == 3

  click(tab, mark(2, 1, 2))
  expect marked(tab) == "leaf" and tab.count(css(".lit")) == 1
  click(tab, mark(2, 1, 2))
  expect marked(tab) == "" and tab.texts(css(".picked")) == [hint]
}

test "clicking an empty subtree highlights the clause that left it empty" {
  tab = open_with("T = empty | node(T, T)")
  click(tab, mark(1, 1, 2))
  expect marked(tab) == "empty" and tab.count(css(".lit")) == 1
  click(tab, mark(1, 1, 1))
  expect marked(tab) == "node(T,T)" and tab.count(css(".lit")) == 3
  click(tab, "choice 1 of T: empty")
  expect tab.count(css("#size-2 .lit")) == 6
}

test "a tile leads to a choice inside brackets, and a letter to another definition" {
  tab = open_with("Strip = ([1] | [2] | Név)*\nNév = \"é\" \"ő\" | \"x\"")
  click(tab, css(`.picture[aria-label="[2]"] g`))
  expect marked(tab) == "[2]"
  expect tab.texts(css(".picked")) == ["Built by [2], a choice inside Strip on line 1."]
  click(tab, css(`.picture[aria-label="éő"] g:last-of-type`))
  expect marked(tab) == `"é""ő"`
  expect tab.texts(css(".picked")) == [`Built by "é" "ő", choice 1 of Név on line 2.`]
}

test "a clause in the list lights up all that it built" {
  tab = open_page()
  click(tab, "choice 1 of Tree: leaf")
  expect tab.count(css("#size-3 .lit")) == 20 and tab.count(css(".is-node.lit")) == 0
  click(tab, "Clear the highlight")
  expect tab.count(css(".lit")) == 0
}

test "the arrow keys go through a picture, and Escape lets go" {
  tab = open_page()
  tab.press_in(css("#size-1 .picture"), "right")
  expect marked(tab) == "node(Tree,Tree)"
  tab.press("left")
  expect marked(tab) == "leaf"
  tab.press("escape")
  expect marked(tab) == ""
}

test "a pick doesn't outlive its text or its definition" {
  tab = open_with("A = a | b | c B\nB = d")
  click(tab, mark(2, 1, 1))
  expect marked(tab) == "cB"
  click(tab, role(:tab, "B"))
  expect marked(tab) == "" and tab.count(css(".lit")) == 0
  click(tab, mark(1, 1, 1))
  write(tab, "B = e")
  expect marked(tab) == "" and tab.texts(css(".picked")) == [hint]
}

test "a click works in a path, in a bigger one and in a refusal's example" {
  tab = open_with("P = empty\n  | \"F\" P\n  | \"U\" P \"D\" P")
  click(tab, css(`.picture[aria-label="UFD"] g:nth-of-type(2)`))
  expect marked(tab) == `"F"P` and tab.count(css(".lit")) == 1
  click(tab, css(`.picture[aria-label="UFD"] g:nth-of-type(3)`))
  expect marked(tab) == `"U"P"D"P` and tab.count(css(".lit")) == 3
  click(tab, css(`#bigger .picture[aria-label="FFFFFUD"] g:nth-of-type(5)`))
  expect marked(tab) == `"F"P` and tab.count(css(".lit")) == 3

  write(tab, "A = a | (A, b)\nsize b = 0")
  click(tab, css(".refusal li:nth-child(2) .is-node"))
  expect marked(tab) == "a"
}

// Which of the two constructions above the galleries a card shows again.
type Twin = one | other | neither

fn twins_on_shelf(text: Str, size: Size) -> List<Twin> {
  Counted { grammar, exhibit, search, .. } = counted(text, name: "A", largest: size)
  shelf = shelves.side_by_side(grammar, exhibit.galleries[size].constructions)
  shelf.cards.map(card => match search.twins {
    some(twins) if twins.one == card.construction => Twin.one
    some(twins) if twins.other == card.construction => Twin.other
    else => Twin.neither
  })
}

// The twins are drawn three times: as an object, and as the steps of each.
const twin_pictures: List<Text> = [
  ".twins .object",
  ".twins li:first-child",
  ".twins li:last-child",
]

// What a click on each mark of a picture highlights: the text, its line, and how many marks light
// up in that picture, in each of the twins' and on the whole page.
fn highlights(tab: BrowserTab, size: Int, picture: Int) -> Text {
  card = "#size-{size} li:nth-child({picture})"
  List
    .filled_by(tab.count(css("{card} g")), i => {
      tab.click(mark(size, picture, i + 1))
      line = tab.texts(css(".picked p")).join("").cut_last(' ').1 else ""
      lit = ([card] + twin_pictures + ["body"]).map(it => "{tab.count(css("{it} .lit"))}")
      "{marked(tab)} {line} {lit.join(" ")}"
    })
    .join(", ")
}

fn modeled_highlights(text: Str, built: Built, twin: Twin) -> Text {
  var told = List<Text>()
  for i, spot in built.spots {
    if not spot.is_in_object { continue }
    span = spot.clause else panic("everything is inside a clause")
    clause = text[span.start..span.end].replace(" ", "").replace("\n", "")
    steps = built.spots[i - spot.lit.0..=i + spot.lit.1]
    pieces = steps.count(it => it.is_in_object)
    lit = match twin {
      :one => [pieces, pieces, steps.size, 0]
      :other => [pieces, 0, 0, steps.size]
      :neither => [pieces, 0, 0, 0]
    }

    line = text[..span.start].split('\n').list().size
    told.push("{clause} {line}. {lit.map(it => "{it}").join(" ")} {lit.sum()}")
  }

  told.join(", ")
}

test "each mark of a generated notepad's gallery highlights the clause that the model names" {
  set_time_limit(300s)
  tab = open_page()
  click(tab, "Count up to size 10")
  var tried = 0, met = Set<Twin>()
  for seed in 0..200 {
    written = Draft.from_seed(u64(seed)).written()
    if fate_of(written) != :counted { continue }
    all = model.constructions(written, 3) catch _ { continue }
    var gallery = all.filter(it => it.size == 3)
    if all.size > 30 or gallery.size is not 2..=4 { continue }

    // Each card has to answer as one of the model's constructions does, and uses that one up.
    write(tab, written.text)
    twins = twins_on_shelf(written.text, 3)
    expect tab.count(css("#size-3 li")) == gallery.size and twins.size == gallery.size
    for i, twin in twins {
      found = highlights(tab, 3, i + 1)
      modeled = gallery.map(it => modeled_highlights(written.text, it, twin))
      expect modeled.has(found)
      _ = gallery.remove(modeled.find(found) else panic("it's there"))
      _ = met.add(twin)
    }

    tried += 1
    if tried == 8 { break }
  }

  expect tried == 8 and met.size == Twin.all.size
}
