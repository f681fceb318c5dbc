import test_tabs { BrowserTab, css, role, wait }
import ../steps { click, column, open_with, pictures, write }

with test_tabs

fn notes_in(tab: BrowserTab) -> List<Text> { tab.texts(css(".word-note")) }

fn note_about(node: Str) -> Text {
  "{node} is read as one node. Letters go in quotes, as in \"a\" S \"b\"."
}

test "aSb is counted and drawn as one node, with a note that goes when it's mended" {
  tab = open_with("S = empty | aSb")
  expect column(tab, 2)[..5].join(" ") == "1 1 0 0 0" and pictures(tab, "#size-1") == ["aSb"]
  expect notes_in(tab) == [note_about("aSb")]
  expect tab.has_text(css(".no-twins"), "No object is built twice up to size 30.")
  (note, gallery) = (tab.bounding_box(css(".word-note")), tab.bounding_box(css("#size-0")))
  expect note.y + note.height < gallery.y

  write(tab, `S = empty | "a" S "b"`)
  expect column(tab, 2)[..5].join(" ") == "1 0 1 0 1" and notes_in(tab) == []
}

test "each definition that uses such a node has the note, and no other does" {
  tab = open_with("Pár = (Szó, Szó)\nSzó = empty | bSzó | aSzó\nFa = levél | ág(Fa)")
  expect column(tab, 2)[..4].join(" ") == "1 4 4 0" and notes_in(tab) == [note_about("bSzó")]
  click(tab, role(:tab, "Szó"))
  expect column(tab, 2)[..4].join(" ") == "1 2 0 0" and notes_in(tab) == [note_about("bSzó")]
  click(tab, role(:tab, "Fa"))
  expect column(tab, 2)[..4].join(" ") == "0 1 1 1" and notes_in(tab) == []
}

test "an ambiguous definition has the note and its twins, and a refused one has only its reason" {
  tab = open_with("S = aSb | aSb")
  expect notes_in(tab) == [note_about("aSb")] and pictures(tab, ".twins .cards") == ["aSb", "aSb"]
  for text in ["S = aSb | S", "S = aSb S"] {
    write(tab, text)
    expect notes_in(tab) == [] and tab.count(css(".refusal")) == 1
  }
}

test "a long name fits a phone" {
  tab = open_with("S = a{"S".repeat(200)}")
  tab.resize(360, 740)
  wait(1s)
  expect notes_in(tab).size == 1 and not tab.overflows_horizontally(css(".word-note"))
  expect not tab.overflows_horizontally(css("html"))
}
