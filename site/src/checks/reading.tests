import ../notation/drafts { Draft, Term }
import ../pictures/drawings { draw }
import ../pictures/figures { Figure, shape_of }
import ../pictures/helpers { exhibit_of }

fn as_word(typed: Str) -> Shape {
  read_object(exhibit_of(`W = "a"*`, largest: 0).0, typed).shape
}

fn as_tree(typed: Str) -> Shape {
  read_object(exhibit_of(`T = "a" leaf`, largest: 0).0, typed).shape
}

// The text that a problem points at, and then its message.
fn complaint(typed: Str) -> Text {
  _ = as_tree(typed) catch Problem(problem) {
    return "{typed[problem.span.start..problem.span.end]}: {problem.message}"
  }

  "no problem"
}

test "letters can go without quotes, if the definition has nothing else" {
  for typed in ["abab", "\u{a0} abab\t", `"abab"`, `"ab" "a" "b"`, `(„ab” empty) ("a" "") "b"`] {
    expect as_word(typed) == as_tree(`"abab"`)
  }

  expect as_tree("abab") == [(:piece(:node("abab")), 0)]
}

test "anything but a quote, the word empty, or a space or ε that it doesn't use is then a letter" {
  with_both = exhibit_of(`W = " ε"*`, largest: 0).0
  for typed in ["a b", "(()", "A|b*", "# ε", "[2]", "empty empty", "e\u{301}🇭🇺"] {
    expect read_object(with_both, typed).shape == as_tree("\"{typed}\"")
    expect as_word(typed) == as_tree("\"{typed.replace(" ", "").replace("ε", "")}\"")
  }

  expect as_word("e\u{301}🇭🇺") == [(:piece(:letter("é")), 0), (:piece(:letter("🇭🇺")), 0)]
  expect as_word(" empty ") == [] and as_word(`"empty"`).size == 5
}

// The words of these letters.
fn words_of(letters: [Text]) -> Text { "W = ({letters.map(it => "\"{it}\"").join(" | ")})*" }

// Some of these are made of several characters, or have an ε in them.
const plain_letters: List<Text> = ["a", "+", "(", "#", "e\u{301}", "ε\u{301}", "ε\u{304}", "🇭🇺"]
const fillers: List<Text> = [" ", "\t", "\u{a0}", "\u{2009}", "ε", "ϵ"]

test "a word that's copied from a gallery is read as that word" {
  (grammar, exhibit) = exhibit_of(words_of([each(plain_letters), "b"]), largest: 3)
  for built in exhibit.galleries.flat_map(gallery => gallery.constructions) {
    marks = draw(grammar, Figure.of(grammar, built), :object).marks.map(it => it.glyph.text)
    for gap in ["", " ", "\n"] {
      expect read_object(grammar, marks.join(gap)).shape == shape_of(grammar, built)
    }
  }
}

test "spaces and ε that aren't the definition's letters change nothing, wherever they are" (
  is_used: [Bool; 6],
  picks: List<u8>,
  extras: List<(u8, u8)>,
) {
  used = fillers.filter(it => fillers.find(it) is some(i) and is_used[i])
  unused = fillers.filter(it => not used.has(it))
  letters = plain_letters + used
  grammar = exhibit_of(words_of(letters), largest: 0).0

  word = picks.map(it => letters[it % letters.size])
  expect read_object(grammar, word.join("")).shape == as_tree("\"{unicode.trim(word.join(""))}\"")
  if unused.is_empty() { return }
  for bare in [word, ["e", "m", "p", "t", "y"]] {
    var padded = copy bare
    for (at, pick) in extras {
      padded.insert(at % (padded.size + 1), unused[pick % unused.size])
    }

    expect read_object(grammar, padded.join("")) == read_object(grammar, bare.join(""))
  }
}

test "names, choices, repeats and unreadable text are refused with the reason" {
  expect complaint(`"a" Any`).starts_with("Any: A name stands for many objects.")
  expect complaint(`"a" | "b"`).starts_with("|: A choice gives several objects.")
  for sign in ["*", "+", "?", "^"] {
    expect complaint("node(a{sign}2)").starts_with("{sign}: An object can't have a repeat.")
  }

  expect complaint(`"ab`) == `"ab: This quote is never closed.`
  expect complaint("node(a") == "(: This bracket is never closed."
  expect complaint(")") == "): This bracket was never opened."
  expect complaint("a, b").starts_with(",: A pair needs brackets")
  expect complaint("node(a,)").starts_with(",: Something has to follow this, such as a node,")
  expect complaint("size a = 1").starts_with("=: Write just an object")
  expect complaint("[2 pink]").starts_with("pink: A tile's color is one of these")
  expect complaint("# a") == ": There's nothing here but a comment."
}

test "only a bracket that's apart from a node's name is loose, wherever that is" {
  trees = exhibit_of("T = leaf", largest: 0).0
  around = each("_", "n(a, _)", `[1] (_, a) "b"`)
  for typed in ["node (a, b)", "other \u{a0}\t(a)", "n(a) size (a)", "emptyish (a)"] {
    expect read_object(trees, around.replace("_", typed)).has_loose_bracket
  }

  for typed in [
    "node(a, b)", "node( (a, b))", "n(a) (a, b)", "(a) (a, b)", "a [2 red] (a)", "empty (a, b)",
    "ε (a, b)", `"a" (a)`, `"node (a)"`, "a # node (a)\n",
  ] {
    expect not read_object(trees, around.replace("_", typed)).has_loose_bracket
  }
}

test "plain letters have no nodes, and so no loose brackets" {
  words = exhibit_of(`W = "a"*`, largest: 0).0
  expect not read_object(words, "a (a)").has_loose_bracket
  expect read_object(words, `a ("a")`).has_loose_bracket
}

test "an object can be deeper than a notepad's brackets go" {
  expect as_tree("n(".repeat(99) + "n" + ")".repeat(99)).last() == (:piece(:node("n")), 99)
  expect complaint("n(".repeat(5000)).contains("too large to look up")
}

test "any text is read or refused" (signs: List<u8>) {
  alphabet = ["(", ")", ",", "[", "]", "2", "red", " ", "\n", "\"", "a", "empty", "size", "#", "é"]
  _ = complaint(signs.map(it => alphabet[it % alphabet.size]).join(""))
}

// A term with its names, choices and repeats taken out.
fn in_full(term: Term) -> Term {
  match term {
    :name(_) => :empty
    :choice(a, b) | :row(a, b) => :row(in_full(a), in_full(b))
    :repeat(item, _) | :bracketed(item) => :bracketed(in_full(item))
    :branch(own, first, more) => :branch(own, in_full(first), more.map(it => in_full(it)))
    :pair(a, b, more) => :pair(in_full(a), in_full(b), more.map(it => in_full(it)))
    else => term
  }
}

test "a typed object is the one that a definition with the same text builds" (seed: u64) {
  drawn = Draft.from_seed(seed)
  draft = Draft { ..drawn, a: (in_full(drawn.a.0), none), layout: :spaced }
  text = draft.written().text
  typed = text.lines()[1].strip_prefix("A = ") else panic("A comes first")
  (grammar, exhibit) = exhibit_of(text, largest: 40)
  for built in exhibit.galleries.flat_map(gallery => gallery.constructions) {
    expect as_tree(typed) == shape_of(grammar, built)
  }
}
