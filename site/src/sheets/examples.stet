// The notepads that come with the page. Their lines are short enough for the editor not to scroll.
import ./sheets { Sheet }

pub table Topic | title: Str {
  trees         | "Trees"
  words         | "Words and paths"
  tilings       | "Tilings"
  traps         | "Traps"
}

pub data Example { key id: Text, topic: Topic, sheet: Sheet }

fn example(
  id: Str,
  topic: Topic,
  text: Str,
  guess: (Text, Text)? = none,
  rival: (Text, Text)? = none,
) -> Example {
  var sheet = Sheet { text }
  if guess is some((name, formula)) { sheet.guesses[name] = formula }
  if rival is some((name, other)) { sheet.rivals[name] = other }
  Example { id, topic, sheet }
}

pub const all: List<Example> = [
  example(
    "binary-trees",
    :trees,
    text: """
      # Binary trees
      # A tree is a leaf,
      # or a node with two trees.

      Tree = leaf
           | node(Tree, Tree)

      # Only the nodes count toward size.
      size leaf = 0
      """,
    guess: ("Tree", "C(2n, n) / (n + 1)"),
  ),
  example("bushes", :trees, text: """
    # Bushes
    # A node has any number of children.
    # Where have you seen these counts?

    Bush = node(Forest)
    Forest = Bush*
    """),
  example("fak", :trees, text: """
    # Fák: egy vagy két ág
    # Names can be in any language.
    # These are the Motzkin numbers.

    Fa = levél
       | ág(Fa)
       | villa(Fa, Fa)
    """),
  example(
    "no-bb",
    :words,
    text: """
      # Words with no bb
      # Each b is followed by an a,
      # unless it comes last.

      Word = ("a" | "ba")* "b"?
      """,
    guess: ("Word", "F(n + 2)"),
  ),
  example("brackets", :words, text: """
    # Balanced brackets
    # Split the word just after the
    # partner of its first bracket.

    Word = empty
         | "(" Word ")" Word

    # Count the pairs.
    size ")" = 0
    """),
  example("mountains", :words, text: """
    # Mountain ranges
    # Go Up, Down or Flat, and end at
    # sea level, never dipping below it.

    Range = empty
          | "F" Range
          | "U" Range "D" Range
    """),
  example(
    "dominoes",
    :tilings,
    text: """
      # Squares and dominoes
      # In how many ways can they cover
      # a strip of length n?

      Strip = Tile*
      Tile = [1] | [2]
      """,
    guess: ("Strip", "a(n-1) + a(n-2)"),
  ),
  example("rods", :tilings, text: """
    # Colored rods
    # Red rods may not touch.
    # Can you find a recurrence?

    Train = (Safe | [1 red] Safe)* [1 red]?
    Safe = [1 yellow]
         | [2 blue]
         | [3 green]
    """),
  example("sums", :traps, text: """
    # An ambiguous sum
    # There's one sum of each odd length,
    # so why do the counts grow?
    # Mend it, so that each is built once.

    Sum = "1"
        | Sum "+" Sum
    """),
  example(
    "contains-ab",
    :traps,
    text: """
      # Words that contain ab
      # The guess is the true answer, but
      # this definition counts too many.
      # Try splitting at the first ab.

      Word = Any "ab" Any
      Any = ("a" | "b")*
      """,
    guess: ("Word", "2^n - n - 1"),
  ),
  example(
    "doubling",
    :traps,
    text: """
      # 1, 2, 4, 8, 16, and then?
      # Words with at most four letters b.
      # A pattern can start well and fail.

      Word = As (B (B (B B?)?)?)?
      B = "b" As
      As = "a"*
      """,
    guess: ("Word", "2^n"),
  ),
  example(
    "as-many",
    :traps,
    text: """
      # As many a as b
      # Two tries at the same words. They
      # agree on every short one, but M
      # misses some. Can you see why?

      S = empty
        | "a" S "b" S
        | "b" S "a" S

      M = empty
        | "a" M "b" | "b" M "a"
        | "ab" M | "ba" M
        | M "ab" | M "ba"
      """,
    rival: ("S", "M"),
  ),
  example("endless", :traps, text: """
    # Infinitely many
    # Stalks can grow without adding size.
    # Delete the last line to count them.

    Plant = flower
          | stalk(Plant)
          | fork(Plant, Plant)

    size stalk = 0
    """),
]

pub fn find(id: Str) -> Sheet? { all.first_where(it => it.id == id)?.sheet }
