// The whole notation and the two checks, in three short lists.
import ../checks/lookups { largest_object_size, most_pieces }
import ../state/screen

data Entry { codes: List<Text>, key meaning: Text }

fn entry(codes: List<Text>, meaning: Str) -> Entry { Entry { codes, meaning } }

const notation = [
  entry(["A | B"], "a choice: an A or a B"),
  entry(["A B"], "a pair: an A, then a B"),
  entry(["A*", "A+"], "a sequence of As; of at least one"),
  entry(["A?", "A^3"], "one A or none; exactly three"),
  entry([`"ab"`], "letters, each of size 1"),
  entry(["[2]", "[2 red]"], "a tile, whose size is its length"),
  entry(["leaf", "node(A, B)"], "a node of size 1, and its children"),
  entry(["(A, B)"], "a pair, joined as a tree"),
  entry(["empty", "ε", "ϵ"], "nothing, of size 0"),
  entry(["size leaf = 0"], "another size for a node or a letter"),
]

const formulas = [
  entry(["2n", "n^2", "n!"], "with + − * / and brackets, all exact"),
  entry(["C(n, 2)"], "n choose 2"),
  entry(["F(n)"], "Fibonacci: F(0) = 0 and F(1) = 1"),
  entry(["a(n-1)"], "the true count at a smaller size"),
  entry(["sum(k = 0..n, k)"], "a sum, with both ends included"),
  entry(["floor(n/2)"], "rounded down, or up with ceil"),
  entry(["n mod 3"], "the remainder"),
  entry(["… for n >= 1"], "leaves out the first sizes, and spends no time on them"),
]

const objects = [
  entry([`"abab"`], "a word"),
  entry(["abab", "a b a b"], "the same, if the definition has only letters"),
  entry(["[1] [2 red]"], "a strip of tiles"),
  entry(["node(leaf, empty)"], "a tree, here with one place empty"),
  entry(["empty", "ε"], "nothing at all"),
]

pub view Crib() {
  // On a phone the notepad is above the pictures, which an open list would push out of sight.
  <details open={not screen.is_narrow}>
    <summary>"Writing a definition"</summary>
    <p>"Give each kind of object a capitalized name. It may use its own name, or another’s."</p>
    <Entries entries={notation}/>
    <p>
      "A choice is written with " <code>"|"</code> " and never " <code>"+"</code>
      ". A + is a repeat, and has to touch what it repeats, so " <code>`"a"+"b"`</code>
      " is at least one a, then a b."
    </p>
    <p>
      "Commas keep a node’s places apart, so " <code>"node(A+, A+)"</code>
      " is a pair of rows. A row of children is written without them, as in "
      <code>"node(A A+)"</code> "."
    </p>
  </details>
  <details>
    <summary>"Writing a guess"</summary>
    <Entries entries={formulas}/>
    <p>
      "A size with no objects is skipped if the guess has no value there, because it has a fraction "
      "where a whole number is needed, divides by zero or takes the factorial of a negative number. "
      "So if only the even sizes have objects, you can write " <code>"2^(n/2)"</code>
      ". A size that has objects, or where the guess gives a number, isn’t skipped in this way. "
      "A guess only agrees up to the last size where it was compared with the count."
    </p>
    <p>
      "Inside a sum whose letter is a, F or C, that letter can’t be followed by a bracket, which would "
      "make it look like the function. Choose another letter, such as k."
    </p>
  </details>
  <details>
    <summary>"Checking what it builds"</summary>
    <p>
      <b>"Look up an object"</b>
      " to see how many constructions build it, and how. Write it out in full, with no names, "
      "choices or repeats. It can have size {largest_object_size} and {most_pieces} pieces at most."
    </p>
    <Entries entries={objects}/>
    <p>
      "Among letters without quotes, spaces, ε and ϵ are ignored, each unless the definition uses it "
      "as a letter. A node’s bracket has to touch its name."
    </p>
    <p>
      <b>"Compare with"</b>
      " another definition to find the first size where one builds an object that the other "
      "doesn’t. How often an object is built makes no difference. Only the smaller sizes are "
      "compared, so finding no difference isn’t a proof."
    </p>
  </details>
}

view Entries(entries: [Entry]) {
  <dl>
    for it in entries {
      <dt>
        for code in it.codes { <code>{code}</code> }
      </dt>
      <dd>{it.meaning}</dd>
    }
  </dl>
}
