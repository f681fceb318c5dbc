# Counting Structures Notepad

A page for a math circle. Describe trees, words or tilings in a few lines, and it counts the objects of each size exactly and draws all the small ones.

    Tree = leaf
         | node(Tree, Tree)

    size leaf = 0

That gives 1, 1, 2, 5, 14, 42, … beside the trees themselves.

- **Click any part of a picture** to highlight the clause that built it, or go through a picture with the left and right arrows.
- **Guess a formula,** such as `C(2n, n) / (n + 1)` or `a(n-1) + a(n-2)`, and see where it agrees.
- **If a definition builds one object twice,** both constructions are shown side by side.
- **Bigger sizes** can be paged through, or sampled with every construction equally likely.
- **Examples** has twelve notepads, four of them traps. Whatever you edit is saved in the browser, and **Copy a link** puts a notepad in a link.

It's written in Stet, whose pages are experimental. It has no server, and has only been tried in Chromium.

    stet run --watch    # serves it at http://127.0.0.1:8080
    stet test           # runs the tests, which need Node 22.15 or later and Chromium
    stet prove          # proves the claims
    stet release        # writes the site to site/dist

## The notation

| Write | For |
|-|-|
| `Name = …` | A definition. Its name begins with a capital, in any alphabet that has them |
| `A \| B` | A choice. A line that begins or ends with `\|` carries the definition on |
| `A B` | A pair |
| `A*`, `A+`, `A?`, `A^3` | Any number, at least one, at most one, exactly three |
| `"ab"` | Letters, each of size 1. Words of U, D and F, or of brackets, can be drawn as paths |
| `[2]`, `[2 red]` | A tile, whose size is its length |
| `leaf`, `node(A, B)` | A node of size 1. Its bracket has to touch its name |
| `(A, B)` | A pair that's drawn as a tree, with a joint of size 0 |
| `empty` | Nothing, of size 0 |
| `size leaf = 0` | Another size for a node or a letter, wherever it's used |
| `# …` | A comment. The first line is the notepad's title |

A guess can use `n`, `+ - * / ^ !`, `mod`, `C(n, k)`, `F(n)`, `floor`, `ceil`, `sum(k = 0..n, …)` and earlier counts such as `a(n-1)`, and can end with `for n >= 1`. It's worked out in exact fractions, so there are no roots or decimals. `1/2n` is refused, since people read it in two ways.

## The rules that it keeps

A notepad is compiled to four kinds of rule: an atom, a wrapper, a choice and a pair. [core/grammar.stet](site/src/core/grammar.stet) says what it means for those to build a construction, and the proofs are about that. They cover calls that return.

| Rule | Proved | Only tested |
|-|-|-|
| Counts are exact whole numbers | Each count is the number of constructions of that size: every construction has a different number below the count, and every such number has a construction | Reading and compiling the notation, against known sequences and a slow model on generated notepads |
| A complete gallery holds exactly that many constructions | It has every construction of its size, once each, and nothing else. Putting twins side by side only reorders it | Which sizes get a gallery, and turning a construction into a picture |
| A definition with infinitely many of one size is refused, with the reason | Whatever is counted has finitely many of every size. Whatever is refused as infinite really has infinitely many constructions of the size that's named. Both rest on evidence that's checked on every call | That one kind of evidence or the other is always found, and the words of the reason |
| A matching guess only agrees up to the size checked | “Agrees” names a range that ends at the last size counted, and the guess's value equals the count throughout it. “Differs” names the first checked size where it doesn't. The only sizes left out are those before `for n >= …`, and a recurrence's starting values | Reading a formula, working out its values, and the words of the verdict |
| Ambiguity is shown by example | The two constructions are different, have the same size and give the same object, and nothing smaller is built twice. “No object is built twice up to size 8” is true as far as it says | Reading the object off a construction, and how far the search gets |

Nothing about the views is proved. Page tests read back the counts, galleries, highlights and verdicts, and try saving, sharing, two tabs and a phone's screen.

## What it decides where the brief is silent

- **It counts constructions.** An ambiguous definition is still counted, with a warning, and one that builds a single object in infinitely many ways is refused.
- **Two objects are the same** if they have the same pieces in the same arrangement. A tile's own color matters, and the ink of the clause that built a piece doesn't. In `node(T?, T?)`, a left child differs from a right one.
- **A definition that can never be finished,** such as `T = node(T, T)`, is refused rather than counted as zeros. A refusal only affects the definitions that use the faulty one, but a line that can't be read stops them all, and dims the last preview.
- **A recurrence is checked against the true counts,** and can't use `a(n)` itself.
- **Limits.** Counting goes up to size 100, or until a count has about 300 digits, and drawing up to size 40. Up to nine of the smallest sizes get complete galleries, of at most 100 each. The search for ambiguity stops before the size that would take it past 6,000 constructions. A notepad has at most 10,000 bytes, and a definition that compiles to over 1,000 rules, or whose smallest construction uses over 1,500, is refused as too large.

## The code

It's all in site/src.

| Folder | What's in it |
|-|-|
| core | Counting, numbering and the evidence for finite and infinite, with most of the proofs |
| notation | Reading a notepad, and compiling it to rules |
| pictures | Galleries, the search for ambiguity, and layout |
| guesses | Formulas, their values and the verdict |
| sheets | A saved notepad, and the examples |
| state, views | The page |

The page uses Stet's look, `CodeField`, data_table, panes, tabs, menus, toasts and icons. It leaves out tree_view, which draws an outline and not a diagram, and zoomable, since a picture shrinks to fit its card and a click on it already picks a clause. The panes aren't used on a phone, where the notepad goes above the preview.
