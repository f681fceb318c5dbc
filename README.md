# Counting Structures Notepad

This is a web page for a math circle. You describe trees, words or tilings in a few lines, and it counts the objects of each size exactly and draws all the small ones. You can then guess a formula for the counts, and see how far it agrees.

The page runs in the browser, with no server of its own. It's written in Stet, whose pages are experimental, and it has only been tried in Chromium.

## Try it

You need Stet, and Node 22.15 or later. This example counts the ways to tile a strip with squares and dominoes.

1. Start the page from this folder, and open http://127.0.0.1:8080.

       stet run --watch

2. Open **My notepads**, choose **New notepad**, and type this definition. It says that a strip is any number of tiles, each of length 1 or 2.

       Strip = ([1] | [2])*

3. The preview draws the strips, and gives their counts from size 0 on.

       1, 1, 2, 3, 5, 8, 13, 21, 34, 55, 89, 144, 233, …

4. Those look like Fibonacci numbers, so type `F(n)` under **Guess a formula**. In a narrow window, choose **Counts and guess** first.

       Differs at size 0, where it gives 0 and the count is 1.

5. The guess is one place behind, so change it to `F(n + 1)`.

       Agrees up to size 30. That’s as far as it was checked, so it isn’t a proof.

From here, you can click a tile to see which clause built it, [look up an object](#looking-up-an-object) such as `[1] [2]`, or write a second definition and [compare the two](#comparing-two-definitions). **Examples** has thirteen notepads to start from, five of them traps.

## What's proved, and what's only tested

The page counts **constructions**. A construction is one way to build an object, so an ambiguous definition has more constructions than objects.

The work in the middle is proved: counting the constructions, listing them, finding two of one object, working out a guess and its verdict, looking up an object and comparing definitions. Each subject below ends by saying just what its proofs cover. Three gaps apply to all of them.

- **Reading what you type is only tested.** That goes for a notepad, a guess and an object to look up. If one is misread, the answer is exactly right about something that you didn't mean.
- **Showing an answer is only tested.** That covers the words and digits, how a picture looks, clicks and highlights, and keeping the page up to date as you type.
- **It isn't proved that an answer always comes.** The proofs say that it's right when it does.

## Writing a definition

| Write | For |
|-|-|
| `Name = …` | A definition. Its name begins with a capital, in any alphabet that has them |
| `A \| B` | A choice. A line that begins or ends with `\|` carries the definition on |
| `A B` | A pair |
| `A*`, `A+`, `A?`, `A^3` | Any number, at least one, at most one, exactly three |
| `"ab"` | Letters, each of size 1. An emoji is one letter |
| `[2]`, `[2 red]` | A tile, whose size is its length |
| `leaf`, `node(A, B)` | A node of size 1. Its bracket has to touch its name |
| `(A, B)` | A pair that's drawn as a tree, with a joint of size 0 |
| `empty`, `ε`, `ϵ` | Nothing, of size 0. In quotes, or as part of a longer name, `ε` and `ϵ` are two ordinary letters |
| `size leaf = 0` | Another size for a node or a letter, wherever it's used |
| `# …` | A comment. The first line is the notepad's title |

- **A `+` has to touch what it repeats.** Many books write a choice as `+`, so one with a space before it is refused. One that touches is always a repeat, so `"a"+"b"` is at least one a and then a b.
- **Commas matter.** `(W, W)` keeps (a, aa) apart from (aa, a), and `node(T+, T+)` is a pair of rows, which isn't ambiguous. A row of children is written without commas, and `node(T+ T+)` is ambiguous.
- **`aSb` is one node, and gets a note.** A counted definition has the note if it uses, directly or through others, a node without brackets whose name contains that of any definition in the notepad, with the same capitals. Of several, it names the one that's written first in the definitions that it uses. Letters in quotes never get it.

**Proved.** Of the nodes without brackets that were found, the note names the first that fits this rule, and there's no note if none does.

**Only tested.** Tests cover finding those nodes, and that the note changes no count, gallery or warning of ambiguity.

## Counts and refusals

- Counting goes as far as **Count up to size** says, which is at most 100. It stops sooner if some part of the definition would have a count of over 300 digits.
- A definition with infinitely many constructions of one size is refused with the reason, even if they all build one object.
- A definition that can never be finished, such as `T = node(T, T)`, is refused rather than counted as zeros.
- A definition is refused as too large if it compiles to over 1,000 rules, or has a part whose smallest construction uses over 1,500.
- A notepad has at most 10,000 bytes, and its brackets go 30 deep.
- A refusal only affects the definitions that use the faulty one. A line that can't be read stops them all, and dims the last preview.

**Proved.** Each count is the number of constructions of that size, for the definition that you chose, and counting only stops early because of those 300 digits. Whatever is counted has finitely many constructions of every size. Whatever is refused as infinite has infinitely many of the size that's named, and the examples are among them. Those last two rest on evidence that's checked on every call.

**Only tested.** Tests cover that the evidence is always found, the reason that's given, and that a definition is only refused as unfinished or too large when it is.

## Pictures

- Up to nine of the smallest sizes get complete galleries, of at most 100 constructions each. Bigger sizes, up to 40, can be paged through, or sampled with every construction equally likely.
- A construction that uses over 1,500 rules is too intricate to draw.
- Clicking any part of a picture highlights the clause that built it. The left and right arrows go through a picture's parts.
- Words of U, D and F, or of brackets, can be drawn as paths.
- Dividers, which are short upright lines, go between a node's places just when one of them has several children.
- In a picture of how something is built, no edge passes behind a box or any other mark that it doesn't join. Edges there go across between two rows and then straight down, for trees and strips as well as words.

The pictures have some known faults.

- In a wide tree that's drawn as an object, edges can pass behind other nodes, so that the outer leaves seem to be joined.
- Black tiles nearly run together in light mode.
- A box's label is cut at 16 letters, so a name that long loses the number of its choice.
- In a notepad of over 200 lines, a click may not scroll to its clause, and with high contrast (forced colors) it highlights nothing in the notepad. The “Built by” line is still right.

**Proved.** A complete gallery has every construction of its size once, and nothing else. Every letter, tile and node is in its picture. At bigger sizes, each one shown has the right size and number, and Next skips none. Each part of a picture belongs to the innermost clause that built it, and an empty subtree to the last clause that left it empty. The object that's drawn and searched keeps the rule for dividers, however many places a node has.

**Only tested.** Tests cover which sizes are drawn or get a gallery, that empty places and dividers can be seen, the edges, the Previous button, and that a random pick is fair. They also cover that the clause's own text is what's highlighted, and which other parts light up.

## Ambiguity

- If a definition builds one object twice, it's still counted, and a warning shows both constructions side by side.
- Two objects are the same if they have the same pieces in the same arrangement. A tile's own color matters, and the ink of the clause that built a piece doesn't. In `node(T?, T?)`, a left child differs from a right one.
- The search stops before the first size that isn't counted or drawn, or that would take it past 6,000 constructions.

**Proved.** The two constructions are different and build the same object, and nothing smaller is built twice. “No object is built twice up to size 8” is true, and the search only stops short for the reasons above. A gallery's = signs and its “of 31 objects” are right.

## Guessing a formula

A guess can use `n`, `+ - * / ^ !`, raised digits as in `n²`, `mod`, `C(n, k)` or `binomial(n, k)`, `F(n)` or `fib(n)`, `floor`, `ceil`, `sum(k = 0..n, …)` and earlier counts such as `a(n-1)`. It can end with `for n >= 1`.

- It's worked out in exact fractions, so there are no roots or decimals. Nothing is rounded for you, so a sum up to half of n needs `floor(n/2)`.
- A recurrence is checked against the true counts, and can't use `a(n)` itself.
- `1/2n` and `2^2n` are refused, since people read each in two ways. That goes for any exponent in ordinary digits after `^` or `**`, with or without minus signs, that's touched by `n` or a sum's letter. In `2^2 n`, `2²n`, `n^2(n+1)` and `2^n(n+1)`, the power is multiplied by what follows it.
- `sum(a = 1..2, a(n - a))` is refused too. In a sum's term, a letter that's also a function's name can't be followed by a bracket. The sum's own limits come before its letter has a value, so `a(…)` is still a count there.

### The sizes that are left out

Three kinds of size aren't compared. The table says “skipped” for all three, but the verdict and these rules keep that word for the last.

1. **The sizes before `for n >= …`** never change a verdict.
2. **A recurrence's starting values** are the first sizes, where it needs a count from before size 0. A skipped size among them doesn't end them.
3. **A size is skipped** if it has no objects and the guess has no value there, because it has a fraction where a whole number is needed, divides by zero, or takes the factorial of a negative number. So `C(n, n/2)/(n/2 + 1)` agrees with `P = empty | "U" P "D" P`, and the verdict adds that sizes were skipped.

### The verdict

- A matching guess only agrees up to the last size that was compared. Sizes that are left out at either end aren't in its range.
- A wrong guess is told the first size where it's wrong. If it was right at two or more sizes before that, it's also told the first and last of those.
- If no size is left to compare, the verdict says that nothing was checked, and why.
- A guess that's only wrong at the start gets a hint to end with `for n >= …`, which names the size after the last wrong one. That size has to be at most 4, and less than half the number of counts, rounded down. The guess also has to be right at some later size, though others may be skipped.

### When a guess is given up on

- It's too large if it needs a number of over about 2,400 digits, or one of 2^40 or more as an exponent or inside `C(…)`.
- It “takes too long” after a fixed amount of work. All the sizes from its `for n >= …` on share that allowance, so the size that's named may be quick by itself, and a slow formula can be tried on just the last few.

**Proved.** A guess is worked out exactly, and not at all before its `for n >= …`. The sizes that are left out, the verdict and the hint follow the rules above, unless working out a size was given up on. So “Agrees up to size N” means that the guess equals the count at N, at the first size of its range, and at every one between that isn't skipped, and that any size counted after N was skipped. A size that has objects, or where the guess gives a number, is never skipped. A reason such as “divides by zero” is true.

**Only tested.** Tests cover refusing a formula, when a guess is given up on, and leaving out an agreement of just one size. They also cover that all that's said about a guess is the same, whatever the formula would do before its `for n >= …`.

## Looking up an object

Type an object, such as `abab` or `node(leaf, leaf)`, under **Look up an object**. The page gives its size and exactly how many constructions build it, and draws up to twelve of those that aren't too intricate. An answer is only shown while it's about the text and the object that are on the page now.

- An object is typed with quoted letters, tiles, nodes, brackets, commas and `empty`. Names, choices and repeats are refused, and nothing but spaces gets no answer. A piece that the notepad doesn't have has its usual size.
- `node (leaf, leaf)` is a node and then a pair. If nothing builds an object that has such a space, the answer adds that a node's bracket has to touch its name.
- A lookup works up to size 40 and 100 pieces, whatever “Count up to size” says. The joint of `(A, B)` is a piece, and an empty place isn't. Brackets can go 200 deep.
- A lookup gives up, and says so, after a fixed number of steps. That's about two seconds' work, and it gives up on the same objects on any device.

If all of the definition's pieces are letters, text with no quotes is read as plain letters. In `S = (a | b)*` the pieces are nodes, so `abab` is one node there, and you need `a b a b`. Plain letters have their own rules.

- Spaces, `ε` and `ϵ` are ignored, each unless the definition uses it as a letter, so `1 + 1 + 1` is `1+1+1`. Signs such as `*` and `#` are letters.
- A space that's a letter is drawn as ␣, but typed as a space. Spaces at the ends are dropped even then.
- If what's left spells `empty`, as `e m p t y` does, it's the empty word, so those five letters need quotes.

**Proved.** The number and the size are exact, so “no construction” is true. An object is too large just when it's over the limit on size or on pieces. Two things are checked on every call: that the compiled notepad is well formed, which the proof needs, and that the pictures are different constructions of that object.

**Only tested.** Tests cover that as many are drawn as should be, that it only gives up after seconds of work, the rules for plain letters, and the clue about a node's bracket.

## Comparing two definitions

Choose another definition under **Compare with**. The page treats the two as sets of objects, and goes size by size from 0. An answer is only shown while it's about the text and the choice that are on the page now.

- At the first size where they differ, it says how many objects only each one builds, and draws up to twelve a side. Otherwise it says that they're the same up to the last size compared.
- It stops before the first size that isn't counted or drawn for either one, or that would take either past 6,000 constructions in all.
- It draws objects, never paths, and labels nodes enough to tell apart those of both definitions.

**Proved.** An object that's shown for one definition is built by it, and not by the other at any size, and the two differ at no smaller size. Each side's number is exact, and up to twelve of its objects are drawn, once each. When they're called the same up to a size, each builds all of the other's objects that far, and the comparison only stopped for the reasons above. The proof needs the compiled notepad to be well formed, which is checked on every call.

**Only tested.** Tests cover that the other definition is only called refused when it is, and that different nodes look different.

## Saving and sharing

Whatever you edit is saved in the browser, and **Copy a link** puts a notepad in a link. Both keep each definition's guess, lookup and comparison. Saving and sharing are only tested.

- A guess, a lookup and a comparison stay with their definition's name. They don't follow a renaming, and come back with the old name.
- A link keeps neither the chosen definition nor “Count up to size”, so it can show a different verdict from its sender's.
- **Delete this notepad** doesn't ask first, and its Undo goes after ten seconds.
- Work that couldn't be saved stays in its tab, and the browser asks before that's closed or reloaded. If another tab has saved meanwhile, this one can't save again, so use **Copy a link**.
- A notepad that another tab deletes stays open and says so, and an edit saves it again.
- Reloading opens the notepad that was last opened or edited in any tab, which may not be this tab's.
- Undo doesn't reach back past another tab's edit, or a change between the wide and narrow layouts, such as turning a phone. There's one known fault: if you type a guess into an empty field and another tab changes it, Undo and then Redo can add your old typing to the new guess.
- If the saved data is damaged, the page opens the first example with no notice. The old text stays in the browser's local storage, under `notepads` or `notepads.unread`.

## Working on the code

    stet test --scripts    # runs the tests, which also need Chromium
    stet prove             # proves the claims
    stet release           # writes the site to site/dist

The code is all in site/src, apart from the scripts in site/test.

| Folder | What's in it |
|-|-|
| core | Counting, numbering and the evidence for finite and infinite |
| notation | Reading a notepad, compiling it to rules, and finding nodes such as `aSb` |
| pictures | Objects, galleries, the search for ambiguity, and layout |
| checks | Looking up an object, and comparing two definitions |
| guesses | Formulas, what they mean, exact fractions, each size's standing and the verdict |
| sheets | A saved notepad, and the examples |
| state, views | The page |

The page uses Stet's look, `CodeField`, data_table, panes, tabs, menus, toasts and icons. It leaves out tree_view, which draws an outline and not a diagram, and zoomable, since a picture shrinks to fit its card and a click on it already picks a clause. A check's picture only shrinks so far, and then its card scrolls. “Compare with” is a plain select, since a notepad has too few definitions to need combobox. The panes aren't used on a phone, where the notepad goes above the preview.

### What the proofs take on trust

The claims are stated with four short sets of definitions, which a reader has to take on trust:

- [core/grammar.stet](site/src/core/grammar.stet): the four kinds of rule that a notepad is compiled to, what they build, and its size.
- [pictures/objects.stet](site/src/pictures/objects.stet): which object a construction is of, when a node gets dividers, and which clause built each part.
- [checks/meaning.stet](site/src/checks/meaning.stet): an object's size, what it means to have exactly so many constructions, and to be built by only one definition.
- [guesses/meaning.stet](site/src/guesses/meaning.stet), with [ratios.stet](site/src/guesses/ratios.stet): what a formula means.

### The tests

Slow models, which share no code with what they check, cover most of what's only tested, on generated input:

- [pictures/model.tests](site/src/pictures/model.tests) lists every small construction of a notepad without the parser or the compiler. It compares the counts, the objects in each gallery as they're drawn, the twins, and what a click on each mark picks. Its nodes have up to six places.
- [checks/model.tests](site/src/checks/model.tests) uses that list too. It types each listed object and some near misses into a lookup, and compares each notepad with a slightly changed one.
- [notation/outcomes.tests](site/src/notation/outcomes.tests) decides whether a notepad should be counted, or refused as infinite or unfinished. [notation/model.tests](site/src/notation/model.tests) checks counts and infinite sizes by another method, from the parsed notepad.
- [guesses/model.tests](site/src/guesses/model.tests) writes formulas with no brackets to spare, and works them out in small numbers. It also tries each function's name as a sum's letter.

[checks/reading.tests](site/src/checks/reading.tests) copies words out of galleries into a lookup, and puts spaces and `ε` anywhere in generated words. [notation/parser.tests](site/src/notation/parser.tests) puts a `+` with a space before it in place of each choice in generated notepads.

[pictures/pairs.tests](site/src/pictures/pairs.tests) checks that pairs of different objects are never called the same or drawn alike, and that an object answers clicks in a pair as it does alone.

[pictures/edges.tests](site/src/pictures/edges.tests) checks, in pictures of how things are built, that each edge keeps clear of the marks that it doesn't join, and of the edges that it shares no mark with.

[test/pixels.mjs](site/test/pixels.mjs) takes screenshots of a few notepads in the built page: light, dark and at a phone's width. It reads each picture's letters and dividers by their contrast with what's behind them, and checks that nodes, labels, edges, tiles and slopes can be seen, that edges over a row of letters or tiles are unbroken, that none passes behind a box in one lookup and its twins, and that no two tile colors look alike. It doesn't try a picture that has a highlight, or one so wide that it's shrunk to fit its card.

[test/largest.mjs](site/test/largest.mjs) runs the largest lookups and a slow comparison through the built page.

Page tests follow the example at the top of this file, read back the counts, galleries, notes, verdicts and checks, click every mark in a gallery of each of eight generated notepads, and try saving, a full storage, sharing, two tabs, Undo and a phone's screen.
