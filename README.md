# Counting Structures Notepad

A page for a math circle. Describe trees, words or tilings in a few lines, and it counts the objects of each size exactly and draws all the small ones.

    Tree = leaf
         | node(Tree, Tree)

    size leaf = 0

That gives 1, 1, 2, 5, 14, 42, … beside the trees themselves.

- **Click any part of a picture** to highlight the clause that built it, or go through a picture with the left and right arrows.
- **Guess a formula,** such as `C(2n, n) / (n + 1)` or `a(n-1) + a(n-2)`, and see where it agrees.
- **If a definition builds one object twice,** both constructions are shown side by side.
- **Look up an object,** such as `abab` or `node(leaf, leaf)`, to see how many constructions build it, and how.
- **Compare with another definition** to find the first size where they build different objects.
- **Bigger sizes** can be paged through, or sampled with every construction equally likely.
- **Examples** has thirteen notepads, five of them traps. Whatever you edit is saved in the browser, and **Copy a link** puts a notepad in a link.

It's written in Stet, whose pages are experimental. It has no server, and has only been tried in Chromium.

    stet run --watch       # serves it at http://127.0.0.1:8080
    stet test --scripts    # runs the tests, which need Node 22.15 or later and Chromium
    stet prove             # proves the claims
    stet release           # writes the site to site/dist

## The notation

| Write | For |
|-|-|
| `Name = …` | A definition. Its name begins with a capital, in any alphabet that has them |
| `A \| B` | A choice. A line that begins or ends with `\|` carries the definition on |
| `A B` | A pair |
| `A*`, `A+`, `A?`, `A^3` | Any number, at least one, at most one, exactly three. A `+` has to touch what it repeats |
| `"ab"` | Letters, each of size 1. An emoji is one letter. Words of U, D and F, or of brackets, can be drawn as paths |
| `[2]`, `[2 red]` | A tile, whose size is its length |
| `leaf`, `node(A, B)` | A node of size 1. Its bracket has to touch its name |
| `(A, B)` | A pair that's drawn as a tree, with a joint of size 0 |
| `empty`, `ε`, `ϵ` | Nothing, of size 0. In quotes, or as part of a longer name, `ε` and `ϵ` are two ordinary letters |
| `size leaf = 0` | Another size for a node or a letter, wherever it's used |
| `# …` | A comment. The first line is the notepad's title |

Many books write a choice as `+`, so a `+` with a space before it is refused. That's as far as the check goes: a `+` that touches is a repeat, even in `"a"+"b"`, which is at least one a and then a b.

A guess can use `n`, `+ - * / ^ !`, raised digits as in `n²`, `mod`, `C(n, k)`, `F(n)`, `floor`, `ceil`, `sum(k = 0..n, …)` and earlier counts such as `a(n-1)`, and can end with `for n >= 1`. It's worked out in exact fractions, so there are no roots or decimals. `1/2n` and `2^2n` are refused, since people read each in two ways. So is `sum(a = 1..2, a(n - a))`: in a sum's term, a letter that's also a function's name can't be followed by a bracket. The sum's own limits come before its letter has a value, so `a(…)` is still a count there.

A size is **skipped** if it has no objects and the guess has no value there, because it has a fraction where a whole number is needed, divides by zero, or takes the factorial of a negative number. So `C(n, n/2)/(n/2 + 1)` agrees with `P = empty | "U" P "D" P`, and the verdict adds that sizes were skipped. A size that has objects is never skipped in this way, and nor is one where the guess gives a number. Skipped sizes at either end are left out of the verdict's range, so “Agrees up to size 29” names the last size that was compared. Skipped sizes don't end a recurrence's starting values, or hold back the hint to end with `for n >= …`.

## The two checks

**A lookup** is typed with quoted letters, tiles, nodes, brackets, commas and `empty`. Names, choices and repeats are refused. If all of the definition's pieces are letters, text with no quotes is read as plain letters. Among those, spaces, `ε` and `ϵ` are ignored, each unless the definition uses it as a letter, so `1 + 1 + 1` is `1+1+1`. The page gives the object's size and exactly how many constructions build it, and draws up to twelve. `node (leaf, leaf)` is a node and then a pair, so if nothing builds an object that has such a space, the answer adds that a node's bracket has to touch its name. A lookup works up to size 40 and 100 pieces, whatever “Count up to size” says, though a lookup that would take seconds gives up and says so.

**A comparison** treats two definitions as sets of objects, and goes size by size from 0. At the first size where they differ, it says how many objects only each one builds, and draws up to twelve a side. Otherwise it says that they're the same up to the last size compared. It stops before the first size that isn't counted or drawn for either one, or that would take either past 6,000 constructions in all.

An answer is only shown while it's about the text, the object and the choice that are on the page now. What was typed and chosen is saved, and put in links.

## The rules that it keeps

The proofs are about the work in the middle: counting, listing, searching and comparing. Three gaps apply to every rule below.

- **Reading what you type is only tested.** That goes for a notepad, a guess and an object to look up. If one is misread, the answer is exactly right about something that you didn't mean.
- **Showing an answer is only tested.** That covers the words and digits, how a picture looks, clicks and highlights, and keeping the page up to date as you type.
- **It isn't proved that an answer always comes.** The proofs say that it's right when it does.

A **construction** is one way to build an object, so an ambiguous definition has more constructions than objects.

| Rule | Proved | Only tested |
|-|-|-|
| Counts are exact whole numbers | Each count is the number of constructions of that size, for the definition that you chose. Counting reaches the size that you asked for, unless some part of the definition would have a count of over 300 digits | Just the gaps above |
| A complete gallery holds exactly that many constructions | It has every construction of its size once, and nothing else. Every letter, tile and node is in its picture. At bigger sizes, each one shown has the right size and number, and Next skips none | Which sizes get a gallery, that empty places are drawn, the Previous button, and that a random pick is fair |
| Clicking a part highlights the clause that built it | Each part of a picture belongs to the innermost clause that built it. An empty subtree belongs to the last clause that left it empty | That the clause's own text is what's highlighted, and which other parts light up |
| A definition with infinitely many of one size is refused, with the reason | Whatever is counted has finitely many constructions of every size. Whatever is refused as infinite has infinitely many of the size that's named, and the examples are among them. Both rest on evidence that's checked on every call | That the evidence is always found, the reason that's given, and that a definition is only refused as unfinished or too large when it is |
| A matching guess only agrees up to the size checked | A guess is worked out exactly. “Agrees up to size N” means that it equals the count at size N, at the first size of its range, and at every one between that isn't skipped. Any size that's counted after N was skipped. “Differs” names the first checked size where it's wrong. The only other sizes left out are a recurrence's starting values and those before `for n >= …`. A reason such as “divides by zero” is true, and so is the reason when nothing was checked | Refusing a formula that has two readings, or a sum whose letter looks like a function, and when a guess is given up on as too large or too slow |
| A size that has objects, or where the guess gives a number, is never skipped | A skipped size has no objects, and the guess has no value there, for one of the three reasons above. Such a size never counts against a guess, unless working it out was given up on. The hint to end with `for n >= …` names the size after the last wrong one. Skipped sizes don't hold it back, so long as the guess is right at some later size | That the table and the verdict say so. The table also says “skipped” for starting values and for sizes before `for n >= …`, which may have objects |
| The sizes before `for n >= …` never change a verdict | The formula isn't worked out at any of them, and the verdict's range never includes one | That the rest of what's said about the guess is the same, whatever the formula would do there |
| Ambiguity is shown by example | The two constructions are different and build the same object, and nothing smaller is built twice. “No object is built twice up to size 8” is true. The search only stops short at a size that isn't counted or drawn, or that would take it past 6,000 constructions. A gallery's = signs and its “of 31 objects” are right | Which sizes are drawn |
| A lookup's number is exactly the number of constructions of that object | The number and the size are exact, so “no construction” is true. An object is too large just when it's over size 40 or 100 pieces. The pictures are different constructions of that object, which is checked on every call | That all are drawn, up to twelve, unless they're too intricate, and that it only gives up after seconds of work. That spaces and `ε` among plain letters change nothing unless the definition uses them, and the clue about a node's bracket |
| An object shown for only one definition is built by it and not by the other | The other doesn't build it at any size, and the two differ at no smaller size. Each side's number of objects is exact, and up to twelve of those are drawn, once each | That the other definition is only called refused when it is, and that different nodes look different |
| Definitions are only called the same up to a size | Up to that size, each builds all of the other's objects. A comparison that finds no difference only stops at a size that isn't counted or drawn for either one, or that would take either past 6,000 constructions | Which sizes are drawn |
| A divider can be seen between a node's places just when one of them has several children | The object that's drawn and searched has dividers just then, however many places the node has | That each divider is drawn, and can be seen |
| A node such as `aSb` gets a note | Of the nodes without brackets that were found in a definition, the note is about the first whose name contains a definition's name. If none does, there's no note | Finding those nodes, and that the note changes no count, gallery or warning of ambiguity |

The proofs for a lookup and a comparison also need the compiled notepad to be well formed, which is checked on every call.

The claims are stated with four short sets of definitions, which a reader has to take on trust:

- [core/grammar.stet](site/src/core/grammar.stet): the four kinds of rule that a notepad is compiled to, what they build, and its size.
- [pictures/objects.stet](site/src/pictures/objects.stet): which object a construction is of, when a node gets dividers, and which clause built each part.
- [checks/meaning.stet](site/src/checks/meaning.stet): an object's size, what it means to have exactly so many constructions, and to be built by only one definition.
- [guesses/meaning.stet](site/src/guesses/meaning.stet), with [ratios.stet](site/src/guesses/ratios.stet): what a formula means.

Slow models, which share no code with what they check, cover most of what's only tested, on generated input:

- [pictures/model.tests](site/src/pictures/model.tests) lists every small construction of a notepad without the parser or the compiler. It compares the counts, the objects in each gallery as they're drawn, the twins, and what a click on each mark picks. Its nodes have up to six places.
- [checks/model.tests](site/src/checks/model.tests) uses that list too. It types each listed object and some near misses into a lookup, and compares each notepad with a slightly changed one.
- [notation/outcomes.tests](site/src/notation/outcomes.tests) decides whether a notepad should be counted, or refused as infinite or unfinished. [notation/model.tests](site/src/notation/model.tests) checks counts and infinite sizes by another method, from the parsed notepad.
- [guesses/model.tests](site/src/guesses/model.tests) writes formulas with no brackets to spare, and works them out in small numbers. It also tries each function's name as a sum's letter.

[checks/reading.tests](site/src/checks/reading.tests) copies words out of galleries into a lookup, and puts spaces and `ε` anywhere in generated words. [notation/parser.tests](site/src/notation/parser.tests) puts a `+` with a space before it in place of each choice in generated notepads.

[pictures/pairs.tests](site/src/pictures/pairs.tests) checks that pairs of different objects are never called the same or drawn alike, and that an object answers clicks in a pair as it does alone.

[pictures/edges.tests](site/src/pictures/edges.tests) checks, in pictures of how things are built, that each edge keeps clear of the marks that it doesn't join, and of the edges that it shares no mark with.

[test/pixels.mjs](site/test/pixels.mjs) takes screenshots of a few notepads in the built page: light, dark and at a phone's width. It reads each picture's letters and dividers by their contrast with what's behind them, and checks that nodes, labels, edges, tiles and slopes can be seen, that edges over a row of letters or tiles are unbroken, that none passes behind a box in one lookup and its twins, and that no two tile colors look alike. It doesn't try a picture that has a highlight, or one so wide that it's shrunk to fit its card.

[test/largest.mjs](site/test/largest.mjs) runs the largest lookups and a slow comparison through the built page.

Saving and sharing aren't proved either. Page tests read back the counts, galleries, notes, verdicts and checks, click every mark in a gallery of each of eight generated notepads, and try saving, a full storage, sharing, two tabs, Undo and a phone's screen.

## What it decides where the brief is silent

- **It counts constructions.** An ambiguous definition is still counted, with a warning, and one that builds a single object in infinitely many ways is refused.
- **Two objects are the same** if they have the same pieces in the same arrangement. A tile's own color matters, and the ink of the clause that built a piece doesn't. In `node(T?, T?)`, a left child differs from a right one.
- **Commas matter.** Dividers are drawn between a node's places just when one of them has several children, however many places it has, so `(W, W)` keeps (a, aa) apart from (aa, a). `node(T+, T+)` is a pair of rows and isn't ambiguous. A row of children is written without commas, and `node(T+ T+)` is ambiguous.
- **In a picture of how something is built, no edge passes behind a box** or any other mark that it doesn't join. Edges there go across between two rows and then straight down, for trees and strips as well as words.
- **`aSb` is one node, and gets a note.** A counted definition has the note if it uses, directly or through others, a node without brackets whose name contains that of any definition in the notepad, with the same capitals. Of several, it names the one that's written first in the definitions that it uses. The note changes no count or gallery, nor what's said about ambiguity, and letters in quotes never get it.
- **A definition that can never be finished,** such as `T = node(T, T)`, is refused rather than counted as zeros. A refusal only affects the definitions that use the faulty one, but a line that can't be read stops them all, and dims the last preview.
- **A recurrence is checked against the true counts,** and can't use `a(n)` itself.
- **Skipping alone never agrees.** If it leaves no size to check, the verdict says that nothing was checked, and the hint isn't given if nothing would be checked after it. A size before `for n >= …` doesn't make the verdict mention skipping. Where a wrong guess is told how far it agrees, that range ends at a size that was really compared.
- **`2^2n` gets no verdict.** That goes for any exponent in ordinary digits after `^` or `**`, with or without minus signs, that's touched by `n` or a sum's letter. In `2^2 n`, `2²n`, `n^2(n+1)` and `2^n(n+1)`, the power is multiplied by what follows it.
- **A guess stays with its definition's name,** and so do a lookup and a comparison. They don't follow a renaming, and come back with the old name.
- **In a lookup,** the joint of `(A, B)` is one of the 100 pieces, and an empty place isn't. A piece that the notepad doesn't have has its usual size. Nothing but spaces gets no answer. Among plain letters, `*` and `#` are letters too, and spaces at the ends are dropped even if the definition uses them. If what's left spells `empty`, as `e m p t y` does, it's the empty word, so those five letters need quotes. A space that's a letter is drawn as ␣, but typed as a space. Brackets can go 200 deep, where a notepad's go 30.
- **A lookup gives up after a fixed number of steps,** which is about two seconds' work, so it gives up on the same objects on any device.
- **A construction that uses over 1,500 rules is too intricate to draw.** If only some of an object's are, the others are drawn.
- **A comparison draws objects, never paths,** and labels nodes enough to tell apart those of both definitions.
- **Work that couldn't be saved** stays in its tab, and the browser asks before that's closed or reloaded. If another tab has saved meanwhile, this one can't save again, so use **Copy a link**. A notepad that another tab deletes stays open and says so, and an edit saves it again. Undo doesn't reach back past another tab's edit, or a change between the wide and narrow layouts.
- **Limits.** Counting goes up to size 100, or until the count of some part of the definition has about 300 digits, and drawing up to size 40. Up to nine of the smallest sizes get complete galleries, of at most 100 each. The search for ambiguity stops before the size that would take it past 6,000 constructions. A notepad has at most 10,000 bytes, and a definition that compiles to over 1,000 rules, or has a part whose smallest construction uses over 1,500, is refused as too large. A guess is given up on if it needs a number of over about 2,400 digits, or one of 2^40 or more as an exponent or inside `C(…)`. It's also given up on after a fixed amount of work. All the sizes from its `for n >= …` on share that one allowance, so the size where it “takes too long” may be quick by itself. The sizes before aren't worked out at all, so a slow formula can be tried on just the last few. The hint to end with `for n >= …` never names a size over 4.

## The code

It's all in site/src, apart from the scripts in site/test.

| Folder | What's in it |
|-|-|
| core | Counting, numbering and the evidence for finite and infinite |
| notation | Reading a notepad, compiling it to rules, and finding nodes such as `aSb` |
| pictures | Objects, galleries, the search for ambiguity, and layout |
| checks | Looking up an object, and comparing two definitions |
| guesses | Formulas, what they mean, exact fractions and the verdict |
| sheets | A saved notepad, and the examples |
| state, views | The page |

The page uses Stet's look, `CodeField`, data_table, panes, tabs, menus, toasts and icons. It leaves out tree_view, which draws an outline and not a diagram, and zoomable, since a picture shrinks to fit its card and a click on it already picks a clause. A check's picture only shrinks so far, and then its card scrolls. “Compare with” is a plain select, since a notepad has too few definitions to need combobox. The panes aren't used on a phone, where the notepad goes above the preview.
