# Reviews

## 2027-01-09, at fc9a101

One small bug, in reading a guess. No count, gallery, lookup or comparison was found wrong.

### Bug: a sum's letter can silently turn `a(…)` into a product

- **Input.** In `Strip = ([1] | [2])*`, guess `sum(a = 1..2, a(n - a))`.
- **Right answer.** The help says that `a(…)` is the true count at a smaller size, so this is `a(n-1) + a(n-2)`, which agrees up to size 30, as it does when the letter is `k`. Refusing it would be right too, since the page refuses `n` as a sum's letter, and refuses `1/2n` and `2^2n` for having two readings.
- **What it did.** "Differs at size 0, where it gives −5 and the count is 1", with no warning. It worked out a × (n − a).
- **More of the same.** In "Binary trees", the right recurrence `sum(a = 0..n-1, a(a) * a(n-1-a)) for n >= 1` is told that it differs at size 1. A sum's letter `F` does the same to `F(…)`.

### For the owner to decide

Each of these was seen, and could be deliberate.

1. **Looking up `ε` says that the empty word isn't built.** In `S = ε | "a" S "b" S`, it says "It has size 1, and no construction of S builds it", above a gallery that draws the empty word as ε. README.md does say that `ε` is a letter there, but the page doesn't. In `S = (a | b)*`, which has no quotes, `abab` gets the same answer, since it's read as one node.
2. **Turning a phone loses Undo.** At 390 × 844, select the whole notepad and type `x` by mistake. Undo brings it back, but not after turning to 844 × 390, and `x` is already saved over the work. README.md names this gap.
3. **A guess is called too large when it isn't very.** Counting `W = ("a" | "b")* "c" ("a" | "b" | "c" | "d")*` to 60, the right guess `C(2^n, 2)` "has a number that's too large to work out" at size 40, where the count has 24 digits. `2^n * (2^n - 1) / 2` agrees up to 60. The cutoff, which is now in README.md's limits, is 2^40.
4. **The table says "skipped" for three different things.** For `a(n-1) + a(n-2)` in Strip above, it says so at sizes 0 and 1, which have objects. The last ticket uses that word for sizes with none.
5. **In a notepad of over 200 lines, a click may not scroll to its clause.** With `A = "a" B` on line 1, comments, and `B = "x" | "q"` on line 201, clicking q leaves the notepad at the top. On line 200 it scrolls. The list of clauses and the line number are still right.
6. **A name of 16 letters loses its choice's number.** All the boxes for `BalancedBrackets = empty | "(" BalancedBrackets ")" | "()" BalancedBrackets` read "BalancedBracket…", so only their colors say which choice was used.
7. **Damaged saved data gets no notice.** With the last five characters cut from the browser's `notepads` entry, the page opens the first example as if nothing had been saved. The old text is kept, as `notepads.unread`, but nothing says so.

### What was tried

All of it was in the built page, in Chromium.

- **Generated notepads.** 686 were checked against a new model, up to size 5: counts, the first twins, a lookup and a comparison. About 230 more, which were refused or beyond the model, were opened to look for a panic or a hang.
- **Odd and large notepads.** Accents, emoji, `#` in quotes, pieces of size 0, loops, 30 nested brackets, 481 definitions, and counts that reach 300 digits. The slowest took about a second.
- **Guesses.** About 70, most of them up to size 100: textbook formulas, each reason for skipping, starting values, the hint, and huge sums. Every row of the table can be scrolled to.
- **Pictures.** In seven notepads and every style, a click in the middle of each gallery mark would land on that mark. No edge passed behind a box in "How they're built".
- **Saved work.** Two tabs typing in turn, Undo across fields and tabs, deleting twice and undoing both, Back to a page that another tab had edited, a frozen tab and a full storage. None of those lost anything.
