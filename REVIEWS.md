# Reviews

## 2027-01-09, at fc9a101

One small bug, in reading a guess. No count, gallery, lookup or comparison was found wrong.

### Bug: a sum's letter can silently turn `a(…)` into a product

- **Input.** In `Strip = ([1] | [2])*`, guess `sum(a = 1..2, a(n - a))`.
- **Right answer.** The help says that `a(…)` is the true count at a smaller size, so this is `a(n-1) + a(n-2)`, which agrees up to size 30, as it does when the letter is `k`. Refusing it would be right too, since the page refuses `n` as a sum's letter, and refuses `1/2n` and `2^2n` for having two readings.
- **What it did.** "Differs at size 0, where it gives −5 and the count is 1", with no warning. It worked out a × (n − a).
- **More of the same.** In "Binary trees", the right recurrence `sum(a = 0..n-1, a(a) * a(n-1-a)) for n >= 1` is told that it differs at size 1. A sum's letter `F` does the same to `F(…)`.

### For the owner to decide

Each of these was seen, and could be deliberate.

1. **Looking up `ε` says that the empty word isn't built.** In `S = ε | "a" S "b" S`, it says "It has size 1, and no construction of S builds it", above a gallery that draws the empty word as ε. README.md does say that `ε` is a letter there, but the page doesn't. In `S = (a | b)*`, which has no quotes, `abab` gets the same answer, since it's read as one node.
2. **Turning a phone loses Undo.** At 390 × 844, select the whole notepad and type `x` by mistake. Undo brings it back, but not after turning to 844 × 390, and `x` is already saved over the work. README.md names this gap.
3. **A guess is called too large when it isn't very.** Counting `W = ("a" | "b")* "c" ("a" | "b" | "c" | "d")*` to 60, the right guess `C(2^n, 2)` "has a number that's too large to work out" at size 40, where the count has 24 digits. `2^n * (2^n - 1) / 2` agrees up to 60. The cutoff, which is now in README.md's limits, is 2^40.
4. **The table says "skipped" for three different things.** For `a(n-1) + a(n-2)` in Strip above, it says so at sizes 0 and 1, which have objects. The last ticket uses that word for sizes with none.
5. **In a notepad of over 200 lines, a click may not scroll to its clause.** With `A = "a" B` on line 1, comments, and `B = "x" | "q"` on line 201, clicking q leaves the notepad at the top. On line 200 it scrolls. The list of clauses and the line number are still right.
6. **A name of 16 letters loses its choice's number.** All the boxes for `BalancedBrackets = empty | "(" BalancedBrackets ")" | "()" BalancedBrackets` read "BalancedBracket…", so only their colors say which choice was used.
7. **Damaged saved data gets no notice.** With the last five characters cut from the browser's `notepads` entry, the page opens the first example as if nothing had been saved. The old text is kept, as `notepads.unread`, but nothing says so.

### What was tried

All of it was in the built page, in Chromium.

- **Generated notepads.** 686 were checked against a new model, up to size 5: counts, the first twins, a lookup and a comparison. About 230 more, which were refused or beyond the model, were opened to look for a panic or a hang.
- **Odd and large notepads.** Accents, emoji, `#` in quotes, pieces of size 0, loops, 30 nested brackets, 481 definitions, and counts that reach 300 digits. The slowest took about a second.
- **Guesses.** About 70, most of them up to size 100: textbook formulas, each reason for skipping, starting values, the hint, and huge sums. Every row of the table can be scrolled to.
- **Pictures.** In seven notepads and every style, a click in the middle of each gallery mark would land on that mark. No edge passed behind a box in "How they're built".
- **Saved work.** Two tabs typing in turn, Undo across fields and tabs, deleting twice and undoing both, Back to a page that another tab had edited, a frozen tab and a full storage. None of those lost anything.

## 2027-01-09, at 9cda501

No new bug. This review looked where the one above didn't. The code hasn't changed since, so that review's bug is still there.

### For the owner to decide

Each of these was seen, and could be deliberate. The likeliest to mislead come first.

1. **A textbook's signs can be counted as something else, with no note.** `S = ("a" + "b")*` gives 1, 0, 1, 1, 2, 3, … and not the powers of 2, since `+` repeats the a. `S = ε | "a" S "b" S` gives 1, 0, 1, 0, 2, …, but with `ϵ`, which is LaTeX's `\epsilon`, it gives 0, 1, 0, 0, 1, …, since that's a node of size 1.
2. **A space turns a lookup into "no construction".** In `Sum = "1" | Sum "+" Sum`, `1+1+1` has 2 constructions, and `1 + 1 + 1` "has size 9, and no construction of Sum builds it". The page draws that word with gaps between its letters. Among binary trees, `node (leaf, leaf)` has none either. Neither answer shows how the object was read.
3. **A link can show a different verdict from its sender's.** It keeps neither the chosen definition nor "Count up to size". With `W = "c"+` and `V = W W`, choose V, count to 60 and guess `n-1 + floor(n/40) for n>=1`, which differs at size 40. The link opens on W, and V's tab says "Agrees up to size 30".
4. **A guess "takes too long" at a size that doesn't, because of sizes that it leaves out.** Counting `S = ([1] | [2] | [3])*` to 100, the right guess `sum(i=0..n, sum(j=0..i, C(i,j) C(j,n-i-j)))` is given up on at size 65, after a quarter of a second. Ending it with `for n >= 99` gets "Can't be compared at size 99, where it takes too long". If the first sum then ends at `n*floor(n/99)`, which is still n at 99 and 100, it agrees. README.md's limits don't say that all the sizes share one allowance.
5. **A sum up to `n/2` isn't rounded down.** In `S = ([1] | [2])*`, the textbook's `sum(k=0..n/2, C(n-k,k))` can't be compared at size 1. The reason is true, but the page doesn't suggest `floor`.
6. **In a wide tree drawn as an object, edges pass behind other nodes.** In `Bush = node(Bush*)`, see No. 1 at size 14. The outer leaves seem to be joined to their neighbors. The last ticket only asked for clear edges in pictures of how a word is built.
7. **Black tiles nearly run together.** In `Strip = ([1 black] | [2 black])*`, in light mode, the line between two tiles has a contrast of about 1.3 to 1, so little but a notch tells two squares from a domino.
8. **With high contrast (forced colors), a click highlights nothing in the notepad.** In the dark theme, the picked clause in the list is black on olive, and the list's dots lose their colors. The "Built by" line is still right.
9. **Reloading a tab can open another tab's notepad.** Open one notepad in the first tab and another in the second, and reload the first. It shows the second's. Nothing is lost.
10. **Deleting is final after ten seconds.** "Delete this notepad" is just under "New notepad", and doesn't ask first. Its Undo goes when the toast does.

### What was tried

All of it was in the built page, in Chromium.

- **Large numbers, against a new model.** Every count up to size 100 in 120 generated notepads of words, with up to 106 digits. Lookups of 82 words from the largest size that's drawn, with up to 41 digits of constructions. 988 generated guesses with large fractions, `mod`, `floor` and `ceil`. All were exact.
- **A page that has been used, against a fresh one.** About 4,300 random edits, clicks, keys, links and resizes, often made before the last had been answered. At 711 points, the verdicts, checks and galleries were the same as in a new tab, and nothing panicked. One further run stalled, and didn't when its seed was run again with the driver closing tabs another way.
- **Bigger sizes.** Next and Previous each gave all 243 words of one size, once each. In 2,400 random words of size 40, the letters were evenly spread.
- **Highlights and refusals.** The highlighted text was the clause's own with accents, emoji, tabs, backslashes, comments, Windows line ends and a long line. Thirteen infinite or unfinished definitions got a true reason, with the right text marked.
- **Links.** From a site in a folder, with a query, cut short, with a full stop after them, and holding HTML or broken characters.
- **The browser.** Storage refused, the worker's script missing, typing through an input method, Undo and Redo in a guess that another tab had edited, 60 saved notepads, 25 definitions, a notepad of a megabyte, and small screens. None of those lost anything.
