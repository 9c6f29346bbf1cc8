# The Unlabeled Bottles

This command makes logic puzzles for a science class to solve on paper before a kitchen chemistry
lesson. You list a few liquids and what is seen when each pair is mixed, or let it invent them. It
shuffles the bottles' labels, and pictures just enough test tubes for a pupil to work out which is which.

If your class will mix real liquids, read [Safety](#safety) first.

## Making a puzzle

Build the program, and give it a table:

    stet build && cp tmp/main tmp/bottles
    tmp/bottles make examples/kitchen.txt --seed 1 --out tmp/lesson

The second command prints:

    Puzzle 1 has 6 bottles and 4 tubes.
    Saved puzzle.svg and key.svg in tmp/lesson

Print the pages from a browser. `puzzle.svg` is for the pupils, and has the reference table and the test
tubes. `key.svg` is for you, and crosses out identities one tube at a time and says why. A long key goes
on in `key-page-2.svg`, `key-page-3.svg` and so on, and `make` removes any such pages that a longer key
left in the folder.

You can also have a table invented, or check one without making a puzzle:

    tmp/bottles make --liquids 5 --seed 7 --out tmp/potions    # a puzzle from an invented table
    tmp/bottles invent --liquids 4 > tmp/table.txt             # print a table to edit
    tmp/bottles check tmp/table.txt                            # can its liquids be told apart?

Without `--seed`, you get a fresh puzzle. All its pages show its number, and giving that as `--seed`, with
the same table, makes them again. **A puzzle's number holds only for the unedited table.** Even reordering
the liquids changes its answer, and no page shows which table it came from, so make all the pages again
after any edit.

If no test could tell some liquids apart, the command names those lookalikes, saves nothing and exits
with 1. It also names any untested pairs that it may help to test. Any other mistake exits with 2, and so
does output that can't be written.

## Safety

Give each unsafe pair a line like this in your table, anywhere after the list of liquids:

    unsafe: vinegar + bleach

That marks the pair. No tube on a sheet or a key will mix it, and both of its cells in the reference
table say **do not mix**. This protection has three limits:

- **The program knows no chemistry: only the pairs that you mark are treated as unsafe.** A result such
  as `"poisonous fumes"` doesn't mark one.
- **A sheet is safe only with bottles filled for its own puzzle number,** so a class can't share one row
  of bottles. If your table has a mark, each sheet and each page of the marking list says so, as does `class`.
- **A forgotten mark is noticed only if the pair's quoted words contain "do not mix" or "unsafe",** in any
  case or spacing. The table is then refused with exit code 2, and you're told which line to add. No other
  wording is looked for, so a pair with `"don't mix"` or `"toxic"` may be pictured unless you mark it.

A marked pair still needs a result, from its own line or from `otherwise`, and that may be `untested`. For
such a pair, `"do not mix"` is an ordinary result. The mark isn't a clue, so the key reasons from that
pair's result as from any other. A puzzle's number gives the same answer with or without marks, though
its tubes may differ.

If only unsafe mixes could tell some liquids apart, the table is refused, even though their results
differ. If a refusal names an untested pair that you marked, it tells you to look the result up.

## Writing a table

A table is a text file that lists the liquids, and then says what is seen when each pair is mixed:

    # A line that begins with # is a comment.
    liquids: vinegar, baking soda water, cabbage juice, milk, water
    vinegar + baking soda water = bubbles "hisses"
    vinegar + cabbage juice = pink
    vinegar + milk = white clumps
    cabbage juice + baking soda water = dark blue
    cabbage juice + milk = untested
    otherwise = no change

Give each pair once, in either order, or let `otherwise` cover the rest. A pair that's `untested` is
never mixed in the puzzle. A result is `no change`, or any of these together:

- **One color,** for the whole tube: red, pink, orange, yellow, green, turquoise, blue, purple,
  brown, black, gray or white. It may be `pale` or `dark`.
- **Effects:** colorless, cloudy, bubbles, foam, clumps, sediment, crystals, layers, gel, glows, warm
  and cold.
- **Your own words** in double quotes, which are printed but not drawn. If the result could be drawn
  without the quotes, they're ignored, so `pink "fizzes"` is `pink, bubbles`. A shade in quotes only joins
  a color that comes straight after it, so `"light" blue` is pale blue, but `blue glows "light"` is plain blue.

Since `gas` is another word for bubbles, `"green gas"` is drawn as a green liquid with bubbles.
`"green fumes"` isn't drawn, and is printed as you wrote it.

Word one result in one way. `"pops"` and `"popping"` count as different results, and so do
`colorless` and `no change`, so a puzzle may depend on telling them apart.

A comment needs a line of its own, so a name in which `#` stands as a word by itself is refused. A
name such as `indicator #2` is allowed, and so is any `#` in a quoted note.

[NOTES.md](NOTES.md) has the finer rules, such as how names are compared and what ends a line.

## A set for a whole class

    tmp/bottles class examples/kitchen.txt --sheets 6 --seed 1 --out tmp/class

This prints:

    Made 6 sheets of 6 bottles: puzzles 1, 12, 19, 22, 27 and 29.
    Saved sheets.html, answers.html and keys.html in tmp/class

A set has 2 to 100 sheets, all from one table. The seed is the first sheet's number, and if you leave
it out you get a fresh one. No answer is repeated until every possible one has been used. Each sheet's
answer differs in every bottle from the one before it, unless no unused answer does, so hand the sheets
out in order.

You get three files, which replace any earlier set. Print each from a browser, on A4.

- `sheets.html` has the pupils' sheets. It holds no answers, so you can send it to them.
- `answers.html` is your marking list, with a row for each sheet and a box for the pupil's name.
- `keys.html` has every sheet's key.

To remake a lost sheet, find its number in the marking list, and give that to `make` with the same table:

    tmp/bottles make examples/kitchen.txt --seed 19 --out tmp/lost

If the table was invented, first get it back from `invent`, with the same `--liquids` and the number of
the set's **first** sheet. Here the set began with puzzle 3, and puzzle 6 is lost:

    tmp/bottles class --liquids 8 --sheets 30 --seed 3 --out tmp/invented
    tmp/bottles invent --liquids 8 --seed 3 > tmp/table.txt
    tmp/bottles make tmp/table.txt --seed 6 --out tmp/lost

Don't use `make --liquids 8 --seed 6`, which would invent another table.

## Large tables

There's no limit on a table's size, but four to six liquids suit a page, and take no time. The pupils'
sheet is always one page, so a larger one is shrunk to fit the paper. The key takes as many A4 pages as
it needs, and one is only shrunk as far as the shelf of answers or a single tube's panel needs. Its text
prints at about 9 points for up to ten invented liquids, and at 6.5 for 16.

Many liquids with few kinds of result are slow: with only two kinds, 12 liquids took 3 seconds, 16
took 25, and 20 hadn't finished in two minutes. Refusing 22 liquids with half their pairs untested
took 80 seconds. A set takes as long as making each of its sheets: 100 sheets of 16 invented liquids
took 16 seconds, and their keys fill 65 MB.

Up to 16 liquids are refused within ten seconds if they fall into two or three families, where a family's
members have the same results and marks. The slowest such table that we found took 0.4 seconds. Other
large tables may take minutes to accept or refuse, with nothing printed, above all if many of their pairs
are untested or unsafe.

## What's proved, checked and tested

The checks and proofs begin once your table's lines have been read, and stop before anything is put
into words, drawn or saved. They don't rule out a crash, or a search that's very slow or never ends.
`stet prove` runs the proofs, and `stet test --scripts` runs the tests.

### Checked on every puzzle before it's drawn
- Each tube shows what the table lists for the liquids in its bottles.
- No tube mixes a pair that's marked unsafe, **if the bottles are filled as that puzzle's own key shows.**
  With bottles that were filled for another sheet, even one of the same set, it may.
- The key's labeling fits all the tubes, and no other labeling does.

It's proved that the check ensures all this, and that no puzzle can skip it.

### Proved, for tables of any size
- Each pair gets the result on its own line, or else the one on the `otherwise` line. Just the pairs on
  `unsafe:` lines are marked. The order of mixing makes no difference to either.
- A table is accepted only if each pair whose result is recognized as saying not to mix it is marked.
- Two results count as the same exactly when their color, effects and quoted words match.
- `make` and `class` refuse a table for lookalikes exactly when some wrong labeling would pass every
  available test. A test is available if the mix has a known result and isn't marked unsafe.
- A refusal puts any two liquids that could be confused in one group, and no group has a liquid that
  couldn't be confused.
- A refusal lists every untested pair whose result could rule out one of those wrong labelings.
- The key never crosses out what a bottle really holds, or anything that the tubes so far allow. It
  ends with just the right liquid for each bottle.
- Each of the key's reasons is true of the real bottles, so each list of mixes includes the real one.
- When the key's parts are shared out among its pages, none is lost, repeated or put out of order.
- A set has as many puzzles as you ask for, all from one table, and starts at the seed.
- No answer appears twice in a set until every possible one has appeared, and then they all count as
  unused again. Neighboring sheets never have the same answer, and share a bottle's liquid only if no
  unused answer could avoid that.

### Only tested
- **Reading a table.** Tests check that no line is lost however it ends, when two names or two quoted
  phrases match, and when a shade in quotes joins a color. They check that just "do not mix" and "unsafe"
  are recognized as saying not to mix, and which pairs you're then told to mark.
- **Choosing the tubes.** A puzzle is found for every table without lookalikes, and has no spare tube.
  These tests compare with a solver that tries every labeling, on up to six liquids. Marks don't change a
  puzzle's answer, and the key never reasons from them.
- **Refusals.** `check` refuses the same tables as `make` and `class`, and unrelated groups are kept apart.
  Tests also cover which other untested pairs are listed, their order, and the line about unsafe ones.
  The limit of ten seconds is tried on 300 tables of two or three families, with 13 to 16 liquids.
- **The sheet** is read back by where things are on the page. Its words alone lead to the one answer, each
  picture is the one for its caption, and its grid and labels are blank. It says "do not mix" in bold in
  both cells of each marked pair, and of no other pair. It warns against other bottles exactly if there's a mark.
- **The key** is read back in the same way, on up to ten liquids. That covers each label, tube and symbol,
  and that each sentence follows from the tubes so far. One key of 28 bottles has its labels checked
  against its sheet. Each page has its heading and legend, holds as many whole panels as fit, and is
  shrunk no more than it has to be.
- **The pictures.** Every color is named, and is painted in that hue. The effects are compared with
  src/golden/effects.svg, which was checked by eye.
- **A set.** Each sheet has the next number that meets the proved rules. The sheets and keys are the pages
  that `make` draws, in order, and `sheets.html` holds nothing else about the puzzles. Each page of the
  three files takes one piece of A4, though only Chromium has been tried.
- **The marking list** is read back for its headings, each sheet's row and the size of its text. Each of
  its pages warns against other bottles exactly if there's a mark.
- **Saving.** Each page goes in the right file, leftover pages are removed, and other files are left alone.
  Two runs at once don't mix their pages, and a failing disk can't leave a new sheet beside the wrong key.
  A `make` or `class` that fails may leave old sheets beside new keys or answers, so check their numbers or
  run it again.
- **The commands.** Tests cover inventing tables, the messages and the exit codes.

Nothing checks that text fits its box in the reader's font, since its width is an estimate.
