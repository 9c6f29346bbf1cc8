# The Unlabeled Bottles

Makes logic puzzles in which pictured mixing results identify bottles that have lost their labels.
You get SVG pages: `puzzle.svg` for the pupils, with the reference table and the test tubes, and
`key.svg`, which crosses out identities one tube at a time and says why. A long key goes on in
`key-page-2.svg`, `key-page-3.svg` and so on, and `make` removes any such pages that a longer key left
in the folder. Print them from a browser.

    stet build && cp tmp/main tmp/bottles

    tmp/bottles make examples/kitchen.txt --out tmp/lesson     # from your own table
    tmp/bottles make --liquids 5 --seed 7 --out tmp/potions    # from an invented one
    tmp/bottles invent --liquids 4 > tmp/table.txt             # print a table to edit
    tmp/bottles check tmp/table.txt                            # can its liquids be told apart?

All the pages show the puzzle's number. Give that as `--seed`, with the same table, to get them again.
**A puzzle's number holds only for the unedited table.** Even reordering the liquids changes its answer,
and no page shows which table it came from, so make all the pages again after any edit.

If no test could tell some liquids apart, the command names them, saves nothing and exits with 1.
It also names any untested pairs that it may help to test. Any other mistake exits with 2, and so
does output that can't be written.

## A set for a whole class

    tmp/bottles class examples/kitchen.txt --sheets 30 --seed 1 --out tmp/class
    tmp/bottles class --liquids 8 --sheets 30 --seed 3 --out tmp/invented

A set has 2 to 100 sheets, all from one table. The seed is the first sheet's number, and if you leave
it out you get a fresh one. No answer is repeated until every possible one has been used. Each sheet's
answer differs in every bottle from the one before it, unless no unused answer does, so hand the sheets
out in order.

You get three files, which replace any earlier set. Print each from a browser, on A4.

- `sheets.html` has the pupils' sheets. It holds no answers, so you can send it to them.
- `answers.html` is your marking list, with a row for each sheet and a box for the pupil's name.
- `keys.html` has every sheet's key.

To remake a lost sheet, find its number in the marking list, and give that to `make` with the same table:

    tmp/bottles make examples/kitchen.txt --seed 19 --out tmp/lost

If the table was invented, first get it back from `invent`, with the same `--liquids` and the number of
the set's **first** sheet. Here the set began with puzzle 3, and puzzle 6 is lost:

    tmp/bottles invent --liquids 8 --seed 3 > tmp/table.txt
    tmp/bottles make tmp/table.txt --seed 6 --out tmp/lost

Don't use `make --liquids 8 --seed 6`, which would invent another table.

## Writing a table

    # A line that begins with # is a comment.
    liquids: vinegar, baking soda water, cabbage juice, milk, water
    vinegar + baking soda water = bubbles "hisses"
    vinegar + cabbage juice = pink
    vinegar + milk = white clumps
    cabbage juice + baking soda water = dark blue
    cabbage juice + milk = untested
    otherwise = no change

A comment needs a line of its own, so a name in which `#` stands as a word by itself is refused. A
name such as `indicator #2` is allowed, and so is any `#` in a quoted note.

A line ends at a line feed, a carriage return or both together, a vertical tab, a form feed, U+0085, U+2028
or U+2029, even in a comment or between quotes. The line numbers in messages count them all.

Give each pair once, in either order, or let `otherwise` cover the rest. A pair that's `untested` is
never mixed in the puzzle. A result is `no change`, or any of these together:

- **One color,** for the whole tube: red, pink, orange, yellow, green, turquoise, blue, purple,
  brown, black, gray or white. It may be `pale` or `dark`.
- **Effects:** colorless, cloudy, bubbles, foam, clumps, sediment, crystals, layers, gel, glows, warm
  and cold.
- **Your own words** in double quotes, which are printed but not drawn. If the result could be drawn
  without the quotes, they're ignored, so `pink "fizzes"` is `pink, bubbles`. A shade in quotes only joins
  a color that comes straight after it, so `"light" blue` is pale blue, but `blue glows "light"` is plain blue.

Since `gas` is another word for bubbles, `"green gas"` is drawn as a green liquid with bubbles.
`"green fumes"` isn't drawn, and is printed as you wrote it.

Word one result in one way. `"pops"` and `"popping"` count as different results, and so do
`colorless` and `no change`, so a puzzle may depend on telling them apart.

Four to six liquids suit a page, and take no time. The pupils' sheet is always one page, so a larger
one is shrunk to fit the paper. The key takes as many A4 pages as it needs, and one is only shrunk if
the shelf or a single panel is too large for it. Its text prints at about 9 points for up to ten
invented liquids, and at 6.5 for 16.

Many liquids with few kinds of result are slow: with only two kinds, 12 liquids took 3 seconds, 16
took 25, and 20 hadn't finished in two minutes. Refusing 22 liquids with half their pairs untested
took 80 seconds. A set takes as long as making each of its sheets: 100 sheets of 16 invented liquids
took 16 seconds, and their keys fill 65 MB.

Up to 16 liquids are refused within ten seconds if they fall into two or three families, where a family's
members have the same results and marks. The slowest such table that we found took 0.4 seconds. Other
large tables may take minutes to accept or refuse, with nothing printed, above all if many of their pairs
are untested or unsafe.

## Marking a pair as unsafe

    unsafe: vinegar + bleach

Give each unsafe pair a line like this, anywhere after the list of liquids. No tube on a sheet or a key
will mix it, and both of its cells in the reference table say **do not mix**. The pair still needs a
result, from its own line or from `otherwise`, and that may be `untested`.

**The program knows no chemistry: only the pairs that you mark are treated as unsafe.** A result such
as `"poisonous fumes"` doesn't mark one.

If an unmarked pair's quoted words contain "do not mix" or "unsafe", in any case or spacing, the table is
refused, and you're told which line to add. Once the pair is marked, those words are an ordinary result.
**No other wording is looked for,** so a pair with `"don't mix"` or `"toxic"` may be pictured unless you mark it.

**A sheet is safe only with bottles filled for its own puzzle number,** so a class can't share one row
of bottles. If your table has a mark, each sheet and each page of the marking list says so, as does `class`.

The mark is a warning, and isn't a clue, so the key reasons from that pair's result as from any other.
A puzzle's number gives the same answer with or without marks, though its tubes may differ.

If only unsafe mixes could tell some liquids apart, the table is refused, even though their results
differ. If a refusal names an untested pair that you marked, it tells you to look the result up.

## What's proved, checked and tested

The checks and proofs begin once your table's lines have been read, and stop before anything is put
into words, drawn or saved. Those jobs are only tested, and so is deciding whether two names or two
quoted phrases match. The proofs don't rule out a crash, or a search that's very slow or never ends.

**Checked on every puzzle before it's drawn:**
- Each tube shows what the table lists for the liquids in its bottles.
- No tube mixes a pair that's marked unsafe, **if the bottles are filled as that puzzle's own key shows.**
  With bottles that were filled for another sheet, even one of the same set, it may.
- The key's labeling fits all the tubes, and no other labeling does.

It's proved that the check ensures all this, and that no puzzle can skip it.

**Proved,** for tables of any size:
- Each pair gets the result on its own line, or else the one on the `otherwise` line. Just the pairs on
  `unsafe:` lines are marked. The order of mixing makes no difference to either.
- A table is only accepted if each pair whose result counts as a warning is marked. That just "do not mix"
  and "unsafe" count, and which pairs a refusal names, are only tested.
 when their color, effects and quoted words match.
- A table is refused for lookalikes exactly when some wrong labeling would pass every available test.
  A test is available if the mix has a known result and isn't marked unsafe. That `check` refuses the
  same tables as `make` and `class` is only tested.
- A refusal puts any two liquids that could be confused in one group, and no group has a liquid that
  couldn't be confused. That unrelated groups are kept apart is only tested.
- A refusal lists every untested pair whose result could rule out one of those wrong labelings. Which
  other pairs it lists, their order and its warning about unsafe ones are only tested.
- The key never crosses out what a bottle really holds, or anything that the tubes so far allow. It
  ends with just the right liquid for each bottle.
- Each of the key's reasons is true of the real bottles, so each list of mixes includes the real one.
- When the key is split into pages, no part of it is lost, repeated or put out of order.
- A set has as many puzzles as you ask for, all from one table, and starts at the seed.
- No answer appears twice in a set until every possible one has appeared, and then they all count as
  unused again. Neighboring sheets never have the same answer, and share a bottle's liquid only if no
  unused answer could avoid that. That each sheet has the next number that meets these rules is only tested.

**Only tested:**
- That a puzzle is found for every table without lookalikes, and has no spare tube. These tests
  compare with a solver that tries every labeling, on up to six liquids.
- That tables of two or three families are refused within ten seconds, on 300 with 13 to 16 liquids.
- The sheet, which is read back by where things are on the page. Its words alone lead to the one
  answer, each picture is the one for its caption, and its grid and labels are blank. It says
  "do not mix" in bold in both cells of each marked pair, and of no other pair.
- That each sheet and each page of the marking list warns against other bottles exactly if there's a mark.
- That no line is lost however it ends, and when a shade in quotes joins a color.
- That marks don't change a puzzle's answer, and that the key never reasons from them.
- The key, which is read back in the same way, on up to ten liquids. That covers each label, tube and
  mark, and that each sentence follows from the tubes so far. One key of 28 bottles has its labels
  checked against its sheet.
- That each page of the key has its heading and legend, holds as many whole panels as fit, and is
  shrunk no more than it has to be.
- That every color is named, and is painted in that hue. The effects are compared with
  src/golden/effects.svg, which was checked by eye.
- Inventing tables, the messages and exit codes, and which page goes in which file.
- That leftover pages are removed and other files are left alone, that a failing disk can't leave a
  new sheet beside the wrong key, and that two runs at once don't mix their pages. A `make` that
  fails may leave the old sheet beside pages of the new key, so check their numbers or run it again.
  The same goes for `class`, which may leave the old sheets beside new keys or answers.
- That a set's sheets and keys are the pages that `make` draws, in order, and that `sheets.html` holds
  nothing else about the puzzles.
- The marking list, which is read back: its headings, each sheet's row, and the size of its text.
- That each page of a set's files takes one piece of A4. Only Chromium has been tried.

Nothing checks that text fits its box in the reader's font, since its width is an estimate.
