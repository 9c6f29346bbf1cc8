# Notes

## Open questions
None.

## Rules that must always hold
1. Every tube shows what my table says for the two liquids that are really in those bottles.
2. Exactly one labeling fits all the tubes, and it's the one in the key.
3. If no test could tell some of my liquids apart, I'm told which, and no puzzle is made. A table
   whose liquids can be told apart is never refused for that.
4. The key never crosses out what a bottle really holds, and it ends with one liquid for each bottle.
5. Every color is named in words, so the sheet works in black and white.
6. The pupils' sheet doesn't give the answer away.
7. Read in order, the key's pages show every tube once, and cross out just what one long page would.
8. After a successful `make`, every key page in the folder belongs to the sheet beside it, and my
   other files are unharmed.
9. A refusal names every untested pair that could help to tell my liquids apart.
10. No answer appears twice in a class's set until every possible answer has appeared, and neighboring
    sheets never have the same answer.
11. A sheet shares a bottle's liquid with the previous sheet only if no unused answer could avoid that.
12. Each sheet of a set has one row in the marking list and one key, and both give the only labeling
    that fits its tubes.
13. No tube on any sheet or key mixes two bottles that hold a pair I marked unsafe.
14. Every sheet says "do not mix" for each pair that I marked, and for no other.
15. Every pair that I mark on a line of its own is kept out of the tubes, however my lines end.

## Other rules
- An available test is a mix of two different liquids whose result the table gives, and that isn't
  marked unsafe. Only those count as tests in rule 3. An untested pair is never pictured, and it might
  look like anything, so it rules nothing out. What a liquid looks like by itself is never a clue.
- A table that only unsafe mixes could solve is refused, as for any lookalikes.
- An unsafe mark isn't a clue. The key reasons from that pair's result as from any other, and the tubes
  leave one labeling even for a pupil who ignores the marks. Marks never change a number's answer,
  though they may change its tubes, or make it need trial and error.
- An `unsafe:` line names one pair as a result's line does, anywhere after the list of liquids, and may
  be repeated. The pair still needs a result, which may be `untested`. A line with `=` is always a
  result's line, so a name may begin with "unsafe:".
- Quoted words mark nothing. If an unmarked pair's contain "do not mix" or "unsafe", on its own line or from
  `otherwise`, the table is refused with exit 2, and the `unsafe:` line to add is given for each such pair.
  They're compared as any quoted words are, so `"Unsafely"` and even `"sun safe"` count. The pairs are in
  the order of the list of liquids, after any that are reported for having no result.
- Both of a marked pair's cells in the reference table have "do not mix" in bold, below the result.
  An invented table has no marks.
- If the table has a mark, "A sheet is safe only with bottles filled for its own puzzle number." is in
  bold above each sheet's tubes, and above the column headings on each page of the marking list. The key
  doesn't have it. `class` prints it once, just before its "Saved" line, and no other command does.
- Liquids that could be confused are reported as one group, so two of them may be in it only because
  each could be confused with a third.
- Just before its closing advice, a refusal lists each untested pair that has a reported lookalike in
  it, unless the two make up a whole group. The liquids of a pair, and the pairs, are in the order of
  the list of liquids. With no such pair, there's no such line. If any of them are marked unsafe, a line
  after the advice names those again, and says to look their results up and not to mix them.
- A "small" set of tubes has none to spare, though it isn't always the smallest possible. A spare tube
  is one that the puzzle could lose and still be solved by the same method. A puzzle that needs no
  trial and error is preferred to a shorter one that does.
- `make` says when a table can't be solved without trial and error. An invented table always can.
- Results are compared by what's seen, so `fizzes, pink` is `pink with bubbles`, and both are printed
  as "pink, bubbles". A word that can't be drawn is refused unless it's in quotes.
- Names and quoted words are compared without regard to case, spaces, a closing period, the style of
  a dash or an apostrophe, or characters that don't print, such as a soft hyphen. `CO₂` is `CO2`, and
  `℃` is `°C`. Where two results match, one spelling is printed for both.
- There's no warning about results that are nearly the same, such as `"pops"` and `"popping"`, or a
  Latin letter and a Cyrillic one of the same shape. `"CO"` and `"Co"` are one result.
- A liquid's name can't contain a comma or `=`, or begin with `#`. It may contain `+`, but a line
  that could then be about either of two pairs is refused.
- Every shuffle is equally likely, even the one that leaves the bottles in the table's order.
- Invented liquids have fantasy names, and there are 3 to 16 of them. A teacher's table may have any
  number from 3 up, and the bottle after Z is AA.
- There's no limit on a table's size. The pupils' sheet is always one page, and a large table may be
  slow. But `check`, `make` and `class` refuse within ten seconds any table of up to 16 liquids that fall
  into two or three families, where a family's members have the same results and marks.
- The key has the shelf of answers on its first page, and then the panels in order, as many to an A4
  page as fit, with none split. A page is shrunk only as far as the shelf or one of its panels needs,
  and the room that this gains is used for more panels.
- Each page of the key has the title, the puzzle's number and the legend. If there are several, each
  also has words such as "Page 2 of 3". A single page has none, even if it's shrunk.
- Without asking, `make` replaces the key's pages, removes those left by a longer key, and then
  replaces `puzzle.svg`. Its last line of output names every page.
- A leftover page is known by its name alone, which is `key-page-N.svg` with N written as `make` would
  write it. So `key-page-02.svg`, `key-page-1.svg`, `key-2.svg` and any folder are left alone, and any
  file called `key-page-3.svg` is replaced or removed, whatever is in it.
- Runs of `make` and `class` take turns in one folder, unless its disk has no locks.
- Nothing is saved through a link, since that would overwrite another file. Where a leftover page is
  a link, just the link is removed.
- A set has 2 to 100 sheets and one table. An invented table is the one for the first sheet's number.
- A set starts at the seed. Each later sheet is the next puzzle, counting up and going on at 0 after
  the largest seed, whose answer is unused and differs in every bottle from the previous sheet's. If no
  unused answer differs so, any unused one will do for that sheet. Once all are used, all are unused.
- Without asking, `class` replaces `keys.html`, `answers.html` and then `sheets.html`, and touches no
  other file. A refused table or command saves nothing.
- Each of those is self-contained, and prints on A4 with no blank page and nothing cut off. The sheets
  and the keys' pages are as `make` draws them, one to a page. `sheets.html` holds no answer, even unseen.
- Each page of the marking list has the column headings, and whole rows. With the kitchen table, its
  text prints at 9 points or more. A list that's too wide is shrunk to fit.
- `class` says once that answers are repeated, if any is, and once that the puzzles are hard, if any is.
