# Notes

## Rules that must always hold
1. Every tube shows what my table says for the two liquids that are really in those bottles.
2. Exactly one labeling fits all of a sheet's tubes, and it's the one in the key. Each sheet of a set
   has one key and one row in the marking list, and both give that labeling.
3. If no available test could tell some of my liquids apart, no puzzle is made. I'm told which they
   are, and every untested pair that could help. A table whose liquids can be told apart is never
   refused for that.
4. The key never crosses out what a bottle really holds, and it ends with one liquid for each bottle.
   Read in order, its pages show every tube once, and cross out just what one long page would.
5. Every color is named in words, so the sheet works in black and white.
6. The pupils' sheet doesn't give the answer away, and `sheets.html` holds no answer, even unseen.
7. After a successful `make`, every key page in the folder belongs to the sheet beside it. Neither
   `make` nor `class` harms my other files.
8. No answer appears twice in a class's set until every possible answer has appeared. Neighboring sheets
   never have the same answer, and share a bottle's liquid only if no unused answer could avoid that.
9. No tube on any sheet or key mixes two bottles that hold a pair I marked unsafe on a line of its own,
   however my lines end.
10. Every sheet says "do not mix" for each pair that I marked, and for no other.

## Other rules

### Reading a table
- A line ends at a line feed, a carriage return or both together, a vertical tab, a form feed, U+0085,
  U+2028 or U+2029, even in a comment or between quotes. The line numbers in messages count them all.
- A liquid's name can't contain a comma or `=`, or begin with `#`. It may contain `+`, but a line
  that could then be about either of two pairs is refused.
- Results are compared by what's seen, so `fizzes, pink` is `pink with bubbles`, and both are printed
  as "pink, bubbles". A word that can't be drawn is refused unless it's in quotes.
- Names and quoted words are compared without regard to case, spaces, a closing period, the style of
  a dash or an apostrophe, or characters that don't print, such as a soft hyphen. `CO₂` is `CO2`, `℃` is
  `°C`, and `"CO"` is `"Co"`. Where two results match, one spelling is printed for both.
- Nothing is said about results that are nearly the same, such as two that differ by a Latin letter
  and a Cyrillic one of the same shape.
- An `unsafe:` line names one pair as a result's line does, and may be repeated. A line with `=` is
  always a result's line, so a name may begin with "unsafe:".
- "Do not mix" and "unsafe" are compared as any quoted words are, so `"Unsafely"` and even `"sun safe"`
  need a mark, whether they're on the pair's own line or come from `otherwise`. The `unsafe:` lines to add
  are given in the order of the list of liquids, after any pairs that are reported for having no result.

### Making a puzzle or a set
- A teacher's table may have any number of liquids from 3 up, and the bottle after Z is AA. An invented
  table has 3 to 16 liquids with fantasy names, and no marks.
- An untested pair might look like anything, so it rules nothing out. A test always mixes two different
  liquids, so what a liquid looks like by itself is never a clue.
- The tubes leave one labeling even for a pupil who ignores the marks. Marks may make a puzzle need
  trial and error.
- Every shuffle is equally likely, even the one that leaves the bottles in the table's order.
- A "small" set of tubes has none to spare, though it isn't always the smallest possible. A spare tube
  is one that the puzzle could lose and still be solved by the same method. A puzzle that needs no
  trial and error is preferred to a shorter one that does.
- `make` and `class` say once if any of their puzzles needs trial and error. An invented table's never do.
- Each sheet of a set after the first is the next puzzle whose answer meets rule 8, counting up and
  going on at 0 after the largest seed. `class` says once that answers are repeated, if any is.

### Refusing a table
- Liquids that could be confused are reported as one group, so two of them may be in it only because
  each could be confused with a third.
- Just before its closing advice, a refusal lists each untested pair that has a reported lookalike in
  it, unless the two make up a whole group. The liquids of a pair, and the pairs, are in the order of
  the list of liquids. With no such pair, there's no such line. If any of them are marked unsafe, a line
  after the advice names those again, and says not to mix them.

### The pages
- In the reference table, "do not mix" is below the pair's result.
- If the table has a mark, "A sheet is safe only with bottles filled for its own puzzle number." is in
  bold above each sheet's tubes, and above the column headings on each page of the marking list. The key
  doesn't have it. `class` prints it once, just before its "Saved" line, and no other command does.
- The key has the shelf of answers on its first page, and then the panels in order, as many to a page
  as fit, with none split. The room that's gained by shrinking a page is used for more panels.
- Each page of the key has the title, the puzzle's number and the legend. If there are several, each
  also has words such as "Page 2 of 3". A single page has none, even if it's shrunk.
- Each page of the marking list has the column headings, and whole rows. With the kitchen table, its
  text prints at 9 points or more. A list that's too wide is shrunk to fit.
- Each of a set's files is self-contained, and prints with no blank page and nothing cut off.

### Saving
- Without asking, `make` replaces the key's pages, removes those left by a longer key, and then
  replaces `puzzle.svg`. Its last line of output names every page.
- Without asking, `class` replaces `keys.html`, `answers.html` and then `sheets.html`. A refused table
  or command saves nothing.
- A leftover page is known by its name alone, which is `key-page-N.svg` with N written as `make` would
  write it. So `key-page-02.svg`, `key-page-1.svg`, `key-2.svg` and any folder are left alone, and any
  file called `key-page-3.svg` is replaced or removed, whatever is in it.
- Runs of `make` and `class` take turns in one folder, unless its disk has no locks.
- Nothing is saved through a link, since that would overwrite another file. Where a leftover page is
  a link, just the link is removed.
