# Notes

## Open questions
- **What is an "available" test?** Here it's a mix of two different liquids whose result the table
  gives. The teacher may mark a pair `untested`. That pair is never pictured, and it might look like
  anything, so it rules nothing out. What a liquid looks like by itself is never a clue. So one
  untested pair can get a table refused, as 2 of the kitchen example's 15 pairs would. The message
  doesn't name that pair, and it may put two liquids in one group that could only be confused with a
  third. The alternative is to tell pupils that no tube is an untested pair.
- **How small is "a small set"?** Here no tube is spare, but the set isn't always the smallest
  possible. A puzzle that needs no trial and error is preferred to a shorter one that does.
- **Should the teacher be warned of results that are nearly the same?** Here a puzzle may depend on
  `"pops"` against `"popping"`, `colorless` against `no change`, or a Latin letter against a Cyrillic
  one of the same shape. The other way round, `"CO"` and `"Co"` are one result. The alternative is to
  list the results that a puzzle depends on, for her to check.
- **How large a puzzle is needed?** Here there's no limit, and the key is always one page. It's hard
  to read on A4 from about ten liquids, and some tables of 20 take minutes. The alternatives are a
  limit, or a key of several pages and a search that settles for more tubes.

## Rules that must always hold
1. Every tube shows what my table says for the two liquids that are really in those bottles.
2. Exactly one labeling fits all the tubes, and it's the one in the key.
3. If no test could tell some of my liquids apart, I'm told which, and no puzzle is made. A table
   whose liquids can be told apart is never refused for that.
4. The key never crosses out what a bottle really holds, and it ends with one liquid for each bottle.
5. Every color is named in words, so the sheet works in black and white.
6. The pupils' sheet doesn't give the answer away.

## Other rules
- A spare tube is one that the puzzle could lose and still be solved by the same method.
- `make` says when a table can't be solved without trial and error. An invented table always can.
- Results are compared by what's seen, so `fizzes, pink` is `pink with bubbles`, and both are printed
  as "pink, bubbles". A word that can't be drawn is refused unless it's in quotes.
- Names and quoted words are compared without regard to case, spaces, a closing period, the style of
  a dash or an apostrophe, or characters that don't print, such as a soft hyphen. `CO₂` is `CO2`, and
  `℃` is `°C`. Where two results match, one spelling is printed for both.
- A liquid's name can't contain a comma or `=`, or begin with `#`. It may contain `+`, but a line
  that could then be about either of two pairs is refused.
- Every shuffle is equally likely, even the one that leaves the bottles in the table's order.
- Invented liquids have fantasy names, and there are 3 to 16 of them. A teacher's table may have any
  number from 3 up, and the bottle after Z is AA.
- `make` replaces `key.svg` and then `puzzle.svg` in its folder, without asking.
