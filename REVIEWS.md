# Reviews

## 2027-01-08, at a9ba97e

### What I tried
- `class` on 1,500 random tables of 3 to 7 liquids, with untested and unsafe pairs, against a solver that
  tries every labeling. For the 269 sets that were made, I read back the sheets' tubes and warnings, the
  keys' tubes and labels, and the marking lists. For the rest, I checked the liquids that were named.
  Nothing was wrong.
- Timing about 1,800 tables of 8 to 20 liquids, most of them with families that react alike.
- Ions and markup as names, quoted words, odd line breaks, UTF-16, a table cut short or given twice,
  `invent` piped into `make`, the largest seed with 100 sheets, links in the folder, and four runs at once.
  I looked at a marked sheet and its key in Chromium.

### Bugs

**1. Refusing a table of 13 to 15 liquids can take minutes, with nothing printed.** This one has 15:

    python3 - > slow.txt <<'END'
    plain = ["water", "salt water", "sugar water", "starch water", "epsom salt water", "glycerin"]
    acids = ["vinegar", "lemon juice", "lime juice", "orange juice", "citric acid", "cream of tartar",
             "pickle juice", "apple juice"]
    print("liquids:", ", ".join(plain + acids + ["baking soda water"]))
    for acid in acids:
        print(acid, "+ baking soda water = bubbles")
        for other in plain: print(other, "+", acid, "= untested")
    print("otherwise = no change")
    END
    tmp/main check slow.txt

- Right: exit 1 within seconds, naming the lookalikes, since the acids' rows are all the same. README.md
  says that large families "are reported promptly", and its slow refusal is 80 s for 22 liquids.
- Seen: no output after 8 minutes, when I stopped it. Without glycerin it took 129 s, without apple juice
  71 s, and without both 49 s. Without apple juice or the `untested` lines, it took 0.1 s.
- Unsafe marks do the same with no untested pair. List a1 to a5, b1 to b7 and c1, in that order, give each
  `b + c1 = bubbles` and `otherwise = no change`, and mark each b unsafe with each a and with c1. `check`
  hadn't finished after 8 minutes, and takes 0.1 s without the marks. With a1 to a4, c1 and c2, it took 90 s.

**2. An `unsafe:` line is silently lost if the comment above it ends in an unusual line break.** It needs
a file with mixed line breaks, as pasting can give, so it's rare. But the unsafe mix is then pictured.

    printf 'liquids: vinegar, bleach, juice\nvinegar + juice = pink\nbleach + juice = yellow\nvinegar + bleach = "fumes"\n# careful\runsafe: vinegar + bleach\n' |
      tmp/main make - -s 1 -o tmp/out

- Right: mark the pair, or refuse the file with exit 2. In an editor that breaks the line there, the teacher
  sees her mark on a line of its own, and relies on rules 13 and 14 of NOTES.md.
- Seen: exit 0 with no warning. Tube 2 is A + B, "fumes", and the sheet never says "do not mix". U+2028
  (line separator) in place of the `\r` does the same, and a vertical tab loses the mark too.

### For the owner to decide
- **A sheet is only safe with bottles that are filled as its own key shows.** Each sheet of a set has a
  different answer, so a class can't share one row of lettered bottles. I made 30 sheets of 5 liquids, with
  bleach marked unsafe with vinegar and with ammonia. With the bottles filled for the first sheet, 12 of
  the 30 have a tube that mixes a marked pair. Neither the pages nor `class` warn of this. Should they?
- **`vinegar + bleach = "do not mix"` marks nothing,** as NOTES.md says. So the sheet has those words in
  its table, and also pictures that mix as a tube with the caption "do not mix". Should that be refused?
- **If only unsafe mixes could tell two liquids apart, the refusal doesn't say that the marks are why**
  (see the first open question in NOTES.md). It says that no available test can, though their rows differ.
- **Quotes can change a result.** `"green gas"` is drawn as a green liquid with bubbles. `blue glows "light"`
  becomes "pale blue, glows", though it's refused without the quotes. But `pink "hisses"` and
  `"pink, hisses"` count as two results, so a puzzle may turn on where the quotes are.

## 2027-01-08, at 37bde63

### What I tried
- The key's reasoning, on 3,000 random tables of 4 to 7 liquids with untested and unsafe pairs. For the 934
  puzzles that were made, I checked each deduction and each mark in the grids, and that nothing is crossed
  out that some labeling still allows. Just the 217 keys that use trial and error were called hard, and
  none of those had a spare tube.
- Sets of 100 sheets of 3, 4 and 5 liquids. Their numbers follow the rule in NOTES.md, and `invent` and
  `make` remade every sheet exactly.
- Timing `check` on 3,600 tables of 8 to 16 liquids, and `make` on the 1,412 that it accepted. `make` never
  panicked or refused one, and took at most 37 s.
- Printing the SVG pages and a set of 40 from Chromium, long chemical names, Hebrew, dark colors with
  effects, and control characters in names and notes.
- Odd seeds and folder names, a table from a pipe, a pipe, folder or hard link in a page's place, a private
  `answers.html`, and killing `class` while it saves.

### Bugs
I found no new one. The two above are still open. The first also happens with only 12 liquids: a table
with 30 untested and 36 unsafe pairs took 150 s to refuse.

### For the owner to decide
- **Matching numbers don't show that a sheet and a key belong together, once the table has been edited.**
  Swap the first two names in the list of liquids in examples/kitchen.txt, and change no result. Puzzle 19
  then has vinegar in C, where it was in D, so a lost sheet that's remade no longer fits the marking list.
  Add `unsafe: vinegar + milk` instead, and it has the old answer but four other tubes. This also defeats
  README.md's advice to "check their numbers" after a failure. I ran `class --sheets 30 --seed 1` again
  with the swapped list, and killed it once `answers.html` was replaced. That left the old sheets beside
  new answers with the same numbers. Should the pages show which table they came from?
- **Sediment and layers can hardly be seen in a black tube.** `black`, `black precipitate` and `black layers`
  look the same in the reference table, and the large tube's sediment is barely there. `dark brown sediment`
  is little better. The captions are right, so the puzzle can be solved. Should the pictures differ too?
- **Nothing warns that the pupils' sheet is too small to read.** On A4, the results in its table come to
  7.4 points for 8 invented liquids, 5 for 12, and 3.9 for 16. README.md says that the sheet is shrunk, but
  gives sizes only for the key, whose text is larger. Should `make` and `class` say so?
- **A set can take minutes with nothing printed, even with several kinds of result.** For 13 liquids with
  five kinds, 21 untested pairs and 8 unsafe ones, `check` passed at once, and 30 sheets took 4 minutes.
  Only then does `class` say that the puzzles are hard. Should it, or `check`, say that first?
