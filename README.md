# The Unlabeled Bottles

Makes logic puzzles in which pictured mixing results identify bottles that have lost their labels.
You get two SVG pages: `puzzle.svg` for the pupils, with the reference table and the test tubes, and
`key.svg`, which crosses out identities one tube at a time and says why. Print them from a browser.

    stet build && cp tmp/main tmp/bottles

    tmp/bottles make examples/kitchen.txt --out tmp/lesson     # from your own table
    tmp/bottles make --liquids 5 --seed 7 --out tmp/potions    # from an invented one
    tmp/bottles invent --liquids 4 > tmp/table.txt             # print a table to edit
    tmp/bottles check tmp/table.txt                            # can its liquids be told apart?

Both pages show the puzzle's number. Give that as `--seed`, with the same table, to get them again.
If no test could tell some liquids apart, the command names them, saves nothing and exits with 1.
Any other mistake exits with 2.

## Writing a table

    # A line that begins with # is a comment.
    liquids: vinegar, baking soda water, cabbage juice, milk, water
    vinegar + baking soda water = bubbles "hisses"
    vinegar + cabbage juice = pink
    vinegar + milk = white clumps
    cabbage juice + baking soda water = dark blue
    cabbage juice + milk = untested
    otherwise = no change

Give each pair once, in either order, or let `otherwise` cover the rest. A pair that's `untested` is
never mixed in the puzzle. A result is `no change`, or any of these together:

- **One color,** for the whole tube: red, pink, orange, yellow, green, turquoise, blue, purple,
  brown, black, gray or white. It may be `pale` or `dark`.
- **Effects:** colorless, cloudy, bubbles, foam, clumps, sediment, crystals, layers, gel, glows, warm
  and cold.
- **Your own words** in double quotes, which are printed but not drawn.

Four to six liquids suit a page, and take no time. A larger puzzle makes a larger picture, which is
shrunk to fit the paper. Many liquids with few kinds of result are slow: with only two kinds, 12
liquids took 3 seconds, 16 took 25, and 20 hadn't finished in two minutes.

## What's proved, checked and tested

**Checked on every puzzle before it's drawn:** each tube shows what the table lists for the liquids
in its bottles, the key's labeling fits all the tubes, and no other labeling does. It's proved that
the check ensures this, and that no puzzle can skip it.

**Proved:**
- The key's grids never lose what a bottle really holds, or anything that the tubes so far allow.
- The search for lookalikes groups any two liquids that its tests could confuse, and groups none
  unless a wrong labeling passes them all. Giving it the tests and naming its groups is only tested.

**Only tested:** reading the table and looking up a pair in it, which all of the above rely on; that
a puzzle is found for every table without lookalikes, and has no spare tube; that the key ends with
one liquid for each bottle; inventing tables; and all wording and drawing, including that every color
is named. The tests compare with a solver that tries every labeling, and solve finished sheets from
their printed words alone.
