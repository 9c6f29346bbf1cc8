fn Block.size(self) -> (Int, Int) { (@width, @height) }

test "rows, columns and tables are large enough for what's in them" {
  blocks: List<Block> = [Block { width: 10, height: 5 }, Block { width: 30, height: 8 }]
  expect row(blocks, 2).size() == (42, 8)
  expect column(blocks, 2).size() == (30, 15)
  expect ruled([blocks, blocks.reversed()], 1).size() == (64, 20)
}

test "shelves share the blocks evenly, and make room for one that's too wide" {
  blocks = List.filled(6, Block { width: 10, height: 10 })
  expect shelves(blocks, 50, 0).size() == (30, 20)
  expect shelves(blocks, 5, 0).size() == (10, 60)
}

test "text wraps at spaces, and a long word is kept whole" {
  expect paragraph("red cabbage juice", :small, 80).height == 2 * line("x", :small).height
  expect paragraph("phenolphthalein", :small, 20).width > 80
}

test "a page is A4, and grows so that nothing is cut off" {
  expect page("t", Block { width: 10, height: 10 }).xml().contains("viewBox='0 0 794 1123'")
  expect page("t", Block { width: 1000, height: 2000 })
    .xml()
    .contains("width='1080' height='2080' viewBox='0 0 1080 2080'")
}

test "a name can't inject markup" {
  expect page("t", line("<b> & c", :body)).xml().contains(">&lt;b&gt; &amp; c</text>")
}

// How many of these blocks go on each page, under a heading that leaves 1,000 pixels.
fn counts_for(sizes: [(Int, Int)]) -> List<Int> {
  sections = sizes.map(((width, height)) => List.filled(1, Block { width, height }))
  paginate(Block { width: 714, height: 43 }, sections, 10).map(blocks => blocks.size)
}

test "a page is filled to the last pixel, and no further" {
  expect counts_for([(714, 490), (714, 490), (714, 1)]) == [2, 1]
  expect counts_for([(714, 490), (714, 491), (714, 1)]) == [1, 2]
}

test "a tall section gets a page to itself, and doesn't shrink the others" {
  expect counts_for([(714, 5), (714, 3000), (714, 600), (714, 600)]) == [1, 1, 1, 1]
  expect counts_for([(714, 3000), (714, 5)]) == [1, 1]
}

test "a page that's shrunk for a wide section has room for more" {
  twice_as_wide = 2 * 794 - 80
  expect room_with(Block { width: twice_as_wide, height: 1 }) == 2 * 1123 - 80
  expect counts_for([(714, 600), (twice_as_wide, 600), (714, 600), (714, 600), (714, 600)])
    == [3, 1, 1]
}
