fn Block.size(self) -> (Int, Int) { (@width, @height) }

test "rows, columns and tables are large enough for what's in them" {
  blocks: List<Block> = [Block { width: 10, height: 5 }, Block { width: 30, height: 8 }]
  expect row(blocks, 2).size() == (42, 8)
  expect column(blocks, 2).size() == (30, 15)
  expect ruled([blocks, blocks.reversed()], 1).size() == (64, 20)
}

test "shelves share the blocks evenly, and make room for one that's too wide" {
  blocks = List.filled(6, Block { width: 10, height: 10 })
  expect shelves(blocks, 50, 0).size() == (30, 20)
  expect shelves(blocks, 5, 0).size() == (10, 60)
}

test "text wraps at spaces, and a long word is kept whole" {
  expect paragraph("red cabbage juice", :small, 80).height == 2 * line("x", :small).height
  expect paragraph("phenolphthalein", :small, 20).width > 80
}

test "a page is A4, and grows so that nothing is cut off" {
  expect page("t", Block { width: 10, height: 10 }).contains("viewBox='0 0 794 1123'")
  expect page("t", Block { width: 1000, height: 2000 })
    .contains("width='1080' height='2080' viewBox='0 0 1080 2080'")
}

test "a name can't inject markup" {
  expect page("t", line("<b> & c", :body)).contains(">&lt;b&gt; &amp; c</text>")
}
