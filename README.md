# The Unlabeled Bottles

Makes logic puzzles in which pictured mixing results identify bottles that have lost their labels.
