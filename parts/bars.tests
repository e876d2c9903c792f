test "a bar spreads to whatever requires it, and not to what it requires" {
  var gains: List<i128> = [5, 6, -1, barred, 7]
  spread(edit gains, Graph.of_lists([[2], [4], [3], [4], []]))
  expect gains == [barred, 6, barred, barred, 7]
}

test "no gain pays for a bar, even one that hasn't been spread" {
  most = i128.max_value()
  expect best([barred, most - 1, 1], Graph.of_lists([[], [0], [1]]), [0, 0, 0])
    == [false, false, false]
  expect best([1, barred, most - 1], Graph.of_lists([[1], [2], []]), [0, 0, 0])
    == [false, false, true]
}
