test "a root is exact on each side of a square, even one that a float can't hold" {
  root = each(2, 3, 3_037_000_500, 4_000_000_000_001, 9_007_199_254_740_993)
  square = i128(root) * root
  expect [square - 1, square, square + 1].map(each => root_down(each)) == [root - 1, root, root]
  expect [square - 1, square, square + 1].map(each => root_up(each)) == [root, root, root + 1]
}

expect root_down(0) == 0 and root_up(0) == 0
