test "an 8-bit mask keeps its black and its white" {
  expect Mask.of_gray8(Extent(3, 1), [0, 1, 255]).levels() == [0, 257, 65_535]
}

expect Mask.of_gray8(Extent(2, 2), [0, 1, 2]) fails :wrong_length(4, 3)
expect Mask.of_gray16(Extent(1, 1), [0, 1]) fails :wrong_length(1, 2)
