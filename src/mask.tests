test "an 8-bit mask keeps its black and its white" {
  expect Mask.of_gray8(Extent(3, 1), [0, 1, 255]).levels() == [0, 257, 65_535]
}

expect Mask.of_gray8(Extent(2, 2), [0, 1, 2]) fails :wrong_length(4, 3)
expect Mask.of_gray16(Extent(1, 1), [0, 1]) fails :wrong_length(1, 2)

test "a sweep travels the way that its angle points" {
  square = Extent(2, 2)
  expect Mask.sweep(square).levels() == [16_384, 49_152, 16_384, 49_152]
  expect Mask.sweep(square, 90.0).levels() == [16_384, 16_384, 49_152, 49_152]
  expect Mask.sweep(square, 180.0).levels() == [49_152, 16_384, 49_152, 16_384]
  expect Mask.sweep(square, 45.0).levels() == [16_384, 32_768, 32_768, 49_152]
  expect Mask.sweep(square, -90.0) == Mask.sweep(square, 630.0)
}

test "a sweep at any angle has no seam" (degrees: Degrees) {
  row = copy Mask.sweep(Extent(9, 4), degrees).levels()[..9]
  expect row.is_sorted() or row.reversed().is_sorted()
}

test "each slat of the blinds is a whole sweep" {
  expect Mask.blinds(Extent(1, 4), 2).levels() == [16_384, 49_152, 16_384, 49_152]
}

test "a seam through the middle of a row doesn't split it" {
  expect Mask.blinds(Extent(99, 3), 2, each(90.0, 270.0)).levels()[99..198].all(level => level == 0)
}

test "a circle stays round on a wide picture" {
  levels = Mask.circle(Extent(9, 5)).levels()
  middle = 2 * 9 + 4
  expect levels[middle] == 0
  expect levels[middle + 2] == levels[middle + 2 * 9]
  expect levels[0] == levels.max()
  expect Mask.circle_at(Extent(9, 5), 4, 2).levels() == levels
}

test "a circle from outside the picture wastes no time in reaching it" {
  levels = Mask.circle_at(Extent(100, 1), -5000, 0).levels()
  expect levels.is_sorted() and levels[0] < 400 and levels[99] > 65_100
}
