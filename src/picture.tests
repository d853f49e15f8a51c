import ./checks { refusal }

expect Extent(1920, 1080).area() == 2_073_600
expect Extent(0, 5) fails :impossible_extent(0, 5)
expect Extent(5, -1) fails :impossible_extent(5, -1)
expect Extent(Int.max_value(), 2) fails :impossible_extent(_, 2)

test "the longest side is 8,388,608 pixels" {
  expect Extent(8_388_608, 1).width == 8_388_608
  expect refusal(() => Extent(8_388_609, 1)) == "no picture can be 8388609x1"
}

test "a picture takes exactly four bytes for each pixel" {
  extent = Extent(2, 1)
  expect Picture.of_rgba(extent, [1, 2, 3, 4, 5, 6, 7, 8]).rgba() == [1, 2, 3, 4, 5, 6, 7, 8]
  expect Picture.of_rgba(extent, [1, 2, 3, 4, 5, 6]) fails :wrong_length(8, 6)
}

test "a filled picture is opaque" {
  picture = Picture.filled(Extent(1, 2), Color { red: 1, green: 2, blue: 3 })
  expect picture.rgba() == [1, 2, 3, 255, 1, 2, 3, 255]
}

test "a problem says what was expected" {
  problem = Problem.different_extents(Extent(4, 3), Extent(3, 4))
  expect "{problem}" == "expected a size of 4x3, but got 3x4"
}
