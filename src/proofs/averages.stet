// Why shrinking counts every pixel equally, in src/shrinking.stet.

part of mask

proof fn nothing_between(values: [Int], index: Int, count: Int, from: Int, to: Int) {
  require 0 <= from <= to <= values.size
  require every at in from..to { overlap(index, count, at, values.size) == 0 }
  claim weighed(values, index, count, to) == weighed(values, index, count, from)

  if from < to { nothing_between(values, index, count, from, to - 1) }
}

proof fn places_in_row(extent: Extent, start: Int) {
  require 0 <= start < extent.area(), start % extent.width == 0
  claim start + extent.width <= extent.area() and start / extent.width < extent.height
  claim every at in start..start + extent.width {
    at % extent.width == at - start and at / extent.width == start / extent.width
  }
}
