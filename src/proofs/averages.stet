// Why shrinking counts every pixel equally, in src/shrinking.stet.

part of mask

proof fn nothing_between(values: [Int], index: Int, count: Int, from: Int, to: Int) {
  require 0 <= from <= to <= values.size
  require every at in from..to { overlap(index, count, at, values.size) == 0 }
  claim weighed(values, index, count, to) == weighed(values, index, count, from)

  if from < to { nothing_between(values, index, count, from, to - 1) }
}

// A shrunk pixel is never darker or lighter than all of the old ones that it covers.
internal proof fn shrinking_stays_within_the_grays(
  mask: Mask,
  extent: Extent,
  at: Size,
  darkest: Int,
  lightest: Int,
) {
  require only_shrinks(mask.extent, extent), at < extent.area()
  require every x in 0..mask.extent.width {
    every y in 0..mask.extent.height {
      if overlap(at % extent.width, extent.width, x, mask.extent.width) > 0
          and overlap(at / extent.width, extent.height, y, mask.extent.height) > 0 {
        darkest <= mask.level_at(x, y) <= lightest
      }
    }
  }

  claim if mask.resized(extent) returns shrunk { darkest <= shrunk.levels()[at] <= lightest }

  spec (width, height) = (mask.extent.width, mask.extent.height)
  spec sums = mask.weighed_columns(at / extent.width, extent.height)
  prove every x in 0..width {
    if overlap(at % extent.width, extent.width, x, width) > 0 {
      darkest * height <= sums[x] <= lightest * height
    }
  } by {
    if overlap(at % extent.width, extent.width, x, width) > 0 {
      weighed_between(mask.column(x), at / extent.width, extent.height, darkest, lightest)
    }
  }

  weighed_between(sums, at % extent.width, extent.width, darkest * height, lightest * height)
  sums_are_not_negative(mask, extent, at % extent.width, at / extent.width)
  nearest_between(
    weighed(sums, at % extent.width, extent.width, width),
    width * height,
    darkest,
    lightest,
  )
}

proof fn sums_are_not_negative(mask: Mask, extent: Extent, x: Int, y: Int) {
  claim weighed(mask.weighed_columns(y, extent.height), x, extent.width, mask.extent.width) >= 0

  prove every at in 0..mask.extent.width { mask.weighed_columns(y, extent.height)[at] >= 0 }
}

proof fn nearest_between(sum: Int, area: Int, low: Int, high: Int) {
  require area > 0, sum >= 0, low * area <= sum <= high * area
  claim low <= nearest(sum, area) <= high
}

proof fn weighed_between(values: [Int], index: Int, count: Int, low: Int, high: Int) {
  require 0 <= index < count
  require every at in 0..values.size {
    if overlap(index, count, at, values.size) > 0 { low <= values[at] <= high }
  }

  claim low * values.size <= weighed(values, index, count, values.size) <= high * values.size

  partly_weighed_between(values, index, count, low, high, values.size)
}

// How many of a new pixel's units the first `done` old ones fill.
spec fn filled(index: Int, count: Int, done: Int, source_count: Int) -> Int {
  max(min(done * count - index * source_count, source_count), 0)
}

proof fn overlap_fills(index: Int, count: Int, at: Int, source_count: Int) {
  require count >= 0, source_count >= 0
  claim filled(index, count, at + 1, source_count)
    == filled(index, count, at, source_count) + overlap(index, count, at, source_count)
}

proof fn partly_weighed_between(
  values: [Int],
  index: Int,
  count: Int,
  low: Int,
  high: Int,
  done: Int,
) {
  require 0 <= index < count, 0 <= done <= values.size
  require every at in 0..values.size {
    if overlap(index, count, at, values.size) > 0 { low <= values[at] <= high }
  }

  claim low * filled(index, count, done, values.size) <= weighed(values, index, count, done)
  claim weighed(values, index, count, done) <= high * filled(index, count, done, values.size)

  if done > 0 {
    partly_weighed_between(values, index, count, low, high, done - 1)
    overlap_fills(index, count, done - 1, values.size)
  }
}

// Every pixel counts equally, so a mask's average gray moves by at most half a level. Both sides
// are multiplied by the two areas.
internal proof fn shrinking_keeps_the_average_gray(mask: Mask, extent: Extent) {
  require only_shrinks(mask.extent, extent)

  spec (old_area, new_area) = (mask.extent.width * mask.extent.height, extent.width * extent.height)

  claim if mask.resized(extent) returns shrunk {
    2 * (shrunk.levels().sum() * old_area - mask.levels().sum() * new_area).abs()
      <= old_area * new_area
  }

  if mask.resized(extent) returns shrunk { averages_are_near(mask, shrunk) }
}

proof fn averages_are_near(mask: Mask, shrunk: Mask) {
  require shrunk.is_average_of(mask)

  spec (old_area, new_area) =
    (mask.extent.width * mask.extent.height, shrunk.extent.width * shrunk.extent.height)

  claim is_near(shrunk.levels().sum(), mask.levels().sum() * new_area, old_area, new_area)

  rows_are_near(mask, shrunk, shrunk.extent.height)
  rows_share_the_levels(mask, shrunk.extent.height)
}

// The first `done` new pixels along a side, added up before they're rounded.
spec fn weighed_total(values: [Int], count: Int, done: Int, old_done: Int) -> Int {
  range_list(0, done).sum(index => weighed(values, index, count, old_done))
}

proof fn one_more_value(values: [Int], count: Int, done: Int, at: Int) {
  require 0 <= done <= count, 0 <= at < values.size
  claim weighed_total(values, count, done, at + 1)
    == weighed_total(values, count, done, at) + values[at] * filled(at, values.size, done, count)

  if done > 0 {
    one_more_value(values, count, done - 1, at)
    overlap_fills(at, values.size, done - 1, count)
    prove overlap(at, values.size, done - 1, count) == overlap(done - 1, count, at, values.size)
  }
}

// Each old pixel is shared out in full.
proof fn values_count_equally(values: [Int], count: Int, done: Int) {
  require count > 0, 0 <= done <= values.size
  claim weighed_total(values, count, count, done) == count * values[..done].sum()

  if done > 0 {
    values_count_equally(values, count, done - 1)
    one_more_value(values, count, count, done - 1)
  }
}

spec fn Mask.weighed_rows(self, height: Int, done: Int) -> Int {
  range_list(0, done).sum(y => @weighed_columns(y, height).sum())
}

proof fn rows_share_the_levels(mask: Mask, height: Int) {
  require height > 0
  claim mask.weighed_rows(height, height) == height * mask.levels().sum()

  spec xs = range_list(0, mask.extent.width)
  prove every x in xs {
    weighed_total(mask.column(x), height, height, mask.extent.height)
      == height * mask.column(x).sum()
  } by {
    values_count_equally(mask.column(x), height, mask.extent.height)
  }

  sum_by_rows_or_columns(
    range_list(0, height),
    xs,
    (y, x) => weighed(mask.column(x), y, height, mask.extent.height),
    y => mask.weighed_columns(y, height).sum(),
    x => height * mask.column(x).sum(),
  )
  columns_add_up(mask)
}

proof fn columns_add_up(mask: Mask) {
  claim range_list(0, mask.extent.width).sum(x => mask.column(x).sum()) == mask.levels().sum()

  rows_add_up(mask, mask.extent.height)

  sum_by_rows_or_columns(
    range_list(0, mask.extent.height),
    range_list(0, mask.extent.width),
    (y, x) => mask.level_at(x, y),
    y => mask.row_total(y, mask.extent.width),
    x => mask.column(x).sum(),
  )
}

spec fn Mask.row_total(self, y: Int, done: Int) -> Int {
  range_list(0, done).sum(x => @level_at(x, y))
}

proof fn row_adds_up(mask: Mask, y: Int, done: Int) {
  require 0 <= y < mask.extent.height, 0 <= done <= mask.extent.width
  claim y * mask.extent.width + done <= mask.levels().size
  claim mask.levels()[..y * mask.extent.width + done].sum()
    == mask.levels()[..y * mask.extent.width].sum() + mask.row_total(y, done)

  if done > 0 { row_adds_up(mask, y, done - 1) }
}

proof fn rows_add_up(mask: Mask, done: Int) {
  require 0 <= done <= mask.extent.height
  claim mask.levels()[..done * mask.extent.width].sum()
    == range_list(0, done).sum(y => mask.row_total(y, mask.extent.width))

  if done > 0 {
    rows_add_up(mask, done - 1)
    row_adds_up(mask, done - 1, mask.extent.width)
  }
}

// True if `count` levels that add up to `total` are on average within half a level of `sum / area`.
spec fn is_near(total: Int, sum: Int, area: Int, count: Int) -> Bool {
  2 * (total * area - sum).abs() <= area * count
}

proof fn nearest_is_near(sum: Int, area: Int) {
  require area > 0, sum >= 0
  claim is_near(nearest(sum, area), sum, area, 1)
}

proof fn row_is_near(mask: Mask, shrunk: Mask, y: Int, done: Int) {
  require shrunk.is_average_of(mask),
    0 <= y < shrunk.extent.height,
    0 <= done <= shrunk.extent.width

  spec sums = mask.weighed_columns(y, shrunk.extent.height)

  claim is_near(
    shrunk.row_total(y, done),
    weighed_total(sums, shrunk.extent.width, done, sums.size),
    mask.extent.area(),
    done,
  )

  if done > 0 {
    row_is_near(mask, shrunk, y, done - 1)
    spec at = y * shrunk.extent.width + done - 1
    spec sum = weighed(sums, done - 1, shrunk.extent.width, sums.size)
    prove at / shrunk.extent.width == y
      and at % shrunk.extent.width == done - 1
      and at < shrunk.levels().size
    prove shrunk.level_at(done - 1, y) == nearest(sum, mask.extent.area())

    sums_are_not_negative(mask, shrunk.extent, done - 1, y)
    nearest_is_near(sum, mask.extent.area())
  }
}

proof fn rows_are_near(mask: Mask, shrunk: Mask, done: Int) {
  require shrunk.is_average_of(mask), 0 <= done <= shrunk.extent.height

  spec width = shrunk.extent.width

  claim is_near(
    shrunk.levels()[..done * width].sum(),
    width * mask.weighed_rows(shrunk.extent.height, done),
    mask.extent.area(),
    done * width,
  )

  if done > 0 {
    rows_are_near(mask, shrunk, done - 1)
    row_is_near(mask, shrunk, done - 1, width)
    row_adds_up(shrunk, done - 1, width)
    values_count_equally(
      mask.weighed_columns(done - 1, shrunk.extent.height),
      width,
      mask.extent.width,
    )
  }
}
