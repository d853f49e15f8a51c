// Shrinks a mask, by averaging all that each new pixel covers.
//
// Along each side, an old pixel is as many units long as there are new pixels, and a new pixel as
// many as there are old ones. Every overlap is then a whole number, so the sums are exact. A new
// pixel's area is the old mask's, which is at most 2^46, so its sum stays below 2^62.

part of mask

fn Mask.shrunk(self, extent: Extent) -> Mask {
  require extent.width <= @extent.width, extent.height <= @extent.height
  claim result.extent == extent and result.is_average_of(self)

  columns = List.filled_by(extent.width, x => Cover.at(x, extent.width, @extent.width))
  var grays = List.filled(extent.area(), u16(0))
  grays.parallel_chunks(extent.width, (start, edit row) => {
    // The rows above are done. The prover finds this by itself, but only after a long search.
    invariant every at in 0..min(start, grays.size) { grays[at] == @average_at(extent, at) }

    @shrink_row(extent, columns, start, edit row)
  })

  Mask.outlined(extent, grays)
}

fn Mask.shrink_row(self, extent: Extent, columns: [Cover], start: Size, edit row: [u16]) {
  require row.size == extent.width, columns.size == extent.width, extent.height <= @extent.height
  require start < extent.area(), start % extent.width == 0
  proved require every x, cover in columns { cover.is_of(x, columns.size, @extent.width) }
  claim every x in 0..row.size { row[x] == @average_at(extent, start + x) }

  sums = @column_sums(start / extent.width, extent.height)
  average_columns(sums, columns, @extent.area(), edit row)
}

// The rows or columns of the source that a new one covers. Those between the first and the last are
// covered whole. The parts are in units.
data Cover { first: u32, last: u32, first_part: u32, last_part: u32, whole: u32 }

spec fn Cover.is_of(self, index: Int, count: Int, source_count: Int) -> Bool {
  @first <= @last < source_count and every at in 0..source_count {
    overlap(index, count, at, source_count) == if @first <= at <= @last { @part(at) } else { 0 }
  }
}

fn Cover.at(index: Size, count: Side, source_count: Side) -> Cover {
  require index < count <= source_count
  claim result.is_of(index, count, source_count)

  (start, end) = (index * source_count, (index + 1) * source_count)
  (first, last) = (start / count, (end - 1) / count)
  Cover {
    first: u32(first),
    last: u32(last),
    first_part: u32((first + 1) * count - start),
    last_part: u32(end - last * count),
    whole: u32(count),
  }
}

inline fn Cover.part(self, at: Int) -> u32 {
  if at == @first { @first_part } else if at == @last { @last_part } else { @whole }
}

// Adds up each old column over the rows that the new row `y` covers.
fn Mask.column_sums(self, y: Size, height: Side) -> List<Int> {
  require y < height <= @extent.height
  claim result == @weighed_columns(y, height)

  rows = Cover.at(y, height, @extent.height)
  var sums = List.filled(@extent.width, 0)
  prove every x in 0..@extent.width { weighed(@column(x), y, height, rows.first) == 0 }

  for at in Int(rows.first)..Int(rows.last) + 1 {
    invariant every x in 0..sums.size { sums[x] == weighed(@column(x), y, height, at) }

    add_row(@row(at), rows.part(at), edit sums)
  }

  prove every x in 0..sums.size { sums[x] == weighed(@column(x), y, height, @extent.height) } by {
    nothing_between(@column(x), y, height, rows.last + 1, @extent.height)
  }

  sums
}

simd fn add_row(levels: [u16], part: u32, edit sums: [Int]) {
  require levels.size == sums.size
  claim every x in 0..sums.size { sums[x] == (old sums)[x] + levels[x] * part }

  for x in 0..sums.size { sums[x] += Int(levels[x]) * part }
}

fn average_columns(sums: [Int], columns: [Cover], area: Size, edit out: [u16]) {
  require columns.size == out.size
  proved require every x, cover in columns { cover.is_of(x, columns.size, sums.size) }
  claim every x in 0..out.size {
    out[x] == nearest(weighed(sums, x, out.size, sums.size), area)
  }

  for x, cover in columns {
    var sum = 0
    for at in Int(cover.first)..Int(cover.last) + 1 {
      invariant sum == weighed(sums, x, out.size, at)

      sum += sums[at] * cover.part(at)
    }

    proof nothing_between(sums, x, out.size, cover.last + 1, sums.size)
    out[x] = u16((2 * sum + area) / (2 * area))
  }
}

// How many units an old pixel shares with a new one, along one side.
spec fn overlap(index: Int, count: Int, at: Int, source_count: Int) -> Int {
  max(min((index + 1) * source_count, (at + 1) * count) - max(index * source_count, at * count), 0)
}

// The sum of the first `done` values along a side, each times its overlap with a new pixel.
spec fn weighed(values: [Int], index: Int, count: Int, done: Int) -> Int {
  if done <= 0 or done > values.size { return 0 }
  weighed(values, index, count, done - 1)
    + values[done - 1] * overlap(index, count, done - 1, values.size)
}

spec fn Mask.level_at(self, x: Int, y: Int) -> Int { @levels().get(y * @extent.width + x) else 0 }

spec fn Mask.column(self, x: Int) -> [Int] {
  opaque

  claim result.size == @extent.height
  claim every y in 0..result.size { result[y] == @level_at(x, y) }

  range_list(0, @extent.height).map(y => @level_at(x, y))
}

// What each old column gives to row `y` of a mask that's `height` high.
spec fn Mask.weighed_columns(self, y: Int, height: Int) -> [Int] {
  opaque

  claim result.size == @extent.width
  claim every x in 0..result.size { result[x] == weighed(@column(x), y, height, @extent.height) }

  range_list(0, @extent.width).map(x => weighed(@column(x), y, height, @extent.height))
}

// The nearest level to the average of all that a new pixel covers. A half rounds up.
spec fn Mask.average_at(self, extent: Extent, at: Int) -> Int {
  opaque

  sums = @weighed_columns(at / extent.width, extent.height)
  nearest(weighed(sums, at % extent.width, extent.width, sums.size), @extent.area())
}

spec fn Mask.is_average_of(self, source: Mask) -> Bool {
  every at, level in @levels() { level == source.average_at(@extent, at) }
}

spec fn nearest(sum: Int, area: Int) -> Int { (2 * sum + area) / max(2 * area, 1) }
