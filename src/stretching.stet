// Stretches a mask, by weighing the four old pixels around each new one.

part of mask

// Bilinear sampling, which would skip pixels along a side that shrank.
fn Mask.stretched(self, extent: Extent) -> Mask {
  require extent.width >= @extent.width, extent.height >= @extent.height

  columns = List.filled_by(extent.width, x => Sample.at(x, extent.width, @extent.width))
  Mask.outlined(
    extent,
    in_bands(extent, (top, edit band) => @stretch_band(extent, columns, top, edit band)),
  )
}

// Each row of the source is stretched once, and then shared by the rows that lie next to it.
fn Mask.stretch_band(self, extent: Extent, columns: [Sample], top: Size, edit band: [u16]) {
  var above = Stretched { sums: List.filled(columns.size, u32(0)) }
  var below = Stretched { sums: List.filled(columns.size, u32(0)) }
  for y in 0..band.size / extent.width {
    row = Sample.at(top + y, extent.height, @extent.height)
    if below.row == Int(row.before) { swap(edit above, edit below) }
    above.load(self, row.before, columns)
    below.load(self, row.after, columns)
    weigh_rows(above.sums, below.sums, row.weight, edit band.chunk(y, extent.width))
  }
}

// A row of the source at the new width, in 65,536ths of a level.
type Stretched { row: Size? = none, sums: List<u32> }

fn Stretched.load(edit self, source: Mask, row: Size, columns: [Sample]) {
  require @sums.size == columns.size

  if @row == row { return }
  @row = row
  levels = source.row(row)
  edit sums = @sums[..]
  for x, column in columns {
    sums[x] = u32(levels[column.before]) * (65_536 - u32(column.weight))
      + u32(levels[column.after]) * u32(column.weight)
  }
}

simd fn weigh_rows(above: [u32], below: [u32], weight: u16, edit out: [u16]) {
  require above.size == out.size, below.size == out.size

  simd512.enable()
  for x in 0..out.size {
    // Each sum is at most 65,535 * 2^16, so the result fits.
    sum = u64(above[x]) * u64(65_536 - u32(weight)) + u64(below[x]) * u64(weight)
    out[x] = u16.wrap((sum + (1 << 31)) >> 32)
  }
}

// A place between two rows or columns of the source. `weight` is the second one's, in 65,536ths.
data Sample { before: u32, after: u32, weight: u16 }

fn Sample.at(index: Size, count: Side, source_count: Side) -> Sample {
  place = max((2 * index + 1) * source_count * 32_768 / count - 32_768, 0)
  before = place >> 16
  Sample {
    before: u32(before),
    after: u32(min(before + 1, source_count - 1)),
    weight: u16(place % 65_536),
  }
}
