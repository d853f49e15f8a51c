// Masks that are made from other masks.

part of mask

// The opposite order, which turns an opening iris into a closing one.
pub fn Mask.inverted(self) -> Mask { @combined(self, (level, _) => white - level) }

// Each pixel changes as soon as either mask would change it.
pub fn Mask.darkest(self, other: Mask) -> Mask fails Problem {
  @extent.check_same(other.extent)
  @combined(other, (a, b) => min(a, b))
}

// Each pixel waits until both masks would have changed it.
pub fn Mask.lightest(self, other: Mask) -> Mask fails Problem {
  @extent.check_same(other.extent)
  @combined(other, (a, b) => max(a, b))
}

// An average, in which the other mask has the given share.
pub fn Mask.mixed(self, other: Mask, share: Fraction = 0.5) -> Mask fails Problem {
  @extent.check_same(other.extent)
  weight = weight_of(share)
  @combined(other, (a, b) => average(a, b, weight))
}

// A share, in 65,536ths.
type Weight = u32 where it <= 65_536

fn weight_of(share: Fraction) -> Weight {
  u32((share * 65_536.0).round().to_int(0, 65_536) else panic("a share is from 0 to 1"))
}

// The weights add up to 2^16, so the sum fits in 32 bits.
inline fn average(a: u16, b: u16, weight: Weight) -> u16 {
  u16((u32(a) *% (65_536 - weight) +% u32(b) *% weight +% 32_768) >> 16)
}

fn Mask.combined(self, other: Mask, combine: pure fn(u16, u16) -> u16) -> Mask {
  require other.extent == @extent

  grays = in_bands(@extent, (top, edit band) => {
    start = top * @extent.width
    combine_band(@levels()[start..], other.levels()[start..], edit band, combine)
  })

  Mask.outlined(@extent, grays)
}

simd fn combine_band(a: [u16], b: [u16], edit band: [u16], combine: pure fn(u16, u16) -> u16) {
  require a.size >= band.size, b.size >= band.size

  for at in 0..band.size { band[at] = combine(a[at], b[at]) }
}

// Fits an artist's mask to the screen. It's averaged along a side that shrinks, so that every pixel
// counts, and stretched along one that grows.
pub fn Mask.resized(self, extent: Extent) -> Mask {
  claim result.extent == extent
  claim if only_shrinks(@extent, extent) { result.is_average_of(self) }

  least = Extent {
    width: min(@extent.width, extent.width),
    height: min(@extent.height, extent.height),
  }

  if least == @extent { return @stretched(extent) }
  shrunk = @shrunk(least)
  if least == extent { shrunk } else { shrunk.stretched(extent) }
}

// True if a side shrinks, and neither grows.
spec fn only_shrinks(from: Extent, to: Extent) -> Bool {
  to != from and to.width <= from.width and to.height <= from.height
}

// Bilinear sampling, which would skip pixels along a side that shrank.
fn Mask.stretched(self, extent: Extent) -> Mask {
  require extent.width >= @extent.width, extent.height >= @extent.height

  columns = List.filled_by(extent.width, x => Sample.at(x, extent.width, @extent.width))
  Mask.outlined(
    extent,
    in_bands(extent, (top, edit band) => @stretch_band(extent, columns, top, edit band)),
  )
}

// Each row of the source is stretched once, and then shared by the rows that lie next to it.
fn Mask.stretch_band(self, extent: Extent, columns: [Sample], top: Size, edit band: [u16]) {
  var above = Stretched { sums: List.filled(columns.size, u32(0)) }
  var below = Stretched { sums: List.filled(columns.size, u32(0)) }
  for y in 0..band.size / extent.width {
    row = Sample.at(top + y, extent.height, @extent.height)
    if below.row == Int(row.before) { swap(edit above, edit below) }
    above.load(self, row.before, columns)
    below.load(self, row.after, columns)
    weigh_rows(above.sums, below.sums, row.weight, edit band.chunk(y, extent.width))
  }
}

// A row of the source at the new width, in 65,536ths of a level.
type Stretched { row: Size? = none, sums: List<u32> }

fn Stretched.load(edit self, source: Mask, row: Size, columns: [Sample]) {
  require @sums.size == columns.size

  if @row == row { return }
  @row = row
  levels = source.row(row)
  edit sums = @sums[..]
  for x, column in columns {
    sums[x] = u32(levels[column.before]) * (65_536 - u32(column.weight))
      + u32(levels[column.after]) * u32(column.weight)
  }
}

simd fn weigh_rows(above: [u32], below: [u32], weight: u16, edit out: [u16]) {
  require above.size == out.size, below.size == out.size

  simd512.enable()
  for x in 0..out.size {
    // Each sum is at most 65,535 * 2^16, so the result fits.
    sum = u64(above[x]) * u64(65_536 - u32(weight)) + u64(below[x]) * u64(weight)
    out[x] = u16.wrap((sum + (1 << 31)) >> 32)
  }
}

fn Mask.row(self, y: Size) -> [u16] { @levels()[y * @extent.width..(y + 1) * @extent.width] }

// A place between two rows or columns of the source. `weight` is the second one's, in 65,536ths.
data Sample { before: u32, after: u32, weight: u16 }

fn Sample.at(index: Size, count: Side, source_count: Side) -> Sample {
  place = max((2 * index + 1) * source_count * 32_768 / count - 32_768, 0)
  before = place >> 16
  Sample {
    before: u32(before),
    after: u32(min(before + 1, source_count - 1)),
    weight: u16(place % 65_536),
  }
}
