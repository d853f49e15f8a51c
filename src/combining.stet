// Masks that are made from other masks.

part of mask

// The opposite order, which turns an opening iris into a closing one.
pub fn Mask.inverted(self) -> Mask {
  Mask.outlined(@extent, @levels().map(level => white - level))
}

// Each pixel changes as soon as either mask would change it.
pub fn Mask.darkest(self, other: Mask) -> Mask fails Problem {
  @combined(other, (a, b) => min(a, b))
}

// Each pixel waits until both masks would have changed it.
pub fn Mask.lightest(self, other: Mask) -> Mask fails Problem {
  @combined(other, (a, b) => max(a, b))
}

// An average, in which the other mask has the given share.
pub fn Mask.mixed(self, other: Mask, share: Fraction = 0.5) -> Mask fails Problem {
  weight = u32((share * 65_536.0).round().to_int(0, 65_536) else panic("a share is from 0 to 1"))
  @combined(other, (a, b) => u16((u32(a) * (65_536 - weight) + u32(b) * weight + 32_768) >> 16))
}

simd fn Mask.combined(self, other: Mask, combine: pure fn(u16, u16) -> u16) -> Mask fails Problem {
  @extent.check_same(other.extent)
  var grays = copy @levels()
  others = other.levels()
  for at in 0..grays.size { grays[at] = combine(grays[at], others[at]) }
  Mask.outlined(@extent, grays)
}

// Stretches an artist's mask to fit the screen, by bilinear sampling.
pub fn Mask.resized(self, extent: Extent) -> Mask {
  columns = List.filled_by(extent.width, x => Sample.at(x, extent.width, @extent.width))
  var grays = List<u16>()
  grays.reserve(extent.area())
  for y in 0..extent.height {
    row = Sample.at(y, extent.height, @extent.height)
    above = @row(row.before)
    below = @row(row.after)
    for column in columns {
      upper = column.weigh(above[column.before], above[column.after])
      lower = column.weigh(below[column.before], below[column.after])
      grays.push(u16((row.weigh(upper, lower) + (1 << 31)) >> 32))
    }
  }

  Mask.outlined(extent, grays)
}

fn Mask.row(self, y: Size) -> [u16] { @levels()[y * @extent.width..(y + 1) * @extent.width] }

// A place between two rows or columns of the source. `weight` is the second one's, in 65,536ths.
data Sample { before: Size, after: Size, weight: u16 }

fn Sample.at(index: Size, count: Side, source_count: Side) -> Sample {
  place = max((2 * index + 1) * source_count * 32_768 / count - 32_768, 0)
  before = place >> 16
  Sample { before, after: min(before + 1, source_count - 1), weight: u16(place % 65_536) }
}

fn Sample.weigh(self, before: Int, after: Int) -> Int {
  before * (65_536 - Int(@weight)) + after * @weight
}
