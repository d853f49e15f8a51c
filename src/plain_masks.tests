import ./mask { Coordinate, Count, Degrees, Mask }
import ./samples { speckles }

type Short = Int where 1 <= it <= 80
type Drops = Int where 1 <= it <= 40

test "blinds match" (width: Short, height: Short, slats: Count, degrees: Degrees) {
  extent = Extent(width, height)
  expect Mask.blinds(extent, slats, degrees).levels() == blinds(extent, slats, degrees)
}

test "circles match" (width: Short, height: Short, x: Coordinate, y: Coordinate) {
  extent = Extent(width, height)
  expect Mask.circle_at(extent, x, y).levels() == circle(extent, F64(x) + 0.5, F64(y) + 0.5)
}

test "paper matches" (width: Short, height: Short, seed: Int) {
  expect Mask.paper(Extent(width, height), seed).levels() == paper(Extent(width, height), seed)
}

test "ink matches" (width: Short, height: Short, seed: Int, drops: Drops) {
  extent = Extent(width, height.ceil_div(4))
  expect Mask.ink(extent, seed, drops).levels() == ink(extent, seed, drops)
}

test "long, thin masks match" {
  extent = each(Extent(1500, 2), Extent(3, 1100))
  expect Mask.paper(extent, 4).levels() == paper(extent, 4)
  expect Mask.ink(extent, 4, 9).levels() == ink(extent, 4, 9)
}

test "mixing matches" (width: Short, seed: u32, share: Fraction) {
  a = speckles(seed, Extent(width, 2))
  b = speckles(Int(seed) + 1, Extent(width, 2))
  expect a.mixed(b, share).levels() == mixed(a.levels(), b.levels(), share)
}

test "resizing matches" (from: (Short, Short), to: (Short, Short), seed: u32, is_flat: Bool) {
  source = speckles(seed, Extent(from.0, from.1), if is_flat { 2 } else { 65_536 })
  extent = Extent(to.0, to.1)
  expect source.resized(extent).levels() == resized(source.levels(), source.extent, extent)
}

test "resizing matches between all small sizes" {
  source = speckles(1, Extent(each(1..=6), each(1..=6)))
  for width in 1..=7 {
    for height in 1..=7 {
      extent = Extent(width, height)
      expect source.resized(extent).levels() == resized(source.levels(), source.extent, extent)
    }
  }
}

test "shrinking keeps a mask's average gray" (a: (Short, Short), b: (Short, Short), seed: u32) {
  source = speckles(seed, Extent(max(a.0, b.0), max(a.1, b.1)))
  shrunk = source.resized(Extent(min(a.0, b.0), min(a.1, b.1)))
  (old_area, new_area) = (source.extent.area(), shrunk.extent.area())
  gap = shrunk.levels().sum(level => Int(level)) * old_area
    - source.levels().sum(level => Int(level)) * new_area
  expect 2 * gap.abs() <= old_area * new_area
}

// The rows or columns of the source that one of the result's is made from, with their exact shares.
fn shares(index: Size, count: Side, source_count: Side) -> List<(Int, F64)> {
  if count < source_count {
    return slivers(index, count, source_count)
      .map((at, part) => (at, F64(part) / F64(source_count)))
  }

  center = (F64(index) + 0.5) * F64(source_count) / F64(count) - 0.5
  place = center.clamp(0.0, F64(source_count - 1))
  List
    .filled_by(source_count, at => (at, 1.0 - (F64(at) - place).abs()))
    .filter(((_, share)) => share > 0.0)
}

test "a level is within two of the exact one, and among those that it's made from" (
  from: (Short, Short),
  to: (Short, Short),
  seed: u32,
  bits: u8,
) {
  source = speckles(seed, Extent(from.0, from.1), 1 << (Int(bits) % 17))
  levels = source.resized(Extent(to.0, to.1)).levels()
  columns = List.filled_by(to.0, x => shares(x, to.0, from.0))
  rows = List.filled_by(to.1, y => shares(y, to.1, from.1))
  for at, level in levels {
    var exact = 0.0, darkest: u16 = 65_535, lightest: u16 = 0
    for (y, row_share) in rows[at / to.0] {
      for (x, column_share) in columns[at % to.0] {
        painted = source.levels()[y * from.0 + x]
        exact += F64(painted) * row_share * column_share
        (darkest, lightest) = (min(darkest, painted), max(lightest, painted))
      }
    }

    expect darkest <= level <= lightest

    // Stretching both sides rounds two weights, and has no such bound.
    if to.0 <= from.0 or to.1 <= from.1 { expect (F64(level) - exact).abs() <= 2.0 }
  }
}

test "rebalancing matches" (width: Short, height: Short, seed: u32, bits: (u8, u8)) {
  tones = speckles(seed, Extent(width, height), 1 << (Int(bits.0) % 17))
  grain = speckles(Int(seed) + 1, tones.extent, 1 << (Int(bits.1) % 17))
  expect tones.rebalanced().levels() == rebalanced_by(tones.levels(), tones.levels())
  expect tones.rebalanced_by(grain).levels() == rebalanced_by(tones.levels(), grain.levels())
}
