import ./mask { Coordinate, Count, Degrees, Mask }

type Short = Int where 1 <= it <= 80
type Drops = Int where 1 <= it <= 40

// Its levels are any of `tones` neighboring grays, so that few tones make many ties.
fn speckled(extent: Extent, seed: Int, tones: Int = 65_536) -> Mask {
  var rng = random.new(seed)
  darkest = [0, 65_536 - tones][rng.below(2)]
  Mask.of_gray16(extent, List.filled_by(extent.area(), _ => u16(darkest + rng.below(tones))))
}

test "blinds match" (width: Short, height: Short, slats: Count, degrees: Degrees) {
  extent = Extent(width, height)
  expect Mask.blinds(extent, slats, degrees).levels() == blinds(extent, slats, degrees)
}

test "circles match" (width: Short, height: Short, x: Coordinate, y: Coordinate) {
  extent = Extent(width, height)
  expect Mask.circle_at(extent, x, y).levels() == circle(extent, F64(x) + 0.5, F64(y) + 0.5)
}

test "paper matches" (width: Short, height: Short, seed: Int) {
  expect Mask.paper(Extent(width, height), seed).levels() == paper(Extent(width, height), seed)
}

test "ink matches" (width: Short, height: Short, seed: Int, drops: Drops) {
  extent = Extent(width, height.ceil_div(4))
  expect Mask.ink(extent, seed, drops).levels() == ink(extent, seed, drops)
}

test "long, thin masks match" {
  extent = each(Extent(1500, 2), Extent(3, 1100))
  expect Mask.paper(extent, 4).levels() == paper(extent, 4)
  expect Mask.ink(extent, 4, 9).levels() == ink(extent, 4, 9)
}

test "mixing matches" (width: Short, seed: u32, share: Fraction) {
  a = speckled(Extent(width, 2), seed)
  b = speckled(Extent(width, 2), Int(seed) + 1)
  expect a.mixed(b, share).levels() == mixed(a.levels(), b.levels(), share)
}

test "resizing matches" (from: (Short, Short), to: (Short, Short), seed: u32, is_flat: Bool) {
  source = speckled(Extent(from.0, from.1), seed, if is_flat { 2 } else { 65_536 })
  extent = Extent(to.0, to.1)
  expect source.resized(extent).levels() == resized(source.levels(), source.extent, extent)
}

test "rebalancing matches" (width: Short, height: Short, seed: u32, bits: (u8, u8)) {
  tones = speckled(Extent(width, height), seed, 1 << (Int(bits.0) % 17))
  grain = speckled(tones.extent, Int(seed) + 1, 1 << (Int(bits.1) % 17))
  expect tones.rebalanced().levels() == rebalanced_by(tones.levels(), tones.levels())
  expect tones.rebalanced_by(grain).levels() == rebalanced_by(tones.levels(), grain.levels())
}
