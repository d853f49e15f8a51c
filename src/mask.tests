import ./checks { checksum, refusal }
import ./plain_masks

test "an 8-bit mask keeps its black and its white" {
  expect Mask.of_gray8(Extent(3, 1), [0, 1, 255]).levels() == [0, 257, 65_535]
}

expect Mask.of_gray8(Extent(2, 2), [0, 1, 2]) fails :wrong_length(4, 3)
expect Mask.of_gray16(Extent(1, 1), [0, 1]) fails :wrong_length(1, 2)

test "a sweep travels the way that its angle points" {
  square = Extent(2, 2)
  expect Mask.sweep(square).levels() == [16_384, 49_152, 16_384, 49_152]
  expect Mask.sweep(square, 90.0).levels() == [16_384, 16_384, 49_152, 49_152]
  expect Mask.sweep(square, 180.0).levels() == [49_152, 16_384, 49_152, 16_384]
  expect Mask.sweep(square, 45.0).levels() == [16_384, 32_768, 32_768, 49_152]
  expect Mask.sweep(square, -90.0) == Mask.sweep(square, 630.0)
}

test "a sweep at any angle has no seam" (degrees: Degrees) {
  row = copy Mask.sweep(Extent(9, 4), degrees).levels()[..9]
  expect row.is_sorted() or row.reversed().is_sorted()
}

test "each slat of the blinds is a whole sweep" {
  expect Mask.blinds(Extent(1, 4), 2).levels() == [16_384, 49_152, 16_384, 49_152]
}

test "a shape's levels are those at the centers of its pixels" {
  expect Mask.blinds(Extent(5, 1), 2, 0.0).levels() == [13_107, 39_321, 0, 26_214, 52_428]
  expect Mask.circle(Extent(4, 2)).levels().chunk(each(0, 1), 4) == [46_340, 20_724, 20_724, 46_340]
}

test "a seam through the middle of a row doesn't split it" {
  expect Mask.blinds(Extent(99, 3), 2, each(90.0, 270.0)).levels()[99..198].all(level => level == 0)
}

test "a circle stays round on a wide picture" {
  levels = Mask.circle(Extent(9, 5)).levels()
  middle = 2 * 9 + 4
  expect levels[middle] == 0
  expect levels[middle + 2] == levels[middle + 2 * 9]
  expect levels[0] == levels.max()
  expect Mask.circle_at(Extent(9, 5), 4, 2).levels() == levels
}

test "a circle from outside the picture wastes no time in reaching it" {
  levels = Mask.circle_at(Extent(100, 1), -5000, 0).levels()
  expect levels.is_sorted() and levels[0] < 400 and levels[99] > 65_100
}

fn row_of(take levels: List<u16>) -> Mask { Mask.of_gray16(Extent(levels.size, 1), levels) }

test "masks combine pixel by pixel" {
  a = row_of([0, 1000, 65_535])
  b = row_of([400, 200, 65_535])
  expect a.inverted() == row_of([65_535, 64_535, 0])
  expect a.darkest(b) == row_of([0, 200, 65_535])
  expect a.lightest(b) == row_of([400, 1000, 65_535])
  expect a.mixed(b, 0.25) == row_of([100, 800, 65_535])
  expect a.mixed(b, 0.0) == a and a.mixed(b, 1.0) == b
  expect a.mixed(Mask.sweep(Extent(1, 3))) fails :different_extents(_, _)
}

test "masks of different sizes don't combine, even with the same area" {
  (wide, tall) = (Mask.sweep(Extent(4, 1)), Mask.sweep(Extent(1, 4)))
  expect refusal(() => wide.darkest(tall)) == "expected a size of 4x1, but got 1x4"
  expect refusal(() => wide.lightest(tall)) == "expected a size of 4x1, but got 1x4"
}

test "stretching fills in the grays between pixels" {
  expect row_of([0, 400]).resized(Extent(4, 1)) == row_of([0, 100, 300, 400])
  expect row_of([0, white]).resized(Extent(4, 1)) == row_of([0, 16_384, 49_151, white])
  expect Mask.of_gray16(Extent(1, 2), [0, 400]).resized(Extent(1, 4)).levels() == [0, 100, 300, 400]
  expect row_of([0, 100, 300, 400]).resized(Extent(2, 1)) == row_of([50, 350])
}

test "shrinking averages all that a pixel covers" {
  expect row_of([0, white, white, white, white, white]).resized(Extent(2, 1))
    == row_of([43_690, white])
  dot = Mask.of_gray8(Extent(3, 3), [255, 255, 255, 255, 0, 255, 255, 255, 255])
  expect dot.resized(Extent(1, 1)) == row_of([58_253])
}

test "a pixel that's partly covered counts by that part" {
  expect row_of([0, 10_000, 20_000, 30_000, 40_000]).resized(Extent(2, 1)) == row_of([8000, 32_000])
  expect row_of([0, white, 0]).resized(Extent(2, 1)) == row_of([21_845, 21_845])
}

test "an average is rounded once, and a half rounds up" {
  expect row_of([0, 0, 0, 2]).resized(Extent(1, 1)) == row_of([1])
  expect Mask.of_gray16(Extent(2, 2), [0, 0, 0, 1]).resized(Extent(1, 1)) == row_of([0])
}

test "one side can shrink while the other grows" {
  tall = Mask.of_gray16(Extent(2, 3), [0, 60_000, 0, 60_000, 12_000, 60_000])
  expect tall.resized(Extent(4, 1)).levels() == [4000, 18_000, 46_000, 60_000]
  wide = Mask.of_gray16(Extent(3, 2), [0, 0, 12_000, 60_000, 60_000, 60_000])
  expect wide.resized(Extent(1, 4)).levels() == [4000, 18_000, 46_000, 60_000]
}

type Levels = List<u16> where it.size > 0
type Few = Int where 1 <= it <= 20

test "stretching stays within the artist's grays" (levels: Levels, width: Few, height: Few) {
  mask = row_of(levels)
  expect mask.resized(mask.extent) == mask
  for level in mask.resized(Extent(width, height)).levels() {
    expect levels.any(other => other <= level) and levels.any(other => other >= level)
  }
}

test "rebalancing spreads out grays that were bunched together" {
  expect row_of([3, 0, 60_000, 1]).rebalanced() == row_of([40_960, 8192, 57_344, 24_576])
  expect row_of([9, 9, 9]).rebalanced() == row_of([32_768, 32_768, 32_768])
  expect row_of([65_535]).rebalanced() == row_of([32_768])
}

test "a tie breaker orders flat tones, and nothing else" (pairs: List<(Few, Few)>) {
  if pairs.is_empty() { return }
  tones = row_of(pairs.map(pair => u16(pair.0 * 3000)))
  levels = tones.rebalanced_by(row_of(pairs.map(pair => u16(pair.1 * 3000)))).levels()
  for i in 0..pairs.size {
    for j in 0..pairs.size { expect (levels[i] < levels[j]) == (pairs[i] < pairs[j]) }
  }
}

test "a flat tie breaker makes no difference" (levels: Levels, flat: u16) {
  expect row_of(levels).rebalanced_by(row_of(levels.map(_ => flat))) == row_of(levels).rebalanced()
}

test "counting ranks as sorting does, in any number of parts" (
  count: u16,
  seed: u32,
  bits: (u8, u8),
) {
  var rng = random.new(seed)
  area = 1 + Int(count) % (3 * few_ties)
  tones = List.filled_by(area, _ => u16(rng.below(1 << (Int(bits.0) % 17))))
  grain = List.filled_by(area, _ => u16(white - rng.below(1 << (Int(bits.1) % 17))))
  size = area.ceil_div(1 + rng.below(3))
  expect rank_by_counting(tones, grain, size) == plain_masks.rebalanced_by(tones, grain)
}

test "a flat tone is ranked alike on both sides of the limit for comparing" {
  area = each(few_ties, few_ties + 1)
  tones = List.filled(area, u16(each(0, white)))
  grain = List.filled_by(area, at => u16(at * 7 % 1000))
  expect rank_by_counting(tones, grain, 1000) == plain_masks.rebalanced_by(tones, grain)
}

expect row_of([1, 2]).rebalanced_by(row_of([1])) fails :different_extents(_, _)

test "the pace is off by at most half of the largest tie" (levels: Levels, front: u16) {
  largest_tie = levels.map(level => levels.count(other => other == level)).max() else 0
  changed = row_of(levels).rebalanced().levels().count(level => level < front)
  expect (changed * 65_536 - levels.size * front).abs() <= largest_tie * 32_768
}

const postcard = Extent { width: 48, height: 27 }

test "a seed picks the ink's pattern" {
  expect Mask.ink(postcard, 1) == Mask.ink(postcard, 1)
  expect Mask.ink(postcard, 1) != Mask.ink(postcard, 2)
  expect Mask.paper(postcard, 1) != Mask.paper(postcard, 2)
}

test "ink covers a quarter of the picture in each quarter of the time" {
  levels = Mask.ink(postcard, each(Int.min_value(), 0, 7), each(1, 5)).levels()
  for quarter in 0..4 {
    expect (levels.count(level => level / 16_384 == quarter) - levels.size / 4).abs() <= 2
  }
}

test "ink spreads in pools, and not in specks" {
  levels = Mask.ink(postcard, 3).levels()
  var crossings = 0
  for at in 1..levels.size {
    crossings += Int((levels[at] < 32_768) != (levels[at - 1] < 32_768))
  }

  expect crossings < levels.size / 6
}

// An artist who has picked a seed expects the same picture again, so these patterns must never
// change. The plain versions would follow a change in std's `noise` or `random`, and these won't.
test "a seed's levels are the ones that it has always had" {
  tiny = Extent(4, 2)
  expect Mask.paper(tiny, 1).levels()
    == [20_569, 28_321, 33_308, 34_586, 24_025, 27_914, 40_922, 27_154]
  expect Mask.ink(tiny, 1).levels()
    == [4096, 12_288, 45_056, 61_440, 20_480, 53_248, 36_864, 28_672]
}

fn paper_pattern(seed: Int) -> u32 { checksum(Mask.paper(postcard, seed)) }

fn ink_pattern(seed: Int, drops: Count) -> u32 { checksum(Mask.ink(postcard, seed, drops)) }

test paper_pattern {
  1               => 0xdf9e_fcef
  2027            => 0x1fd9_2bb0
  -1              => 0x9252_13af
  Int.min_value() => 0x444e_64af
  Int.max_value() => 0xd5b4_93a2
}

test ink_pattern {
  1, 5               => 0x3b0c_9050
  1, 1               => 0x50d7_4a62
  1, 40              => 0xe1a2_8869
  2027, 5            => 0xd312_ca02
  -1, 5              => 0x224a_43b2
  Int.min_value(), 5 => 0xd7de_f2e9
  Int.max_value(), 5 => 0xe331_385d
}

test "the default seed and number of drops keep their patterns too" {
  expect checksum(Mask.paper(postcard)) == 0xfe2a_a837
  expect checksum(Mask.ink(postcard)) == 0xcf89_6442
}
