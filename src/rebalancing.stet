// Evens out a mask's pace, by giving each pixel its rank as its level.

part of mask

// Keeps the order in which pixels change, but has equal areas change in equal times. Pixels of one
// gray still change together. To spread those out too, use `rebalanced_by`.
pub fn Mask.rebalanced(self) -> Mask {
  claim result.extent == @extent
  claim every at, level in @levels() { result.levels()[at] == fair_level(@levels(), level) }

  evened = rank_table(@levels())
  Mask.outlined(@extent, @levels().map(level => evened[level]))
}

// The part of the picture that's darker than a level, plus half of the part that's the same.
spec fn fair_level(levels: [u16], level: Int) -> Int {
  (darker_than(levels, level) + darker_than(levels, level + 1)) * 32_768 / max(levels.size, 1)
}

spec fn darker_than(levels: [u16], limit: Int) -> Int { levels.count(level => level < limit) }

pub proof fn rebalancing_keeps_order(mask: Mask, dark: Size, light: Size) {
  require dark < mask.levels().size, light < mask.levels().size
  require mask.levels()[dark] <= mask.levels()[light]
  claim mask.rebalanced().levels()[dark] <= mask.rebalanced().levels()[light]
}

// Returns the new level for each old one.
fn rank_table(levels: [u16]) -> List<u16> {
  require 1 <= levels.size <= 1 << 46
  claim result.size == 65_536
  claim every level in levels { result[level] == fair_level(levels, level) }

  counts = histogram(levels)
  var evened = List.filled(65_536, u16(0)), darker: Size = 0
  for level in 0..65_536 {
    invariant darker == darker_than(levels, level)
    invariant every done in 0..level {
      if counts[done] > 0 { evened[done] == fair_level(levels, done) }
    }

    if counts[level] > 0 {
      evened[level] = rank_level(darker, counts[level], levels.size)
    }

    darker += counts[level]
  }

  evened
}

spec fn same_as(levels: [u16], wanted: Int) -> Int { levels.count(level => level == wanted) }

fn histogram(levels: [u16]) -> List<Size> {
  claim result.size == 65_536
  claim every level in 0..65_536 { result[level] == same_as(levels, level) }

  var counts: List<Size> = List.filled(65_536, 0)
  for level in levels { counts[level] += 1 }

  counts
}

// The level for some pixels that are tied, which is the middle of the ranks that they take up.
fn rank_level(darker: Size, tied: Size, area: Size) -> u16 {
  require tied > 0, darker + tied <= area <= 1 << 46

  u16((2 * darker + tied) * 32_768 / area)
}

// Like `rebalanced`, but pixels of one gray change in the order of a second mask. This suits a mask
// that was painted in a few flat tones.
pub fn Mask.rebalanced_by(self, tie_breaker: Mask) -> Mask fails Problem {
  @extent.check_same(tie_breaker.extent)
  var pixels = List.filled_by(@extent.area(), at => {
    Ranked { at, key: (u32(@levels()[at]) << 16) | u32(tie_breaker.levels()[at]) }
  })

  pixels.sort_by_int(pixel => pixel.key)
  var grays = List.filled(pixels.size, u16(0)), darker: Size = 0
  for tied in pixels.chunks_by(pixel => pixel.key) {
    level = rank_level(darker, tied.size, pixels.size)
    for pixel in tied { grays[pixel.at] = level }
    darker += tied.size
  }

  Mask.outlined(@extent, grays)
}

data Ranked { at: Size, key: u32 }
