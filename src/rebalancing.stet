// Evens out a mask's pace, by giving each pixel its rank as its level.

part of mask

// Keeps the order in which pixels change, but has equal areas change in equal times. Pixels of one
// gray still change together. To spread those out too, use `rebalanced_by`.
pub fn Mask.rebalanced(self) -> Mask {
  claim result.extent == @extent
  claim every at, level in @levels() { result.levels()[at] == fair_level(@levels(), level) }

  evened = rank_table(@levels())
  Mask.outlined(@extent, parallel.map(@levels(), level => evened[level]))
}

// The part of the picture that's darker than a level, plus half of the part that's the same.
spec fn fair_level(levels: [Int], level: Int) -> Int {
  (darker_than(levels, level) + darker_than(levels, level + 1)) * 32_768 / max(levels.size, 1)
}

spec fn darker_than(levels: [Int], limit: Int) -> Int { levels.count(level => level < limit) }

internal proof fn rebalancing_keeps_order(mask: Mask, dark: Size, light: Size) {
  require dark < mask.levels().size, light < mask.levels().size
  require mask.levels()[dark] <= mask.levels()[light]
  claim mask.rebalanced().levels()[dark] <= mask.rebalanced().levels()[light]
}

// Returns the new level for each old one.
fn rank_table(levels: [u16]) -> List<u16> {
  require 1 <= levels.size <= 1 << 46
  claim result.size == 65_536
  claim every level in levels { result[level] == fair_level(levels, level) }

  counts = histogram(levels)
  proof { counts_add_up(levels, counts, 65_536) }
  even_out(counts, 0, levels.size)
}

proof fn counts_add_up(levels: [u16], counts: [Size], limit: Size) {
  require limit <= counts.size
  require every level in 0..counts.size { counts[level] == same_as(levels, level) }
  claim every level in 0..=limit { counts[..level].sum() == darker_than(levels, level) }

  if limit > 0 { counts_add_up(levels, counts, limit - 1) }
}

// Returns the new level for each old one, given how many pixels have each. Those may be only some
// of the picture's `area`, in which case `before` others rank ahead of them all.
fn even_out(counts: [Size], before: Size, area: Size) -> List<u16> {
  require counts.size == 65_536, area > 0
  claim result.size == 65_536
  claim every level, count in counts {
    if count > 0 {
      result[level] == (2 * (before + counts[..level].sum()) + count) * 32_768 / area
    }
  }

  var evened = List.filled(65_536, u16(0)), darker = before
  for level, count in counts {
    invariant darker == before + counts[..level].sum()

    if count > 0 { evened[level] = rank_level(darker, count, area) }
    darker += count
  }

  evened
}

spec fn same_as(levels: [Int], wanted: Int) -> Int { levels.count(level => level == wanted) }

fn histogram(levels: [u16]) -> List<Size> {
  claim result.size == 65_536
  claim every level in 0..65_536 { result[level] == same_as(levels, level) }

  size = part_size(levels.size)
  if levels.size <= size { return tally(levels) }

  parts = parallel.filled_by(
    levels.size.ceil_div(size),
    number => tally(levels.chunk_up_to(number, size)),
  )
  var counts: List<Size> = List.filled(65_536, 0)
  for number, part in parts {
    invariant every level in 0..65_536 {
      counts[level] == same_as(levels.first_items(number * size), level)
    }

    add_counts(edit counts, part)
  }

  counts
}

fn add_counts(edit counts: [Size], more: [Size]) {
  require more.size == counts.size
  claim every level in 0..counts.size { counts[level] == (old counts)[level] + more[level] }

  for level in 0..counts.size { counts[level] += more[level] }
}

// Each part of a mask is counted on one core, in a table that's too large to want many of.
fn part_size(area: Size) -> Size {
  claim result > 0

  max(area.ceil_div(4), 1 << 17)
}

fn tally(levels: [u16]) -> List<Size> {
  claim result.size == 65_536
  claim every level in 0..65_536 { result[level] == same_as(levels, level) }

  var counts: List<Size> = List.filled(65_536, 0)
  for level in levels { counts[level] += 1 }

  counts
}

// The level for some pixels that are tied, which is the middle of the ranks that they take up.
fn rank_level(darker: Size, tied: Size, area: Size) -> u16 {
  require tied > 0, darker + tied <= area <= 1 << 46

  u16((2 * darker + tied) * 32_768 / area)
}
