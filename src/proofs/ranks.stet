// Why sorting and counting both find each pixel's rank, in src/ties.stet.

part of mask

proof fn sorting_keeps_the_keys(unsorted: [Ranked], sorted: [Ranked], keys: [Int]) {
  require is_permutation(sorted, unsorted), unsorted.size == keys.size
  require every at in 0..keys.size { unsorted[at].at == at and unsorted[at].key == keys[at] }
  claim every pixel in sorted { pixel.at < keys.size and pixel.key == keys[pixel.at] }
  claim every at in 0..keys.size {
    any i in 0..sorted.size { sorted[i].at == at }
  }

  claim every limit in 0..=1 << 32 {
    darker_than(keys, limit) == sorted.count(pixel => pixel.key < limit)
  }
}

proof fn sorted_place_is_a_count(pixels: [Ranked], place: Int, limit: Int) {
  require pixels.sorted((a, b) => a.key < b.key), 0 <= place <= pixels.size
  require place == 0 or pixels[place - 1].key < limit
  require place == pixels.size or pixels[place].key >= limit
  claim pixels.count(pixel => pixel.key < limit) == place
}

// Where a part of the picture begins.
spec fn part_start(levels: [u16], part: Int, size: Int) -> Int {
  claim 0 <= result <= levels.size

  (part * size).clamp(0, levels.size)
}

spec fn part_of(levels: [u16], part: Int, size: Int) -> [u16] {
  require size > 0

  levels[part_start(levels, part, size)..part_start(levels, part + 1, size)]
}

// A pixel's place, if all were put in order of level and those of one level kept their order.
spec fn place_of(levels: [u16], at: Int) -> Int {
  opaque

  require 0 <= at < levels.size
  claim 0
    <= darker_than(levels, levels[at])
    <= result
    < darker_than(levels, levels[at] + 1)
    <= levels.size

  next_level(levels, levels[at])
  next_place(levels, at, levels[at])
}

// The place of the next pixel of this level, after the first `done` of the picture.
spec fn next_place(levels: [u16], done: Int, level: Int) -> Int {
  require 0 <= done <= levels.size

  darker_than(levels, level) + same_as(levels[..done], level)
}

proof fn places_differ(levels: [u16], a: Int, b: Int) {
  require 0 <= a < b < levels.size
  claim place_of(levels, a) != place_of(levels, b)

  // Pixels of different levels are in different groups.
  if levels[a] == levels[b] {
    prove same_as(levels[..a], levels[a]) < same_as(levels[..b], levels[a])
  }
}

// True if each tie breaker is at its pixel's place.
spec fn is_grouped(grouped: [u16], levels: [u16], tie_breakers: [u16]) -> Bool {
  opaque

  grouped.size == levels.size
    and tie_breakers.size == levels.size
    and every at in 0..levels.size { grouped[place_of(levels, at)] == tie_breakers[at] }
}

// True if the table says where each level's group ends.
spec fn is_ends(ends: [Size], levels: [u16]) -> Bool {
  ends.size == 65_536 and every level in 0..65_536 { ends[level] == darker_than(levels, level + 1) }
}

spec fn are_ends(ends: Tables, levels: [u16], size: Int) -> Bool {
  require size > 0

  ends.size == levels.size.ceil_div(size)
    and every part in 0..ends.size { is_ends(ends[part], part_of(levels, part, size)) }
}

// True if the table says where each level's group starts, and then where the last one ends.
spec fn are_bounds(bounds: [Int], levels: [u16]) -> Bool {
  bounds.size == 65_537
    and every level in 0..=65_536 { bounds[level] == darker_than(levels, level) }
}

spec fn are_places(places: [Size], levels: [u16], done: Int, from_level: Size) -> Bool {
  require 0 <= done <= levels.size

  places.size == 65_536
    and every level in from_level..65_536 { places[level] == next_place(levels, done, level) }
}

// True if a part's table has places from this level up, and still has its groups' ends below it.
spec fn is_turned(table: [Size], levels: [u16], part: Int, size: Int, from_level: Int) -> Bool {
  opaque

  require size > 0, 0 <= from_level <= 65_536

  are_places(table, levels, part_start(levels, part, size), from_level)
    and every level in 0..from_level {
      table[level] == darker_than(part_of(levels, part, size), level + 1)
    }
}

// The tie breakers of one level's pixels, in the picture's order.
spec fn ties_of(levels: [u16], tie_breakers: [u16], level: Int) -> [u16] {
  require tie_breakers.size == levels.size
  decreases levels.size
  claim result.size == same_as(levels, level)

  if levels.is_empty() { return [] }
  last = levels.size - 1
  ties_of(levels[..last], tie_breakers[..last], level)
    + if levels[last] == level { [tie_breakers[last]] } else { [] }
}

proof fn ties_join(levels: [u16], tie_breakers: [u16], level: Int, middle: Int, end: Int) {
  require tie_breakers.size == levels.size, 0 <= middle <= end <= levels.size
  decreases end
  claim ties_of(levels[..end], tie_breakers[..end], level)
    == ties_of(levels[..middle], tie_breakers[..middle], level)
      + ties_of(levels[middle..end], tie_breakers[middle..end], level)

  if middle < end { ties_join(levels, tie_breakers, level, middle, end - 1) }
}

proof fn group_is_the_ties(grouped: [u16], levels: [u16], tie_breakers: [u16], level: Int) {
  require grouped.size == levels.size,
    tie_breakers.size == levels.size,
    is_grouped(grouped, levels, tie_breakers)
  claim grouped[darker_than(levels, level)..darker_than(levels, level + 1)]
    == ties_of(levels, tie_breakers, level)

  group_starts_with_ties(grouped, levels, tie_breakers, level, levels.size)
}

proof fn group_starts_with_ties(
  grouped: [u16],
  levels: [u16],
  tie_breakers: [u16],
  level: Int,
  done: Int,
) {
  require grouped.size == levels.size,
    tie_breakers.size == levels.size,
    is_grouped(grouped, levels, tie_breakers)
  require 0 <= done <= levels.size
  decreases done
  claim next_place(levels, done, level) <= levels.size
  claim grouped[darker_than(levels, level)..next_place(levels, done, level)]
    == ties_of(levels[..done], tie_breakers[..done], level)

  if done > 0 {
    group_starts_with_ties(grouped, levels, tie_breakers, level, done - 1)
  }
}

// The new level for one of a level's tie breakers, when `darker` pixels come before them all.
spec fn tied_level(tied: [u16], gray: Int, darker: Int, area: Int) -> Int {
  opaque

  (2 * darker + darker_than(tied, gray) + darker_than(tied, gray + 1)) * 32_768 / max(area, 1)
}

// Ranking a pixel among those of its own level gives its rank in the whole picture.
proof fn rank_among_ties(levels: [u16], tie_breakers: [u16], at: Int) {
  require tie_breakers.size == levels.size, 0 <= at < levels.size

  spec keys = keys_of(levels, tie_breakers)
  spec tied = ties_of(levels, tie_breakers, levels[at])
  spec darker = darker_than(levels, levels[at])
  claim 0 <= place_of(levels, at) - darker < tied.size
  claim tied[place_of(levels, at) - darker] == tie_breakers[at]
  claim tied_level(tied, tie_breakers[at], darker, levels.size) == fair_level(keys, keys[at])

  ties_join(levels, tie_breakers, levels[at], at + 1, levels.size)
  keys_count_in_two_steps(levels, tie_breakers, levels[at], tie_breakers[at], levels.size)
  keys_count_in_two_steps(levels, tie_breakers, levels[at], tie_breakers[at] + 1, levels.size)
}

// The pixels before a key are those of darker levels, and those of its level with darker ties.
proof fn keys_count_in_two_steps(
  levels: [u16],
  tie_breakers: [u16],
  level: Int,
  gray: Int,
  done: Int,
) {
  require tie_breakers.size == levels.size, 0 <= gray <= 65_536, 0 <= done <= levels.size
  decreases done
  claim darker_than(keys_of(levels, tie_breakers)[..done], level * 65_536 + gray)
    == darker_than(levels[..done], level)
      + darker_than(ties_of(levels[..done], tie_breakers[..done], level), gray)

  if done > 0 {
    keys_count_in_two_steps(levels, tie_breakers, level, gray, done - 1)
  }
}

proof fn place_in_part(levels: [u16], first: Int, end: Int, at: Int) {
  require 0 <= first <= at < end <= levels.size
  claim place_of(levels, at)
    == next_place(levels, first, levels[at]) + same_as(levels[first..end][..at - first], levels[at])
}
