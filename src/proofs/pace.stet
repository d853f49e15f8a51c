// Why ranking a mask's pixels gives it an even pace.

part of mask

// True if the share of these levels that's below `front` is that share of the range from black to
// white, give or take half of `slack` pixels.
internal spec fn is_on_pace(levels: [u16], front: Int, slack: Int) -> Bool {
  (darker_than(levels, front) * 65_536 - levels.size * front).abs() <= slack * 32_768
}

// The pace is off by at most half of the largest area of one gray.
internal proof fn rebalancing_evens_the_pace(mask: Mask, front: Int, largest_tie: Size) {
  require 0 <= front <= 65_536
  require every level in mask.levels() { same_as(mask.levels(), level) <= largest_tie }
  claim is_on_pace(mask.rebalanced().levels(), front, largest_tie)

  ranks_are_on_pace(mask.levels(), mask.rebalanced().levels(), front, largest_tie, 0)
}

// With a tie breaker, the pace is off by at most half of the largest area that's tied in both
// masks.
internal proof fn breaking_ties_evens_the_pace(
  mask: Mask,
  tie_breaker: Mask,
  front: Int,
  largest_tie: Size,
) {
  require tie_breaker.extent == mask.extent, 0 <= front <= 65_536

  spec keys = keys_of(mask.levels(), tie_breaker.levels())

  require every key in keys { same_as(keys, key) <= largest_tie }

  claim if mask.rebalanced_by(tie_breaker) returns ranked {
    is_on_pace(ranked.levels(), front, largest_tie)
  }

  if mask.rebalanced_by(tie_breaker) returns ranked {
    ranks_are_on_pace(keys, ranked.levels(), front, largest_tie, 0)
  }
}

// Searches upward from `limit` for the first key that the front hasn't passed.
proof fn ranks_are_on_pace(keys: [Int], levels: [u16], front: Int, largest_tie: Int, limit: Int) {
  require keys.size > 0, levels.size == keys.size, 0 <= front <= 65_536, 0 <= limit <= 1 << 32
  require every key in keys { 0 <= key < 1 << 32 and same_as(keys, key) <= largest_tie }
  require every at in 0..keys.size { levels[at] == fair_level(keys, keys[at]) }
  require limit == 0 or fair_level(keys, limit - 1) < front
  decreases (1 << 32) - limit
  claim is_on_pace(levels, front, largest_tie)

  if fair_level(keys, limit) < front {
    ranks_are_on_pace(keys, levels, front, largest_tie, limit + 1)
  } else {
    prove every at in 0..keys.size { (levels[at] < front) == (keys[at] < limit) } by {
      // Ranking keeps the order, so the front splits the levels where the limit splits the keys.
      if keys[at] < limit {
        fair_levels_keep_order(keys, keys[at], limit - 1)
      } else {
        fair_levels_keep_order(keys, limit, keys[at])
      }
    }

    prove darker_than(levels, front) == darker_than(keys, limit)
    next_level(keys, limit)
    next_level(keys, limit - 1)
    prove (darker_than(keys, limit) + darker_than(keys, limit + 1)) * 32_768 >= front * keys.size
    prove limit == 0
      or (darker_than(keys, limit - 1) + darker_than(keys, limit)) * 32_768 < front * keys.size
  }
}

proof fn fair_levels_keep_order(keys: [Int], less: Int, more: Int) {
  require less <= more
  claim fair_level(keys, less) <= fair_level(keys, more)
}

proof fn next_level(levels: [Int], level: Int) {
  claim darker_than(levels, level + 1) == darker_than(levels, level) + same_as(levels, level)
}
