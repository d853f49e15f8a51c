// Rebalances a mask by the order of a second one.

part of mask

// Like `rebalanced`, but pixels of one gray change in the order of a second mask. This suits a mask
// that was painted in a few flat tones.
pub fn Mask.rebalanced_by(self, tie_breaker: Mask) -> Mask fails Problem {
  claim succeeds == (tie_breaker.extent == @extent)
  claim if succeeds {
    result.extent == @extent
      and is_ranked(result.levels(), keys_of(@levels(), tie_breaker.levels()))
  }

  @extent.check_same(tie_breaker.extent)
  area = @extent.area()

  // Counting walks tables of all the levels, which takes longer than sorting a small mask.
  grays = if area < 40_000 {
    rank_by_sorting(@levels(), tie_breaker.levels())
  } else {
    rank_by_counting(@levels(), tie_breaker.levels(), part_size(area))
  }

  Mask.outlined(@extent, grays)
}

// A tie breaker never puts a lighter pixel before a darker one. It only orders those of one gray.
internal proof fn breaking_ties_keeps_order(
  mask: Mask,
  tie_breaker: Mask,
  first: Size,
  second: Size,
) {
  spec levels = mask.levels()
  spec ties = tie_breaker.levels()

  require tie_breaker.extent == mask.extent, first < levels.size, second < levels.size
  require levels[first] < levels[second]
    or levels[first] == levels[second] and ties[first] <= ties[second]

  claim if mask.rebalanced_by(tie_breaker) returns ranked {
    ranked.levels()[first] <= ranked.levels()[second]
  }

  keys = keys_of(levels, ties)
  fair_levels_keep_order(keys, keys[first], keys[second])
}

// Each pixel's level and then its tie breaker, as one number to order it by.
spec fn keys_of(levels: [u16], tie_breakers: [u16]) -> [Int] {
  opaque

  require tie_breakers.size == levels.size
  claim result.size == levels.size
  claim every at in 0..levels.size { result[at] == levels[at] * 65_536 + tie_breakers[at] }

  range_list(0, levels.size).map(at => levels[at] * 65_536 + tie_breakers[at])
}

// True if each pixel has the level of its key's rank.
spec fn is_ranked(grays: [u16], keys: [Int]) -> Bool {
  grays.size == keys.size and every at in 0..keys.size { grays[at] == fair_level(keys, keys[at]) }
}

data Ranked { at: Size, key: u32 }

fn rank_by_sorting(levels: [u16], tie_breakers: [u16]) -> List<u16> {
  require tie_breakers.size == levels.size
  claim is_ranked(result, keys_of(levels, tie_breakers))

  spec keys = keys_of(levels, tie_breakers)
  var pixels = List.filled_by(levels.size, at => {
    Ranked { at, key: (u32(levels[at]) << 16) | u32(tie_breakers[at]) }
  })

  spec unsorted = pixels
  pixels.sort_by_int(pixel => pixel.key)
  proof sorting_keeps_the_keys(unsorted, pixels, keys)

  var grays = List.filled(pixels.size, u16(0)), start: Size = 0
  while start < pixels.size {
    // Each turn ranks a whole run of equal keys.
    invariant start == 0 or start == pixels.size or pixels[start - 1].key < pixels[start].key
    invariant every i in 0..start { grays[pixels[i].at] == fair_level(keys, keys[pixels[i].at]) }

    var end = start + 1
    while end < pixels.size and pixels[end].key == pixels[start].key { end += 1 }

    level = rank_level(start, end - start, pixels.size)
    prove level == fair_level(keys, pixels[start].key) by {
      sorted_place_is_a_count(pixels, start, pixels[start].key)
      sorted_place_is_a_count(pixels, end, pixels[start].key + 1)
    }

    for next in start..end {
      invariant every i in 0..next { grays[pixels[i].at] == fair_level(keys, keys[pixels[i].at]) }

      grays[pixels[next].at] = level
    }

    start = end
  }

  grays
}

// Each part of the picture, of this size, groups its tie breakers by level. Each level's group is
// then ranked, and the parts collect their ranks in the order that they handed them over.
fn rank_by_counting(levels: [u16], tie_breakers: [u16], size: Size) -> List<u16> {
  require tie_breakers.size == levels.size, size > 0
  claim is_ranked(result, keys_of(levels, tie_breakers))

  // This holds each part's groups, until the new levels take their place.
  var grays = List.filled(levels.size, u16(0))
  var ends = group_parts(levels, tie_breakers, size, edit grays)
  bounds = bounds_of(ends, size, proof_only(levels))
  ranks = rank_groups(grays, ends, bounds, size, proof_only(levels), proof_only(tie_breakers))
  turn_to_places(edit ends, bounds, size, proof_only(levels))
  collect_parts(levels, ranks, size, edit ends, edit grays)
  grays
}

// For each part, a number for each level.
type Tables = List<List<Size>>

fn group_parts(levels: [u16], tie_breakers: [u16], size: Size, edit grouped: [u16]) -> Tables {
  require tie_breakers.size == levels.size, grouped.size == levels.size, size > 0
  claim are_ends(result, levels, size)
  claim every part in 0..result.size {
    is_grouped(
      part_of(grouped, part, size),
      part_of(levels, part, size),
      part_of(tie_breakers, part, size),
    )
  }

  var ends = List.filled(levels.size.ceil_div(size), List<Size>())
  parallel.each_index(ends.size, part => {
    invariant every done in 0..part {
      is_grouped(
        part_of(grouped, done, size),
        part_of(levels, done, size),
        part_of(tie_breakers, done, size),
      )
    }

    ends[part] = group(
      levels.chunk_up_to(part, size),
      tie_breakers.chunk_up_to(part, size),
      edit grouped.chunk_up_to(part, size),
    )
  })

  ends
}

// Puts the tie breakers in order of their pixels' levels, and returns where each level's end.
fn group(levels: [u16], tie_breakers: [u16], edit grouped: [u16]) -> List<Size> {
  require tie_breakers.size == levels.size, grouped.size == levels.size
  claim is_ends(result, levels) and is_grouped(grouped, levels, tie_breakers)

  var places = tally(levels), darker: Size = 0
  for level, edit place in places {
    invariant darker == darker_than(levels, level) and places.size == 65_536
    invariant every done in 0..level { places[done] == darker_than(levels, done) }

    (place, darker) = (darker, darker + place)
  }

  for at, level in levels {
    invariant every other in 0..65_536 {
      places[other] == darker_than(levels, other) + same_as(levels[..at], other)
    }

    invariant every done in 0..at { grouped[place_of(levels, done)] == tie_breakers[done] }

    prove places[level] == place_of(levels, at)
    prove every done in 0..at { place_of(levels, done) != place_of(levels, at) } by {
      places_differ(levels, done, at)
    }

    grouped[places[level]] = tie_breakers[at]
    places[level] += 1
  }

  places
}

// A level's pixels have the places from its bound up to the next, with the parts' in order.
fn bounds_of(ends: Tables, size: Size, levels: ProofOnly<List<u16>>) -> List<Int> {
  proved require size > 0, are_ends(ends, levels, size)
  claim are_bounds(result, levels)

  var bounds = List.filled(65_537, 0)
  for part, part_ends in ends {
    invariant are_bounds(bounds, levels[..part_start(levels, part, size)])

    for level in 0..65_536 { bounds[level + 1] += part_ends[level] }
  }

  bounds
}

// Returns the new level of the pixel at each place.
fn rank_groups(
  grouped: [u16],
  ends: Tables,
  bounds: [Int],
  size: Size,
  levels: ProofOnly<List<u16>>,
  tie_breakers: ProofOnly<List<u16>>,
) -> List<u16> {
  proved require size > 0, levels.size == grouped.size, tie_breakers.size == grouped.size
  proved require are_ends(ends, levels, size), are_bounds(bounds, levels)
  proved require every part in 0..ends.size {
    is_grouped(
      part_of(grouped, part, size),
      part_of(levels, part, size),
      part_of(tie_breakers, part, size),
    )
  }

  spec keys = keys_of(levels, tie_breakers)
  claim result.size == grouped.size
  claim every at in 0..levels.size { result[place_of(levels, at)] == fair_level(keys, keys[at]) }

  area = grouped.size
  var ranks = List.filled(area, u16(0))
  parallel.parts(edit ranks, bounds, (level, edit tied) => {
    invariant every at in 0..levels.size {
      if levels[at] < level { ranks[place_of(levels, at)] == fair_level(keys, keys[at]) }
    }

    gather(grouped, ends, size, level, edit tied, levels, tie_breakers)
    rank_ties(edit tied, bounds[level], area)
    prove every at in 0..levels.size {
      if levels[at] == level {
        tied[place_of(levels, at) - bounds[level]] == fair_level(keys, keys[at])
      }
    } by {
      rank_among_ties(levels, tie_breakers, at)
    }
  })

  ranks
}

// Copies out the tie breakers of one level's pixels.
inline fn gather(
  grouped: [u16],
  ends: Tables,
  size: Size,
  level: Size,
  edit tied: [u16],
  levels: ProofOnly<List<u16>>,
  tie_breakers: ProofOnly<List<u16>>,
) {
  proved require size > 0, levels.size == grouped.size, tie_breakers.size == grouped.size
  proved require level < 65_536, are_ends(ends, levels, size)
  proved require every part in 0..ends.size {
    is_grouped(
      part_of(grouped, part, size),
      part_of(levels, part, size),
      part_of(tie_breakers, part, size),
    )
  }

  claim if tied.size == same_as(levels, level) { tied == ties_of(levels, tie_breakers, level) }

  var at: Size = 0
  for part, part_ends in ends {
    spec done = part_start(levels, part, size)

    invariant at <= tied.size and tied[..at] == ties_of(levels[..done], tie_breakers[..done], level)

    members = grouped.chunk_up_to(part, size)[start_of(part_ends, level)..part_ends[level]]
    prove members
        == ties_of(part_of(levels, part, size), part_of(tie_breakers, part, size), level) by {
      prove grouped.chunk_up_to(part, size) == part_of(grouped, part, size)
      group_is_the_ties(
        part_of(grouped, part, size),
        part_of(levels, part, size),
        part_of(tie_breakers, part, size),
        level,
      )
    }

    proof ties_join(levels, tie_breakers, level, done, part_start(levels, part + 1, size))
    tied[at..at + members.size].copy_from(members)
    at += members.size
  }
}

inline fn start_of(ends: [Size], level: Size) -> Size {
  if level == 0 { 0 } else { ends[level - 1] }
}

// Afterward, each part's table says where its first pixel of each level is among the ranks.
fn turn_to_places(edit ends: Tables, bounds: [Int], size: Size, levels: ProofOnly<List<u16>>) {
  proved require size > 0, are_ends(ends, levels, size), are_bounds(bounds, levels)
  claim ends.size == old ends.size
  claim every part in 0..ends.size {
    are_places(ends[part], levels, part_start(levels, part, size), 0)
  }

  for level in reverse 0..65_536 {
    // Going down keeps the end of the level below, which is where this one's group starts.
    invariant every part in 0..ends.size { is_turned(ends[part], levels, part, size, level) }

    var place = bounds[level]
    for part, edit part_ends in ends {
      invariant place == next_place(levels, part_start(levels, part, size), level)
      invariant every other in 0..ends.size {
        is_turned(ends[other], levels, other, size, if other < part { level } else { level + 1 })
      }

      proof {
        unfold is_turned(part_ends, levels, part, size, level + 1)
        next_level(part_of(levels, part, size), level)
      }

      count = part_ends[level] - start_of(part_ends, level)
      part_ends[level] = place
      place += count
    }
  }
}

fn collect_parts(levels: [u16], ranks: [u16], size: Size, edit places: Tables, edit grays: [u16]) {
  require grays.size == levels.size, size > 0
  proved require ranks.size == levels.size, places.size == levels.size.ceil_div(size)
  proved require every part in 0..places.size {
    are_places(places[part], levels, part_start(levels, part, size), 0)
  }

  claim every at in 0..levels.size { grays[at] == ranks[place_of(levels, at)] }

  parallel.each_index(places.size, part => {
    invariant every left in part..places.size { places[left] == (old places)[left] }

    collect(
      levels.chunk_up_to(part, size),
      ranks,
      edit places[part],
      edit grays.chunk_up_to(part, size),
    )

    spec first = part_start(levels, part, size)
    prove every at in first..part_start(levels, part + 1, size) {
      grays[at] == ranks[place_of(levels, at)]
    } by {
      place_in_part(levels, first, part_start(levels, part + 1, size), at)
    }
  })
}

fn collect(levels: [u16], ranks: [u16], edit places: [Size], edit grays: [u16]) {
  require places.size == 65_536, grays.size == levels.size
  claim every at, level in levels {
    ranks.get((old places)[level] + same_as(levels[..at], level)) == grays[at]
  }

  for at, level in levels {
    invariant every other in 0..65_536 {
      places[other] == (old places)[other] + same_as(levels[..at], other)
    }

    grays[at] = ranks[places[level]]
    places[level] += 1
  }
}

// Up to this many, comparing every pair is quicker than walking a table of all the levels.
const few_ties = 1536

// Replaces the tie breakers of one level's pixels with those pixels' new levels.
fn rank_ties(edit tied: [u16], darker: Size, area: Size) {
  claim every at in 0..tied.size {
    tied[at] == tied_level(old tied, (old tied)[at], darker, area)
  }

  if tied.size > few_ties {
    counts = tally(tied)
    proof counts_add_up(tied, counts, 65_536)
    evened = even_out(counts, darker, area)
    prove every gray in tied { evened[gray] == tied_level(tied, gray, darker, area) }

    for edit gray in tied { gray = evened[gray] }
  } else if tied.size > 0 {
    rank_by_comparing(edit tied, darker, area)
  }
}

simd fn rank_by_comparing(edit tied: [u16], darker: Size, area: Size) {
  require tied.size <= few_ties
  claim every at in 0..tied.size {
    tied[at] == tied_level(old tied, (old tied)[at], darker, area)
  }

  simd512.enable()
  grays = copy tied
  for start in 0..grays.size by 32 {
    some_grays = grays[start..min(start + 32, grays.size)]
    var row = [u16(0); 32], below = [u16(0); 32], same = [u16(0); 32]
    row[..some_grays.size].copy_from(some_grays)
    for seen, other in grays {
      invariant every k in 0..32 {
        below[k] == darker_than(grays[..seen], row[k]) and same[k] == same_as(grays[..seen], row[k])
      }

      for k in 0..32 {
        below[k] = if other < row[k] { below[k] +% 1 } else { below[k] }
        same[k] = if other == row[k] { same[k] +% 1 } else { same[k] }
      }
    }

    for k in 0..some_grays.size {
      invariant every at in 0..start + k { tied[at] == tied_level(grays, grays[at], darker, area) }

      tied[start + k] = rank_level(darker + below[k], same[k], area)
    }
  }
}
