// Rebalances a mask by the order of a second one.

part of mask

// Like `rebalanced`, but pixels of one gray change in the order of a second mask. This suits a mask
// that was painted in a few flat tones.
pub fn Mask.rebalanced_by(self, tie_breaker: Mask) -> Mask fails Problem {
  @extent.check_same(tie_breaker.extent)
  area = @extent.area()

  // Counting walks tables of all the levels, which takes longer than sorting a small mask.
  grays = if area < 40_000 {
    rank_by_sorting(@levels(), tie_breaker.levels())
  } else {
    rank_by_counting(@levels(), tie_breaker.levels(), part_size(area))
  }

  Mask.outlined(@extent, grays)
}

// Each pixel's level and then its tie breaker, as one number to order it by.
spec fn keys_of(levels: [u16], tie_breakers: [u16]) -> [Int] {
  opaque

  require tie_breakers.size == levels.size
  claim result.size == levels.size
  claim every at in 0..levels.size { result[at] == levels[at] * 65_536 + tie_breakers[at] }

  range_list(0, levels.size).map(at => levels[at] * 65_536 + tie_breakers[at])
}

// True if each pixel has the level of its key's rank.
spec fn is_ranked(grays: [u16], keys: [Int]) -> Bool {
  grays.size == keys.size and every at in 0..keys.size { grays[at] == fair_level(keys, keys[at]) }
}

data Ranked { at: Size, key: u32 }

fn rank_by_sorting(levels: [u16], tie_breakers: [u16]) -> List<u16> {
  require tie_breakers.size == levels.size
  claim is_ranked(result, keys_of(levels, tie_breakers))

  spec keys = keys_of(levels, tie_breakers)
  var pixels = List.filled_by(levels.size, at => {
    Ranked { at, key: (u32(levels[at]) << 16) | u32(tie_breakers[at]) }
  })

  prove every at in 0..keys.size { pixels[at].at == at and pixels[at].key == keys[at] }
  spec unsorted = pixels
  pixels.sort_by_int(pixel => pixel.key)
  proof sorting_keeps_the_keys(unsorted, pixels, keys)

  var grays = List.filled(pixels.size, u16(0)), start: Size = 0
  while start < pixels.size {
    invariant start <= pixels.size and grays.size == pixels.size
    invariant start == 0 or start == pixels.size or pixels[start - 1].key < pixels[start].key
    invariant every i in 0..start { grays[pixels[i].at] == fair_level(keys, keys[pixels[i].at]) }

    var end = start + 1
    while end < pixels.size and pixels[end].key == pixels[start].key {
      invariant start < end <= pixels.size and pixels[end - 1].key == pixels[start].key

      end += 1
    }

    level = rank_level(start, end - start, pixels.size)
    prove level == fair_level(keys, pixels[start].key) by {
      sorted_place_is_a_count(pixels, start, pixels[start].key)
      sorted_place_is_a_count(pixels, end, pixels[start].key + 1)
    }

    for next in start..end {
      invariant every i in 0..next { grays[pixels[i].at] == fair_level(keys, keys[pixels[i].at]) }

      grays[pixels[next].at] = level
    }

    start = end
  }

  grays
}

// Each part of the picture, of this size, groups its tie breakers by level. Each level's group is
// then ranked, and the parts collect their ranks in the order that they handed them over.
fn rank_by_counting(levels: [u16], tie_breakers: [u16], size: Size) -> List<u16> {
  require tie_breakers.size == levels.size, size > 0

  area = levels.size

  // This holds each part's groups, until the new levels take their place.
  var grays = List.filled(area, u16(0))
  var ends = List.filled(area.ceil_div(size), List<Size>())
  parallel.each_index(ends.size, part => {
    ends[part] = group(
      levels.chunk_up_to(part, size),
      tie_breakers.chunk_up_to(part, size),
      edit grays.chunk_up_to(part, size),
    )
  })

  // A level's pixels have the places from its bound up to the next, with the parts' in order.
  var bounds = List.filled(65_537, 0)
  for part_ends in ends {
    for level in 0..65_536 { bounds[level + 1] += part_ends[level] }
  }

  var ranks = List.filled(area, u16(0))
  parallel.parts(edit ranks, bounds, (level, edit tied) => {
    var at: Size = 0
    for part, part_ends in ends {
      members = grays.chunk_up_to(part, size)[start_of(part_ends, level)..part_ends[level]]
      tied[at..at + members.size].copy_from(members)
      at += members.size
    }

    rank_ties(edit tied, bounds[level], area)
  })

  // From here on, each part's table says where its next pixel of each level is in `ranks`.
  for level in reverse 0..65_536 {
    var place = bounds[level]
    for edit part_ends in ends {
      count = part_ends[level] - start_of(part_ends, level)
      part_ends[level] = place
      place += count
    }
  }

  parallel.each_index(ends.size, part => {
    collect(
      levels.chunk_up_to(part, size),
      ranks,
      edit ends[part],
      edit grays.chunk_up_to(part, size),
    )
  })

  grays
}

// Puts the tie breakers in order of their pixels' levels, and returns where each level's end.
fn group(levels: [u16], tie_breakers: [u16], edit grouped: [u16]) -> List<Size> {
  require tie_breakers.size == levels.size, grouped.size == levels.size

  var places = tally(levels), darker: Size = 0
  for edit place in places { (place, darker) = (darker, darker + place) }
  for at, level in levels {
    grouped[places[level]] = tie_breakers[at]
    places[level] += 1
  }

  places
}

fn start_of(ends: [Size], level: Size) -> Size {
  if level == 0 { 0 } else { ends[level - 1] }
}

fn collect(levels: [u16], ranks: [u16], edit places: [Size], edit grays: [u16]) {
  require places.size == 65_536, grays.size == levels.size

  for at, level in levels {
    grays[at] = ranks[places[level]]
    places[level] += 1
  }
}

// Up to this many, comparing every pair is quicker than walking a table of all the levels.
const few_ties = 1536

// Replaces the tie breakers of one level's pixels with those pixels' new levels.
fn rank_ties(edit tied: [u16], darker: Size, area: Size) {
  if tied.size > few_ties {
    evened = even_out(tally(tied), darker, area)
    for edit gray in tied { gray = evened[gray] }
  } else if tied.size > 0 {
    rank_by_comparing(edit tied, darker, area)
  }
}

simd fn rank_by_comparing(edit tied: [u16], darker: Size, area: Size) {
  require tied.size <= few_ties

  simd512.enable()
  grays = copy tied
  for start in 0..grays.size by 32 {
    some_grays = grays[start..min(start + 32, grays.size)]
    var row = [u16(0); 32], below = [u16(0); 32], same = [u16(0); 32]
    row[..some_grays.size].copy_from(some_grays)
    for other in grays {
      for k in 0..32 {
        below[k] = if other < row[k] { below[k] +% 1 } else { below[k] }
        same[k] = if other == row[k] { same[k] +% 1 } else { same[k] }
      }
    }

    for k in 0..some_grays.size {
      tied[start + k] = rank_level(darker + below[k], same[k], area)
    }
  }
}
