// The plain version of each way to make a mask, one pixel at a time. The package doesn't use these,
// and they must share no arithmetic with the fast code that they check.

import random
import shading { noise, vec2 }
import ./edge { Fraction }
import ./picture { Extent, Side }

pub fn blinds(extent: Extent, slats: Int, degrees: F64) -> List<u16> {
  angle = (degrees % 360.0).to_radians()
  grid = F64(1 << 24)
  across = (angle.cos() * grid).round() / grid
  down = (angle.sin() * grid).round() / grid
  width = across * F64(extent.width)
  height = down * F64(extent.height)
  start = min(width, 0.0) + min(height, 0.0)
  length = width.abs() + height.abs()
  shaded(extent, (x, y) => {
    place = (across * x + down * y - start) * F64(slats) / length
    place - place.floor()
  })
}

pub fn circle(extent: Extent, center_x: F64, center_y: F64) -> List<u16> {
  width = F64(extent.width)
  height = F64(extent.height)
  nearest = distance(center_x - center_x.clamp(0.0, width), center_y - center_y.clamp(0.0, height))
  farthest = distance(max(center_x, width - center_x), max(center_y, height - center_y))
  shaded(extent, (x, y) => (distance(x - center_x, y - center_y) - nearest) / (farthest - nearest))
}

pub fn paper(extent: Extent, seed: Int) -> List<u16> {
  var rng = random.new(seed)
  origin = vec2(F32(rng.float() * 100.0), F32(rng.float() * 100.0))
  scale = 7.0 / F64(max(extent.width, extent.height))
  shaded(extent, (x, y) => F64(grain(origin.x + F32(x * scale), origin.y + F32(y * scale))))
}

fn grain(x: F32, y: F32) -> F32 {
  var across = x, down = y, weight = F32(1), sum = F32(0), total_weight = F32(0)
  for _ in 0..7 {
    (across, down) = (0.8 * across - 0.6 * down, 0.6 * across + 0.8 * down)
    sum += weight * noise(vec2(across, down))
    total_weight += weight
    (across, down, weight) = (across * 2.0, down * 2.0, weight * 0.62)
  }

  sum / total_weight
}

pub fn ink(extent: Extent, seed: Int, drops: Int) -> List<u16> {
  var rng = random.stream(seed, 1)
  var across = rng.float(), down = rng.float(), pools = shaded(extent, (_, _) => 1.0)
  width = F64(extent.width)
  height = F64(extent.height)
  per_pixel = 1.0 / distance(width, height)
  for drop in 0..drops {
    (across, down) = ((across + 0.754_877_666) % 1.0, (down + 0.569_840_291) % 1.0)
    center_x = width * (0.1 + 0.8 * across)
    center_y = height * (0.1 + 0.8 * down)
    delay = 0.12 * F64(drop) / F64(drops)
    pool = shaded(extent, (x, y) => delay + distance(x - center_x, y - center_y) * per_pixel)
    for at in 0..pools.size { pools[at] = min(pools[at], pool[at]) }
  }

  bled = mixed(pools, paper(extent, seed), 0.2)
  rebalanced_by(bled, bled)
}

fn distance(across: F64, down: F64) -> F64 { (across * across + down * down).sqrt() }

fn shaded(extent: Extent, shade: pure fn(F64, F64) -> F64) -> List<u16> {
  List.filled_by(extent.area(), at => {
    gray = shade(F64(at % extent.width) + 0.5, F64(at / extent.width) + 0.5)
    u16((gray * 65_536.0).to_int_clamped(0, 65_535))
  })
}

pub fn mixed(levels: [u16], others: [u16], share: Fraction) -> List<u16> {
  require others.size == levels.size

  weight = (share * 65_536.0).round().to_int(0, 65_536) else panic("a share is from 0 to 1")
  List.filled_by(levels.size, at => {
    u16((Int(levels[at]) * (65_536 - weight) + Int(others[at]) * weight + 32_768) >> 16)
  })
}

pub fn resized(levels: [u16], source: Extent, extent: Extent) -> List<u16> {
  least = Extent {
    width: min(source.width, extent.width),
    height: min(source.height, extent.height),
  }

  stretched(averaged(levels, source, least), least, extent)
}

fn averaged(levels: [u16], source: Extent, extent: Extent) -> List<u16> {
  require levels.size == source.area()

  rows = List.filled_by(extent.height, y => slivers(y, extent.height, source.height))
  columns = List.filled_by(extent.width, x => slivers(x, extent.width, source.width))
  List.filled_by(extent.area(), at => {
    var sum = 0, count = 0
    for y, row_slivers in rows[at / extent.width] {
      for x, column_slivers in columns[at % extent.width] {
        sum += Int(levels[y * source.width + x]) * row_slivers * column_slivers
        count += row_slivers * column_slivers
      }
    }

    u16(sum / count + Int(2 * (sum % count) >= count))
  })
}

// Cuts each row or column of the source into `count` slivers, and deals them out in order, so that
// each of the result's gets as many. Returns how many this one has from each of the source's.
fn slivers(index: Size, count: Side, source_count: Side) -> Map<Int, Int> {
  var counts = Map<Int, Int>()
  for sliver in index * source_count..(index + 1) * source_count {
    counts.increment(sliver / count)
  }

  counts
}

fn stretched(levels: [u16], source: Extent, extent: Extent) -> List<u16> {
  require levels.size == source.area()

  List.filled_by(extent.area(), at => {
    var sum = 1 << 31
    for (y, row_weight) in neighbors(at / extent.width, extent.height, source.height) {
      for (x, column_weight) in neighbors(at % extent.width, extent.width, source.width) {
        sum += Int(levels[y * source.width + x]) * row_weight * column_weight
      }
    }

    u16(sum >> 32)
  })
}

// The two rows or columns of the source around one of the result's, and their weights in 65,536ths.
fn neighbors(index: Size, count: Side, source_count: Side) -> [(Int, Int); 2] {
  place = max((2 * index + 1) * source_count * 32_768 / count - 32_768, 0)
  before = place / 65_536
  [(before, 65_536 - place % 65_536), (min(before + 1, source_count - 1), place % 65_536)]
}

// With a mask as its own tie breaker, this is `rebalanced`.
pub fn rebalanced_by(levels: [u16], tie_breakers: [u16]) -> List<u16> {
  require tie_breakers.size == levels.size

  var pixels = List.filled_by(levels.size, at => {
    Ranked { at, key: (u32(levels[at]) << 16) | u32(tie_breakers[at]) }
  })

  pixels.sort_by_int(pixel => pixel.key)
  var grays = List.filled(pixels.size, u16(0)), darker: Size = 0
  for tied in pixels.chunks_by(pixel => pixel.key) {
    for pixel in tied {
      grays[pixel.at] = u16((2 * darker + tied.size) * 32_768 / pixels.size)
    }

    darker += tied.size
  }

  grays
}

data Ranked { at: Size, key: u32 }
