import random
import ./picture { Color }

const teal = Color { red: 0, green: 131, blue: 255 }

fn matches_plain(edge: Edge, levels: [u16], from: [u8], to: [u8]) -> Bool {
  var fast = List.filled(from.size, u8(1)), slow = List.filled(from.size, u8(2))
  draw(edge, Sources { levels, blocks: outline.of(levels), from, to }, edit fast)
  plain.draw(edge, levels, from, to, edit slow)
  fast == slow
}

test "any edge matches the plain version" (edge: Edge, count: u8, seed: u32, is_smooth: Bool) {
  var rng = random.new(seed)
  var levels = List.filled_by(Int(count) + 2 * strip, _ => u16(rng.below(65_536)))
  if is_smooth { levels.sort() }
  expect matches_plain(edge, levels, rng.bytes(levels.size * 4), rng.bytes(levels.size * 4))
}

test "every length matches, whatever is left over after the strips" {
  var rng = random.new(1)
  edge = Edge { front: 60_000, width: 50_000, tint: teal, strength: 200 }
  for count in 0..=4 * strip + 1 {
    levels = List.filled_by(count, _ => u16(rng.below(65_536)))
    expect matches_plain(edge, levels, rng.bytes(count * 4), rng.bytes(count * 4))
  }
}

test "one odd pixel stops its strip from being copied" {
  edge = Edge { front: 1000, width: each(1, 2), tint: teal, strength: 0 }
  from = List.filled(strip * 4, u8(0))
  to = List.filled(strip * 4, u8(255))
  rest = u16(each(997..=1001))
  odd = u16(each(997..=1001))
  for place in 0..strip {
    levels = List.filled_by(strip, at => if at == place { odd } else { rest })
    expect matches_plain(edge, levels, from, to)
  }
}

test "every phase matches with the brightest colors, where a lane is nearest to overflowing" {
  tint = Color { red: 255, green: 255, blue: 0 }
  edge = Edge { front: 256, width: 256, tint, strength: each(0, 1, 127, 255, 256) }
  levels = List.filled_by(320, at => u16(at))
  from = List.filled(levels.size * 4, u8(255))
  to = List.filled_by(levels.size * 4, at => if at % 4 == 1 { u8(0) } else { 255 })
  expect matches_plain(edge, levels, from, to)
}

test "a whole share gives back every byte, whatever the other scene has" {
  edge = Edge { front: 1000, width: 10, tint: teal, strength: each(0, 256) }
  levels = List.filled_by(512, at => if at % 2 == 0 { u16(0) } else { 2000 })
  ramp = List.filled_by(levels.size * 4, at => u8(at / 8))
  flat = List.filled(ramp.size, u8(each(0, 127, 128, 255)))
  expect matches_plain(edge, levels, ramp, flat) and matches_plain(edge, levels, flat, ramp)
}

// Tries the depths on both sides of each step up in the quotient.
fn divides_exactly(width: Width) -> Bool {
  ramp = Ramp.of(Edge { front: 0, width, tint: teal, strength: 0 })
  for phase in 1..=256 {
    step = (phase * width).ceil_div(256)
    for depth in [step - 1, step] {
      if ramp.phase(u16(depth)) != depth * 256 / width { return false }
    }
  }

  true
}

test "dividing by any width is exact" (width: Width) { expect divides_exactly(width) }

test "dividing is exact around each power of two" {
  expect divides_exactly((1 << each(1..16)) + each(-1, 0, 1))
  expect divides_exactly(65_535)
}

fn redraws(edge: Edge, shown: Front, levels: [u16], from: [u8], to: [u8]) -> Bool {
  var fast = List.filled(from.size, u8(0)), slow = List.filled(from.size, u8(0))
  plain.draw(Edge { ..edge, front: shown }, levels, from, to, edit fast)
  draw_in_parallel(edge, Sources { levels, blocks: outline.of(levels), from, to }, edit fast, shown)
  plain.draw(edge, levels, from, to, edit slow)
  fast == slow
}

test "redrawing from any other front leaves nothing stale" {
  var rng = random.new(2)
  levels = List.filled_by(3 * strip + 1, at => [u16(0), 2, 65_535, 1][at / strip])
  from = rng.bytes(levels.size * 4)
  to = rng.bytes(levels.size * 4)
  fronts = [0, 1, 2, 3, 4, 65_535, 65_536, 65_537]
  for shown in fronts {
    for front in fronts {
      edge = Edge { front, width: 2, tint: teal, strength: 100 }
      expect redraws(edge, shown, levels, from, to)
    }
  }
}

test "redrawing a generated edge leaves nothing stale" (edge: Edge, shown: Front, seed: u32) {
  var rng = random.new(seed)

  // Each strip is flat, and lies near one of the places where a strip changes sides.
  lead = edge.width * 10 / 256
  places = [edge.front - lead, edge.front - edge.width, shown - lead, shown - edge.width]
  grays = List.filled_by(70, _ => u16((places[rng.below(4)] + rng.below(5) - 2).clamp(0, white)))
  levels = List.filled_by(grays.size * strip, at => grays[at / strip])
  expect redraws(edge, shown, levels, rng.bytes(levels.size * 4), rng.bytes(levels.size * 4))
}

test "a strip is blended from the first level that softening leaves anything of" {
  levels = List.filled(strip, u16(256))
  for front in 256..=560 {
    edge = Edge { front, width: 300, tint: teal, strength: 0 }
    expect matches_plain(
      edge,
      levels,
      List.filled(strip * 4, u8(0)),
      List.filled(strip * 4, u8(255)),
    )
  }
}

test "a picture of several batches matches" {
  var rng = random.new(3)
  levels = List.filled_by(batch_size + block_size + strip + 1, at => u16(at * 13 % 65_536))
  edge = Edge { front: 70_000, width: 20_000, tint: teal, strength: 100 }
  expect redraws(edge, 50_000, levels, rng.bytes(levels.size * 4), rng.bytes(levels.size * 4))
}

test "a whole block is copied, from either scene" {
  var rng = random.new(4)
  levels = List.filled_by(block_size + strip, at => u16(at / strip * 1000))
  edge = Edge { front: each(0, 30_000, 66_000), width: 1000, tint: teal, strength: 0 }
  expect redraws(
    edge,
    each(0, 66_000),
    levels,
    rng.bytes(levels.size * 4),
    rng.bytes(levels.size * 4),
  )
}

test "a whole block matches, on one core too" {
  var rng = random.new(5)
  levels = List.filled_by(block_size + 1, at => u16(at * 30))
  edge = Edge { front: 40_000, width: 20_000, tint: teal, strength: 100 }
  expect matches_plain(edge, levels, rng.bytes(levels.size * 4), rng.bytes(levels.size * 4))
}
