// The plain version, which defines what every frame looks like, one byte at a time. The package
// doesn't draw with it, and it must share no arithmetic with the SIMD code that it checks.

import ./edge_numbers { Edge, Share }
import ./mask { white }

// How much of a pixel comes from each of its three sources.
pub data Shares { from: Share, tint: Share, to: Share }

// Compares a level with the front, to find how far through its own change the pixel is.
pub fn compare(edge: Edge, level: u16) -> Share {
  (edge.front - level).clamp(0, edge.width) * 256 / edge.width
}

// Smoothstep, so that neither side of the edge shows as a line.
pub fn soften(phase: Share) -> Share { phase * phase * (3 * 256 - 2 * phase) / (256 * 256) }

// The tint takes equally from both scenes. So at full strength, a pixel goes from the old scene to
// the pure tint, and from there to the new scene.
pub fn tinted(cover: Share, strength: Share) -> Shares {
  claim result.from + result.tint + result.to == 256

  taken = min(cover, 256 - cover) * strength / 256
  Shares { from: 256 - cover - taken, tint: 2 * taken, to: cover - taken }
}

pub fn shares_at(edge: Edge, level: u16) -> Shares {
  claim result.from + result.tint + result.to == 256
  claim if level >= edge.front { result.from == 256 }
  claim if level <= edge.front - edge.width { result.to == 256 }

  tinted(soften(compare(edge, level)), edge.strength)
}

pub fn blend(shares: Shares, from: u8, tint: u8, to: u8) -> u8 {
  require shares.from + shares.tint + shares.to == 256
  claim if shares.from == 256 { result == from }
  claim if shares.to == 256 { result == to }

  // Nothing flashes brighter or darker than its sources, and opaque scenes stay opaque.
  claim min(from, min(tint, to)) <= result <= max(from, max(tint, to))
  claim if shares.tint == 0 { min(from, to) <= result <= max(from, to) }

  u8((shares.from * from + shares.tint * tint + shares.to * to + 128) / 256)
}

pub fn draw(edge: Edge, levels: [u16], from: [u8], to: [u8], edit out: [u8]) {
  require from.size == levels.size * 4, to.size == from.size, out.size == from.size
  claim if edge.front == 0 { out == from }
  claim if edge.front == white + edge.width { out == to }
  claim is_frame(edge, levels, from, to, out)

  for at in 0..out.size {
    out[at] = blend(shares_at(edge, levels[at / 4]), from[at], edge.tint.rgba()[at % 4], to[at])
  }
}

pub spec fn is_frame(edge: Edge, levels: [u16], from: [u8], to: [u8], out: [u8]) -> Bool {
  every at in 0..out.size {
    out[at] == byte(edge, cover(edge, levels[at / 4]), at % 4, from[at], to[at])
  }
}

// How far a pixel of this level has changed.
pub spec fn cover(edge: Edge, level: u16) -> Share {
  opaque

  soften(compare(edge, level))
}

// One channel of a pixel that has changed that far.
pub spec fn byte(edge: Edge, cover: Share, channel: Channel, from: u8, to: u8) -> u8 {
  opaque

  blend(tinted(cover, edge.strength), from, edge.tint.rgba()[channel], to)
}

pub type Channel = Int where 0 <= it < 4

pub proof fn ends_are_the_scenes(edge: Edge, levels: [u16], from: [u8], to: [u8]) {
  require from.size == levels.size * 4, to.size == from.size
  claim every at in 0..from.size {
    found = byte(edge, cover(edge, levels[at / 4]), at % 4, from[at], to[at])
    (edge.front > 0 or found == from[at]) and (edge.front < white + edge.width or found == to[at])
  }
}

// A darker pixel is never behind a lighter one, and no pixel turns back as the front moves on.
pub proof fn darker_and_later_are_further_on(early: Edge, late: Edge, light: u16, dark: u16) {
  require late.width == early.width, late.strength == early.strength
  require late.front >= early.front, dark <= light
  claim shares_at(late, dark).to >= shares_at(early, light).to
  claim shares_at(late, dark).from <= shares_at(early, light).from

  softening_keeps_order(compare(early, light), compare(late, dark))
  tinting_keeps_order(soften(compare(early, light)), soften(compare(late, dark)), early.strength)
}

proof fn softening_keeps_order(less: Share, more: Share) {
  require less <= more
  claim soften(less) <= soften(more)

  if less < more { softening_keeps_order(less, more - 1) }
}

proof fn tinting_keeps_order(less: Share, more: Share, strength: Share) {
  require less <= more
  claim tinted(less, strength).to <= tinted(more, strength).to
  claim tinted(less, strength).from >= tinted(more, strength).from
}

// With no tint, a larger share of the new scene never takes a channel further from it.
pub proof fn fading_keeps_order(
  less: Shares,
  more: Shares,
  from: u8,
  tint: u8,
  other_tint: u8,
  to: u8,
) {
  require less.from + less.to == 256, more.from + more.to == 256, less.tint == 0, more.tint == 0
  require less.to <= more.to
  claim (Int(blend(more, from, other_tint, to)) - to).abs()
    <= (Int(blend(less, from, tint, to)) - to).abs()

  prove more.from * (Int(from) - to).abs() <= less.from * (Int(from) - to).abs()
}
