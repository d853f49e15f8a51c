// Draws frames with SIMD. All of the arithmetic is in 16-bit lanes. Each wrapping operator stands
// where the result is known to fit, since a guard would cost several more instructions.

import ./edge { Edge, Front }
import ./mask { white }
import ./plain

// The pixels whose levels fill one 32-byte vector.
const lanes = 16

// This many pixels are tested together, and just copied if they are all clear of the edge.
const strip = 4 * lanes

// If `out` already has this transition's frame for the front `shown`, then the strips that are on
// the same side of the edge in both frames aren't touched. That saves most of the memory traffic.
pub simd fn draw(
  edge: Edge,
  levels: [u16],
  from: [u8],
  to: [u8],
  edit out: [u8],
  shown: Front? = none,
) {
  require from.size == levels.size * 4, to.size == from.size, out.size == from.size
  tested claim if shown is some(front) {
    if plain.is_frame(Edge { ..edge, front }, levels, from, to, old out) {
      plain.is_frame(edge, levels, from, to, out)
    }
  } else {
    plain.is_frame(edge, levels, from, to, out)
  }

  claim never allocates

  begun_below = shown else white + 1
  finished_up_to = (shown else 0) - edge.width
  ramp = Ramp.of(edge)
  color = edge.tint.rgba()
  var tint = [u16(0); lanes * 4]
  for k in 0..lanes * 4 { tint[k] = color[k % 4] }

  var at: Size = 0
  while at + strip <= levels.size {
    (darkest, lightest) = extremes(levels, at)
    if darkest >= edge.front {
      if darkest < begun_below { copy_strip(from, at, edit out) }
    } else if lightest <= edge.front - edge.width {
      if lightest > finished_up_to { copy_strip(to, at, edit out) }
    } else {
      for block in 0..strip / lanes {
        blend_block(ramp, tint, levels, from, to, at + block * lanes, edit out)
      }
    }

    at += strip
  }

  for pixel in at..levels.size {
    (to_share, tint_share) = ramp.shares(levels[pixel])
    for k in 0..4 {
      byte = pixel * 4 + k
      out[byte] = mix(from[byte], to[byte], to_share, color[k], tint_share)
    }
  }
}

inline fn extremes(levels: [u16], at: Size) -> (u16, u16) {
  require at + strip <= levels.size

  var darkest: u16 = white, lightest: u16 = 0
  for k in 0..strip {
    darkest = min(darkest, levels[at + k])
    lightest = max(lightest, levels[at + k])
  }

  (darkest, lightest)
}

inline fn copy_strip(source: [u8], at: Size, edit out: [u8]) {
  require (at + strip) * 4 <= source.size, out.size == source.size

  for k in 0..strip * 4 { out[at * 4 + k] = source[at * 4 + k] }
}

inline fn blend_block(
  ramp: Ramp,
  tint: [u16; lanes * 4],
  levels: [u16],
  from: [u8],
  to: [u8],
  at: Size,
  edit out: [u8],
) {
  require at + lanes <= levels.size
  require from.size == levels.size * 4, to.size == from.size, out.size == from.size

  var to_shares = [u16(0); lanes], tint_shares = [u16(0); lanes]
  for k in 0..lanes { (to_shares[k], tint_shares[k]) = ramp.shares(levels[at + k]) }

  // A pixel's shares are spread over its four channels.
  var to_spread = [u16(0); lanes * 4], tint_spread = [u16(0); lanes * 4]
  for k in 0..lanes * 4 {
    (to_spread[k], tint_spread[k]) = (to_shares[k / 4], tint_shares[k / 4])
  }

  for k in 0..lanes * 4 {
    byte = at * 4 + k
    out[byte] = mix(from[byte], to[byte], to_spread[k], tint[k], tint_spread[k])
  }
}

// An Edge, prepared for 16-bit lanes.
data Ramp {
  // The front needs 17 bits, so it's the sum of these two.
  front: u16,
  past_white: u16,
  width: u16,

  // A power of two that raises the width to at least 2^15, and 2^24 over that product, rounded up.
  boost: u16,
  reciprocal: u16,
  strength: u16,
}

fn Ramp.of(edge: Edge) -> Ramp {
  boost = 1 << (16 - edge.width.bit_width())
  Ramp {
    front: u16(min(edge.front, white)),
    past_white: u16(max(edge.front - white, 0)),
    width: u16(edge.width),
    boost: u16(boost),
    reciprocal: u16((1 << 24).ceil_div(edge.width * boost)),
    strength: u16(edge.strength),
  }
}

// Returns depth * 256 / width, for a depth of at most the width, without a division.
inline fn Ramp.phase(self, depth: u16) -> u16 {
  // This is exact or one too many. Multiplying back gives the least depth that would earn it.
  guess = high_product(depth *% @boost, @reciprocal)
  needed = guess *% (@width >> 8) +% ((guess *% (@width & 255) +% 255) >> 8)
  if depth < needed { guess -% 1 } else { guess }
}

// Returns the shares of the new scene and of the tint, in 256ths.
inline fn Ramp.shares(self, level: u16) -> (u16, u16) {
  phase = @phase(min(@front.saturating_sub(level).saturating_add(@past_white), @width))
  cover = high_product(phase *% 2, phase *% (384 -% phase))
  taken = (min(cover, 256 -% cover) *% @strength) >> 8
  (cover -% taken, taken *% 2)
}

// The three shares add up to 256, so the sum is at most 255 * 256 + 128.
inline fn mix(from: u8, to: u8, to_share: u16, tint: u16, tint_share: u16) -> u8 {
  from_share = 256 -% to_share -% tint_share
  u8.wrap((u16(from) *% from_share +% u16(to) *% to_share +% tint *% tint_share +% 128) >> 8)
}

inline fn high_product(a: u16, b: u16) -> u16 { u16.wrap((u32(a) * u32(b)) >> 16) }
