// Blends a strip of pixels with SIMD. All of the arithmetic is in 16-bit lanes. Each wrapping
// operator stands where the result is known to fit, or is meant to wrap.
//
// The loops are shaped so that each becomes one or two instructions. Check `stet asm` after an
// edit.

part of kernel

// An Edge, prepared for 16-bit lanes.
type Ramp {
  edge: ProofOnly<Edge>,

  // The front needs 17 bits, so it's the sum of these two.
  front: u16,
  past_white: u16,
  width: u16,

  // This raises the width to over 256. 2^24 over that product is `reciprocal - excess / 65_536`.
  boost: u16,
  reciprocal: u16,
  excess: u16,
  strength: u16,

  // Twice each flipped channel of the tint, with red and blue in turn, and green and alpha in turn.
  even_tint: Row,
  odd_tint: Row,
}
  claim @front == min(@edge.front, white) and @past_white == @edge.front - @front
  claim @width == @edge.width and @strength == @edge.strength
  claim is_reciprocal(@reciprocal * 65_536 - @excess, @width * @boost)
  claim is_tint(@even_tint, @odd_tint, @edge.tint.rgba())

// A number for each pixel of a strip, or for each pair of channels in half of one.
type Row = [u16; strip]

spec fn is_reciprocal(exact: Int, width: Int) -> Bool {
  opaque

  256 < width <= white and exact == (1 << 40) / width
}

spec fn is_tint(even: Row, odd: Row, color: [u8; 4]) -> Bool {
  opaque

  every k in 0..strip {
    even[k] == u16.wrap(2 * (127 - color[k % 2 * 2]))
      and odd[k] == u16.wrap(2 * (127 - color[k % 2 * 2 + 1]))
  }
}

inline fn Ramp.of(edge: Edge) -> Ramp {
  claim result.edge == edge

  boost = 256 / edge.width + 1
  exact = (1 << 40) / (edge.width * boost)
  reciprocal = exact.ceil_div(65_536)
  color = edge.tint.rgba()
  var even_tint = [u16(0); strip], odd_tint = [u16(0); strip]
  for k in 0..strip {
    even_tint[k] = u16.wrap(2 * Int(flipped(color[k % 2 * 2])))
    odd_tint[k] = u16.wrap(2 * Int(flipped(color[k % 2 * 2 + 1])))
  }

  Ramp {
    edge: proof_only(edge),
    front: u16(min(edge.front, white)),
    past_white: u16(max(edge.front - white, 0)),
    width: u16(edge.width),
    boost: u16(boost),
    reciprocal: u16(reciprocal),
    excess: u16(reciprocal * 65_536 - exact),
    strength: u16(edge.strength),
    even_tint,
    odd_tint,
  }
}

// Returns depth * 256 / width, for a depth of at most the width, without a division.
inline fn Ramp.phase(self, depth: u16) -> u16 {
  proved require depth <= @width
  claim result == depth * 256 / @width

  spec exact = @reciprocal * 65_536 - @excess
  proof {
    reciprocal_is_exact(depth * @boost, @width * @boost, exact)
    boosting_keeps_the_ratio(depth, @width, @boost)
  }

  boosted = depth *% @boost
  guess = high_product(boosted, @reciprocal)
  if boosted *% @reciprocal < high_product(boosted, @excess) { guess -% 1 } else { guess }
}

// How far each pixel of a strip has changed, in 256ths.
inline fn Ramp.covers(self, levels: [u16], at: Size) -> Row {
  require at + strip <= levels.size
  claim every k in 0..strip { result[k] == plain.cover(@edge, levels[at + k]) }

  var covers = [u16(0); strip]
  for k in 0..strip { covers[k] = @cover(levels[at + k]) }

  covers
}

inline fn Ramp.cover(self, level: u16) -> u16 {
  claim result == plain.cover(@edge, level)

  phase = @phase(min(@front.saturating_sub(level).saturating_add(@past_white), @width))
  high_product(phase +% phase, phase *% (384 -% phase))
}

// With no tint, each channel moves by its rounded share of the difference between the scenes.
inline fn fade_strip(ramp: Ramp, covers: Row, from: [u8], to: [u8], at: Size, edit out: [u8]) {
  require (at + strip) * 4 <= out.size, from.size == out.size, to.size == out.size
  proved require ramp.strength == 0
  proved require every k in 0..strip { covers[k] <= 256 }
  claim out.size == old out.size
  claim every i in 0..out.size {
    out[i]
      == if at * 4 <= i < (at + strip) * 4 {
        plain.byte(ramp.edge, covers[i / 4 - at], i % 4, from[i], to[i])
      } else {
        (old out)[i]
      }
  }

  // These are negative 32,768ths, since a whole share wouldn't fit as a positive number.
  var shares = [u16(0); strip]
  for k in 0..strip { shares[k] = covers[k] *% u16.wrap(-128) }

  for half in 0..2 {
    invariant every i in 0..out.size {
      out[i]
        == if at * 4 <= i < at * 4 + half * 64 {
          plain.byte(ramp.edge, covers[i / 4 - at], i % 4, from[i], to[i])
        } else {
          (old out)[i]
        }
    }

    start = at * 4 + half * 64
    var share = [u16(0); strip], before = [u16(0); strip], after = [u16(0); strip]
    for k in 0..strip { share[k] = shares[half * 16 + k / 2] }
    for k in 0..strip { before[k] = from.load_le16(start + k * 2) }
    for k in 0..strip { after[k] = to.load_le16(start + k * 2) }

    var even = [i16(0); strip], odd = [i16(0); strip], pairs = [u16(0); strip]
    for k in 0..strip {
      even[k] = rounded_product((before[k] & 255) -% (after[k] & 255), share[k])
    }

    for k in 0..strip {
      odd[k] = rounded_product((before[k] >> 8) -% (after[k] >> 8), share[k])
    }

    for k in 0..strip {
      pairs[k] = before[k] +% u16.wrap(even[k]) +% u16.wrap(odd[k]) *% 256
    }

    prove every k in 0..strip {
      pairs[k] == plain_pair(ramp.edge, covers[half * 16 + k / 2], from, to, start + k * 2)
    } by {
      fades_a_pair(ramp.edge, covers[half * 16 + k / 2], from, to, start + k * 2)
    }

    store_pairs(pairs, start, edit out)
  }
}

// With a tint, one instruction weighs a channel of both scenes, given their shares as bytes. A
// whole share is then 255 in place of 256, which rounds to the same answer because channels are
// flipped.
inline fn tint_strip(ramp: Ramp, covers: Row, from: [u8], to: [u8], at: Size, edit out: [u8]) {
  require (at + strip) * 4 <= out.size, from.size == out.size, to.size == out.size
  proved require every k in 0..strip { covers[k] <= 256 }
  claim out.size == old out.size
  claim every i in 0..out.size {
    out[i]
      == if at * 4 <= i < (at + strip) * 4 {
        plain.byte(ramp.edge, covers[i / 4 - at], i % 4, from[i], to[i])
      } else {
        (old out)[i]
      }
  }

  var taken = [u16(0); strip], from_shares = [u16(0); strip], to_shares = [u16(0); strip]
  for k in 0..strip {
    rest = 256 -% covers[k]
    taken[k] = (min(covers[k], rest) *% ramp.strength) >> 8
    (from_shares[k], to_shares[k]) = (rest -% taken[k], covers[k] -% taken[k])
  }

  prove every k in 0..strip {
    plain.tinted(covers[k], ramp.edge.strength)
      == plain.Shares { from: from_shares[k], tint: 2 * taken[k], to: to_shares[k] }
  }

  // Eight of one scene's shares and then eight of the other's, which is how the processor packs.
  var packed = [u8(0); 64]
  for k in 0..64 {
    pixel = k / 16 * 8 + k % 8
    packed[k] = as_byte(if k % 16 < 8 { from_shares[pixel] } else { to_shares[pixel] })
  }

  for half in 0..2 {
    invariant every i in 0..out.size {
      out[i]
        == if at * 4 <= i < at * 4 + half * 64 {
          plain.byte(ramp.edge, covers[i / 4 - at], i % 4, from[i], to[i])
        } else {
          (old out)[i]
        }
    }

    start = at * 4 + half * 64
    var shares = [u8(0); 64], tint = [u16(0); strip], before = [i8(0); 64], after = [i8(0); 64]
    for k in 0..64 {
      shares[k] = packed[half * 32 + k / 32 * 16 + k / 4 % 8 + k % 2 * 8]
    }

    for k in 0..strip { tint[k] = taken[half * 16 + k / 2] }
    for k in 0..64 { before[k] = flipped(from[start + k]) }
    for k in 0..64 { after[k] = flipped(to[start + k]) }

    even = weighed(shares, before, after, 0)
    odd = weighed(shares, before, after, 1)
    var pairs = [u16(0); strip]
    for k in 0..strip {
      invariant every j in 0..k {
        pairs[j] == plain_pair(ramp.edge, covers[half * 16 + j / 2], from, to, start + j * 2)
      }

      low = even[k] +% tint[k] *% ramp.even_tint[k] +% flipped_half
      high = odd[k] +% tint[k] *% ramp.odd_tint[k] +% flipped_half
      pairs[k] = joined(low, high)
      proof {
        cover = covers[half * 16 + k / 2]
        i = start + k * 2
        parts = plain.tinted(cover, ramp.edge.strength)
        prove i % 4 == k % 2 * 2 and (i + 1) % 4 == k % 2 * 2 + 1
        prove tint[k] * 2 == parts.tint
        prove shares[2 * k] == min(parts.from, 255) and shares[2 * k + 1] == min(parts.to, 255)
        unfold is_tint(ramp.even_tint, ramp.odd_tint, ramp.edge.tint.rgba())
        tints_a_channel(
          ramp.edge,
          cover,
          i % 4,
          from[i],
          to[i],
          even[k],
          tint[k],
          ramp.even_tint[k],
        )
        tints_a_channel(
          ramp.edge,
          cover,
          (i + 1) % 4,
          from[i + 1],
          to[i + 1],
          odd[k],
          tint[k],
          ramp.odd_tint[k],
        )
      }
    }

    store_pairs(pairs, start, edit out)
  }
}

inline fn store_pairs(pairs: Row, start: Size, edit out: [u8]) {
  require start + 64 <= out.size
  claim every i in 0..out.size {
    out[i]
      == if start <= i < start + 64 {
        half_of(pairs[(i - start) / 2], i - start)
      } else {
        (old out)[i]
      }
  }

  for k in 0..strip { out.store_le16(start + k * 2, pairs[k]) }
}

spec fn half_of(pair: u16, at: Int) -> Int {
  if at % 2 == 0 { pair % 256 } else { pair / 256 }
}

// Returns 127 - channel.
inline fn flipped(channel: u8) -> i8 {
  claim result == 127 - channel

  i8.wrap(channel ^ 127)
}

// Adding this to a sum of flipped channels rounds it, and leaves 255 - channel in its high byte.
const flipped_half = 128 * 256 + 127

// Sums both scenes' parts of every other channel.
inline fn weighed(shares: [u8; 64], before: [i8; 64], after: [i8; 64], first: Int) -> Row {
  require 0 <= first <= 1
  claim every k in 0..strip {
    result[k]
      == weighed_sum(shares[2 * k], before[2 * k + first], shares[2 * k + 1], after[2 * k + first])
  }

  var both = [i8(0); 64], sums = [u16(0); strip]
  for k in 0..64 {
    both[k] = if k % 2 == 0 { before[k / 2 * 2 + first] } else { after[k / 2 * 2 + first] }
  }

  // The sum always fits. The clamp is part of the instruction, which isn't chosen without it.
  for k in 0..strip {
    sum = i32(shares[2 * k]) * i32(both[2 * k]) + i32(shares[2 * k + 1]) * i32(both[2 * k + 1])
    sums[k] = u16.wrap(i16.wrap(sum.clamp(-32_768, 32_767)))
  }

  sums
}

// Takes the flipped high byte of each sum.
inline fn joined(low: u16, high: u16) -> u16 {
  claim result == 255 - low / 256 + 256 * (255 - high / 256)

  ~((low >> 8) | (high & 0xff00))
}

inline fn as_byte(share: u16) -> u8 { u8.wrap(i16.wrap(share).clamp(0, 255)) }

inline fn high_product(a: u16, b: u16) -> u16 { u16.wrap((u32(a) * u32(b)) >> 16) }

// Both numbers are signed, and the second is in 32,768ths.
inline fn rounded_product(a: u16, b: u16) -> i16 {
  i16.wrap((i32(i16.wrap(a)) * i32(i16.wrap(b)) + 16_384) >> 15)
}
