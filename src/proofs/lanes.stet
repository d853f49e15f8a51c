// Why the arithmetic in one lane of src/blending.stet gives the plain version's numbers.

part of kernel

// The reciprocal is too small by less than rounding the product up gives back, and rounding up
// never reaches the next whole number.
proof fn reciprocal_is_exact(depth: Int, width: Int, exact: Int) {
  require 0 <= depth <= width, 256 < width <= white, exact == (1 << 40) / width
  claim (depth * exact + 65_535) / (1 << 32) == depth * 256 / width

  quotient = depth * 256 / width
  prove (1 << 40) - width < exact * width <= 1 << 40
  prove depth * (1 << 40) - depth * width <= depth * exact * width <= depth * (1 << 40)
  prove quotient * width <= depth * 256 < (quotient + 1) * width
}

proof fn boosting_keeps_the_ratio(depth: Int, width: Int, boost: Int) {
  require depth >= 0, width > 0, boost > 0
  claim depth * boost * 256 / (width * boost) == depth * 256 / width
}

// The plain version's two bytes from this one on, as they're stored in a lane.
spec fn plain_pair(edge: Edge, cover: Share, from: [u8], to: [u8], at: Int) -> Int {
  require 0 <= at, at + 2 <= from.size, to.size == from.size

  plain.byte(edge, cover, at % 4, from[at], to[at])
    + 256 * plain.byte(edge, cover, (at + 1) % 4, from[at + 1], to[at + 1])
}

proof fn fades_a_pair(edge: Edge, cover: Share, from: [u8], to: [u8], at: Int) {
  require 0 <= at, at + 2 <= from.size, to.size == from.size, edge.strength == 0

  spec before = from.load_le16(at)
  spec after = to.load_le16(at)
  spec share = u16(cover) *% u16.wrap(-128)
  claim plain_pair(edge, cover, from, to, at)
    == before
      + rounded_product((before & 255) -% (after & 255), share)
      + rounded_product((before >> 8) -% (after >> 8), share) * 256

  // The low byte, and then the high one.
  fades_a_channel(edge, cover, at % 4, from[at], to[at])
  fades_a_channel(edge, cover, (at + 1) % 4, from[at + 1], to[at + 1])
}

proof fn fades_a_channel(edge: Edge, cover: Share, channel: plain.Channel, from: u8, to: u8) {
  require edge.strength == 0
  claim from + rounded_product(u16(from) -% u16(to), u16(cover) *% u16.wrap(-128))
    == plain.byte(edge, cover, channel, from, to)

  prove i16.wrap(u16(from) -% u16(to)) == from - to
  prove i16.wrap(u16(cover) *% u16.wrap(-128)) == -128 * cover
}

// Two products of bytes, added with saturation, as the processor does it in one lane.
spec fn weighed_sum(from_share: Int, from: Int, to_share: Int, to: Int) -> u16 {
  opaque

  u16.wrap((from_share * from + to_share * to).clamp(-32_768, 32_767))
}

// The tinted blend works on bytes that are flipped about 127, so that they fit a signed byte.
proof fn tints_a_channel(
  edge: Edge,
  cover: Share,
  channel: plain.Channel,
  from: u8,
  to: u8,
  sum: u16,
  taken: u16,
  tint: u16,
) {
  spec shares = plain.tinted(cover, edge.strength)

  require sum == weighed_sum(min(shares.from, 255), 127 - from, min(shares.to, 255), 127 - to)
  require taken * 2 == shares.tint, tint == u16.wrap(2 * (127 - edge.tint.rgba()[channel]))

  claim 255 - (sum +% taken *% tint +% flipped_half) / 256
    == plain.byte(edge, cover, channel, from, to)

  color = edge.tint.rgba()[channel]
  scenes = min(shares.from, 255) * (127 - from) + min(shares.to, 255) * (127 - to)
  prove -32_768 <= scenes <= 32_767
  mix = shares.from * from + shares.tint * color + shares.to * to
  prove plain.byte(edge, cover, channel, from, to) == (mix + 128) / 256

  // The lane holds the mix upside down. A share of 256 is cut to 255 to fit a byte, and what that
  // leaves out stays in the low byte, which is dropped.
  total = scenes + shares.tint * (127 - color) + flipped_half
  if shares.from == 256 {
    prove total == 256 * (255 - from) + from
  } else if shares.to == 256 {
    prove total == 256 * (255 - to) + to
  } else {
    prove total == 255 * 256 + 127 - mix
  }
}
