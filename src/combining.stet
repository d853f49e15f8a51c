// Masks that are made from one or two others of the same size, pixel by pixel.

part of mask

// The opposite order, which turns an opening iris into a closing one.
pub fn Mask.inverted(self) -> Mask { @combined(self, (level, _) => white - level) }

// Each pixel changes as soon as either mask would change it.
pub fn Mask.darkest(self, other: Mask) -> Mask fails Problem {
  @extent.check_same(other.extent)
  @combined(other, (a, b) => min(a, b))
}

// Each pixel waits until both masks would have changed it.
pub fn Mask.lightest(self, other: Mask) -> Mask fails Problem {
  @extent.check_same(other.extent)
  @combined(other, (a, b) => max(a, b))
}

// An average, in which the other mask has the given share.
pub fn Mask.mixed(self, other: Mask, share: Fraction = 0.5) -> Mask fails Problem {
  @extent.check_same(other.extent)
  weight = weight_of(share)
  @combined(other, (a, b) => average(a, b, weight))
}

// A share, in 65,536ths.
type Weight = u32 where it <= 65_536

fn weight_of(share: Fraction) -> Weight {
  u32((share * 65_536.0).round().to_int(0, 65_536) else panic("a share is from 0 to 1"))
}

// The weights add up to 2^16, so the sum fits in 32 bits.
inline fn average(a: u16, b: u16, weight: Weight) -> u16 {
  u16((u32(a) *% (65_536 - weight) +% u32(b) *% weight +% 32_768) >> 16)
}

fn Mask.combined(self, other: Mask, combine: pure fn(u16, u16) -> u16) -> Mask {
  require other.extent == @extent

  grays = in_bands(@extent, (top, edit band) => {
    start = top * @extent.width
    combine_band(@levels()[start..], other.levels()[start..], edit band, combine)
  })

  Mask.outlined(@extent, grays)
}

simd fn combine_band(a: [u16], b: [u16], edit band: [u16], combine: pure fn(u16, u16) -> u16) {
  require a.size >= band.size, b.size >= band.size

  for at in 0..band.size { band[at] = combine(a[at], b[at]) }
}
