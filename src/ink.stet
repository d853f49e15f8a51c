// Masks for ink-bleed dissolves.

part of mask

// Cloudy blotches with a fine grain, like the way that paper takes up water. Mix a little into any
// mask to make its edge bleed. A seed always gives the same pattern, scaled to the picture.
pub fn Mask.paper(extent: Extent, seed: Int = 0) -> Mask {
  var rng = random.new(seed)
  origin = vec2(F32(rng.float() * 100.0), F32(rng.float() * 100.0))
  scale = blotches_across / F64(max(extent.width, extent.height))
  shaded(extent, (x, y) => F64(grain(origin.x + F32(x * scale), origin.y + F32(y * scale))))
}

const blotches_across = 7.0

// Each layer of noise is finer and fainter than the last, and is turned so that no grid shows.
inline fn grain(x: F32, y: F32) -> F32 {
  var across = x, down = y, weight = F32(1), sum = F32(0), total_weight = F32(0)
  for _ in 0..7 {
    (across, down) = (0.8 * across - 0.6 * down, 0.6 * across + 0.8 * down)
    sum += weight * noise(vec2(across, down))
    total_weight += weight
    (across, down, weight) = (across * 2.0, down * 2.0, weight * 0.62)
  }

  sum / total_weight
}

// Drops of ink that land one after another, and bleed outward at an even pace until they meet.
pub fn Mask.ink(extent: Extent, seed: Int = 0, drops: Count = 5) -> Mask {
  var rng = random.stream(seed, 1)
  var across = rng.float(), down = rng.float(), pools = shaded(extent, (_, _) => 1.0)
  width = F64(extent.width)
  height = F64(extent.height)
  per_pixel = 1.0 / distance(width, height)
  for drop in 0..drops {
    // These steps (the R2 sequence) keep the drops apart, however many there are.
    (across, down) = ((across + 0.754_877_666) % 1.0, (down + 0.569_840_291) % 1.0)
    center_x = width * (0.1 + 0.8 * across)
    center_y = height * (0.1 + 0.8 * down)
    delay = 0.12 * F64(drop) / F64(drops)
    pool = shaded(extent, (x, y) => delay + distance(x - center_x, y - center_y) * per_pixel)
    pools = pools.darkest(pool) catch _ { panic("the pools are all one size") }
  }

  bled = pools.mixed(Mask.paper(extent, seed), 0.2) catch _ { panic("the paper is that size too") }
  bled.rebalanced()
}
