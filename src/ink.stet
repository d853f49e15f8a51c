// Masks for ink-bleed dissolves.

part of mask

// Drops of ink that land one after another, and bleed outward at an even pace until they meet.
pub fn Mask.ink(extent: Extent, seed: Int = 0, drops: Count = 5) -> Mask {
  pools = Pools.of(extent, seed, drops)
  paper = Paper.of(extent, seed)
  weight = weight_of(0.2)
  bled = in_tiles(extent, (left, top, edit tile) => {
    paper.shade(left, top, edit tile)
    pools.mix_into(left, top, weight, edit tile)
  })

  Mask.outlined(extent, bled).rebalanced()
}

data Drop { x: F64, y: F64, delay: F64 }

type Pools { drops: List<Drop>, per_pixel: F64 }

fn Pools.of(extent: Extent, seed: Int, count: Count) -> Pools {
  var rng = random.stream(seed, 1)
  var across = rng.float(), down = rng.float(), drops = List<Drop>()
  width = F64(extent.width)
  height = F64(extent.height)
  for number in 0..count {
    // These steps (the R2 sequence) keep the drops apart, however many there are.
    (across, down) = ((across + 0.754_877_666) % 1.0, (down + 0.569_840_291) % 1.0)
    delay = 0.12 * F64(number) / F64(count)
    drops.push(Drop { x: width * (0.1 + 0.8 * across), y: height * (0.1 + 0.8 * down), delay })
  }

  Pools { drops, per_pixel: 1.0 / distance(width, height) }
}

inline fn Pools.arrival(self, drop: Drop, x: F64, y: F64) -> F64 {
  drop.delay + distance(x - drop.x, y - drop.y) * @per_pixel
}

// Averages the time at which ink reaches each pixel with the paper, which has the given weight.
simd fn Pools.mix_into(self, left: Size, top: Size, weight: Weight, edit tile: Tile) {
  simd512.enable()
  middle_x = F64(left + tile_side / 2)
  middle_y = F64(top + tile_side / 2)
  var earliest = F64.infinity()
  for drop in @drops { earliest = min(earliest, @arrival(drop, middle_x, middle_y)) }

  // No pixel is as much as 11 from the middle, so a drop that's 22 behind there is never first.
  var arrivals = [[1.0; tile_side]; tile_side]
  for drop in @drops {
    if @arrival(drop, middle_x, middle_y) > earliest + 22.0 * @per_pixel { continue }
    for y in 0..tile_side {
      for k in 0..tile_side {
        arrival = @arrival(drop, F64(left) + pixel_centers[k], F64(top) + pixel_centers[y])
        arrivals[y][k] = if arrival < arrivals[y][k] { arrival } else { arrivals[y][k] }
      }
    }
  }

  for y in 0..tile_side {
    for k in 0..tile_side {
      tile[y][k] = average(level_of(arrivals[y][k]), tile[y][k], weight)
    }
  }
}
