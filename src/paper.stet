// The grain of paper, which is seven layers of noise.

part of mask

// Cloudy blotches with a fine grain, like the way that paper takes up water. Mix a little into any
// mask to make its edge bleed. A seed always gives the same pattern, scaled to the picture.
pub fn Mask.paper(extent: Extent, seed: Int = 0) -> Mask {
  paper = Paper.of(extent, seed)
  Mask.outlined(
    extent,
    in_tiles(extent, (left, top, edit tile) => paper.shade(left, top, edit tile)),
  )
}

const blotches_across = 7.0

// A tile is shaded as four patches of this side, with two rows of a patch in each vector.
const patch_side = tile_side / 2

type Lanes = [F32; 16]

// A layer has no lattice if its cells are too small for one to help.
type Paper { origin: Vec2, scale: F64, layers: List<Lattice?> }

fn Paper.of(extent: Extent, seed: Int) -> Paper {
  var rng = random.new(seed)
  origin = vec2(F32(rng.float() * 100.0), F32(rng.float() * 100.0))
  scale = blotches_across / F64(max(extent.width, extent.height))

  // Each layer is finer and fainter than the last, and is turned so that no grid shows.
  var start = Point { x: origin.x, y: origin.y }, step = Point { x: scale, y: 0.0 }
  var layers = List<Lattice?>()
  for number in 0..7 {
    zoom = if number == 0 { 1.0 } else { 2.0 }
    (start, step) = (start.turned(zoom), step.turned(zoom))
    layers.push(Lattice.of(extent, start, step))
  }

  Paper { origin, scale, layers }
}

const cosine = F32(0.8)
const sine = F32(0.6)

data Point { x: F64, y: F64 }

fn Point.turned(self, zoom: F64) -> Point {
  (c, s) = (F64(cosine) * zoom, F64(sine) * zoom)
  Point { x: c * @x - s * @y, y: s * @x + c * @y }
}

simd fn Paper.shade(self, left: Size, top: Size, edit tile: Tile) {
  simd512.enable()

  // These start at half of their size, so that every layer can double them.
  var xs = [F32(0); tile_side], ys = [F32(0); tile_side]
  for k in 0..tile_side {
    xs[k] = (@origin.x + F32((F64(left) + pixel_centers[k]) * @scale)) * 0.5
  }

  for k in 0..tile_side {
    ys[k] = (@origin.y + F32((F64(top) + pixel_centers[k]) * @scale)) * 0.5
  }

  var points = [Points {}; 16], weight = F32(1), total_weight = F32(0)
  for vector in 0..16 {
    (x, y) = first_pixel(vector)
    for k in 0..16 { points[vector].across[k] = xs[x + k % patch_side] }
    for k in 0..16 { points[vector].down[k] = ys[y + k / patch_side] }
  }

  for layer in @layers {
    add_layer(layer, left, top, weight, edit points)
    total_weight += weight
    weight *= 0.62
  }

  for vector in 0..16 {
    (x, y) = first_pixel(vector)
    var levels = [u16(0); 16]
    for k in 0..16 {
      levels[k] = u16((points[vector].sums[k] / total_weight * 65_536.0).to_int_clamped(0, white))
    }

    for k in 0..patch_side { tile[y][x + k] = levels[k] }
    for k in 0..patch_side { tile[y + 1][x + k] = levels[patch_side + k] }
  }
}

// Where one of a tile's 16 vectors starts.
inline fn first_pixel(vector: Size) -> (Size, Size) {
  (vector / 4 % 2 * patch_side, vector / 8 * patch_side + vector % 4 * 2)
}

// Some pixels' places in the latest layer, and their noise so far.
data Points { across: Lanes = [0; 16], down: Lanes = [0; 16], sums: Lanes = [0; 16] }

inline fn Points.turn(edit self) {
  for k in 0..16 {
    (x, y) = (@across[k], @down[k])
    @across[k] = 2.0 * cosine * x - 2.0 * sine * y
    @down[k] = 2.0 * sine * x + 2.0 * cosine * y
  }
}

inline fn add_layer(
  layer: Lattice?,
  left: Size,
  top: Size,
  weight: F32,
  edit points: [Points; 16],
) {
  for edit row in points[..] { row.turn() }
  lattice = layer else {
    for edit row in points[..] {
      for k in 0..16 {
        row.sums[k] += weight * noise(vec2(row.across[k], row.down[k]))
      }
    }

    return
  }

  var cells = lattice.cells_under(left, top)
  for first in 0..16 by 4 {
    if first > 0 and lattice.square == patch_side {
      (x, y) = first_pixel(first)
      cells = lattice.cells_under(left + x, top + y)
    }

    // Each step waits for the last, so four vectors go side by side.
    var spots = [Spots {}; 4]
    for vector in 0..4 {
      spots[vector] = cells.find(points[first + vector].across, points[first + vector].down)
    }

    for vector in 0..4 {
      shades = cells.noise(spots[vector])
      for k in 0..16 { points[first + vector].sums[k] += weight * shades[k] }
    }
  }
}
