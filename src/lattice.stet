// A quicker way to the same numbers as `noise`, for a layer of paper on a large picture.
//
// `noise` hashes the four corners of the cell that a point is in, and blends them. Many pixels
// share a cell, so here each corner is found once, and the pixels only blend. The tests would
// notice if a later `noise` blended in another way.

part of mask

type Lattice {
  // The noise at each corner, in rows that start from the cell at `left` and `top`.
  corners: List<F32>,
  left: Cell,
  top: Cell,
  stride: Cell,

  // The pixels in a square of this side always lie within four cells each way.
  square: Side,

  // The least place of the top left square, and the way from one pixel to the next in a row.
  least: (Fixed, Fixed),
  step: (Step, Step),

  // How far along `corners` the cells are for a tile that's soon to come.
  ahead: Int,
}

// The finest layer stays within 10,000 cells of 0.
type Cell = Int where -(1 << 16) <= it <= 1 << 16

// These are in 2^36ths of a cell.
type Fixed = Int where -(1 << 52) <= it <= 1 << 52
type Step = Int where -(1 << 36) <= it <= 1 << 36

fn fixed(place: F64) -> Fixed {
  (place * F64(1 << 36)).round().to_int(-(1 << 52), 1 << 52) else panic("a place is in some Cell")
}

// A pixel's place is worked out in F32s, which after seven turns can be 0.02 from the true one.
const rounding = 1.0 / 32.0

// `start` is the place of the picture's top left, in cells.
fn Lattice.of(extent: Extent, start: Point, step: Point) -> Lattice? {
  square = if reach(tile_side, step) < 1.5 { tile_side } else { patch_side }
  margin = reach(square, step)
  if margin >= 1.5 { return none }

  // Tiles hang over the picture's edge, and have cells to spare around them.
  width = F64(extent.width.round_up(tile_side))
  height = F64(extent.height.round_up(tile_side))
  middle = start.moved(step, width / 2.0, height / 2.0)
  half_across = (width * step.x.abs() + height * step.y.abs()) / 2.0
  half_down = (width * step.y.abs() + height * step.x.abs()) / 2.0
  left = (fixed(middle.x - half_across) >> 36) - 1
  top = (fixed(middle.y - half_down) >> 36) - 1
  stride = (fixed(middle.x + half_across) >> 36) + 6 - left
  rows = (fixed(middle.y + half_down) >> 36) + 6 - top
  if stride * rows > extent.area() { return none }

  var corners = List.filled(stride * rows, F32(0))
  corners.parallel_chunks(stride, (at, edit row) => find_corners(left, top + at / stride, edit row))
  first = start.moved(step, F64(square) / 2.0, F64(square) / 2.0)
  least = (fixed(first.x - margin), fixed(first.y - margin))
  ahead =
    (fixed(step.y * F64(2 * tile_side)) >> 36) * stride + (fixed(step.x * F64(2 * tile_side)) >> 36)
  Lattice { corners, left, top, stride, square, least, step: (fixed(step.x), fixed(step.y)), ahead }
}

// How far a square's pixels can be from its middle, in cells along either axis.
fn reach(square: Side, step: Point) -> F64 {
  F64(square - 1) / 2.0 * (step.x.abs() + step.y.abs()) + rounding
}

fn Point.moved(self, step: Point, right: F64, down: F64) -> Point {
  Point { x: @x + right * step.x - down * step.y, y: @y + right * step.y + down * step.x }
}

simd fn find_corners(left: Cell, y: Cell, edit row: [F32]) {
  simd512.enable()
  for x in 0..row.size { row[x] = noise(vec2(F32(left) + F32(x), F32(y))) }
}

// Four rows of four cells. Each has the noise at its two left corners, and the rise to the right.
// A cell is numbered 4 * y + x, and `first` is the top left one's number.
data Cells { upper: Lanes, upper_rise: Lanes, lower: Lanes, lower_rise: Lanes, first: F32 }

// Takes the top left pixel of a square.
inline fn Lattice.cells_under(self, x: Size, y: Size) -> Cells {
  left = (@least.0 + x * @step.0 - y * @step.1) >> 36
  top = (@least.1 + x * @step.1 + y * @step.0) >> 36
  var lefts = [[F32(0); 4]; 5], rights = [[F32(0); 4]; 5]
  for row in 0..5 {
    at = (top + row - @top) * @stride + left - @left
    @corners.prefetch(at + @ahead)
    five = @corners[at..at + 5]
    for k in 0..4 { lefts[row][k] = five[k] }
    for k in 0..4 { rights[row][k] = five[k + 1] }
  }

  var upper = [F32(0); 16], upper_rise = [F32(0); 16]
  var lower = [F32(0); 16], lower_rise = [F32(0); 16]
  for k in 0..16 { upper[k] = lefts[k / 4][k % 4] }
  for k in 0..16 { lower[k] = lefts[k / 4 + 1][k % 4] }
  for k in 0..16 { upper_rise[k] = rights[k / 4][k % 4] - upper[k] }
  for k in 0..16 { lower_rise[k] = rights[k / 4 + 1][k % 4] - lower[k] }
  Cells { upper, upper_rise, lower, lower_rise, first: F32(top * 4 + left) }
}

// Which cell each of some points is in, and how much its right and its lower corners count.
data Spots { cell: [u32; 16] = [0; 16], right: Lanes = [0; 16], below: Lanes = [0; 16] }

inline fn Cells.find(self, across: Lanes, down: Lanes) -> Spots {
  var cell = [u32(0); 16], right = [F32(0); 16], below = [F32(0); 16]
  for k in 0..16 {
    (x, y) = (across[k].floor(), down[k].floor())
    cell[k] = u32((y * 4.0 + x - @first).to_int_clamped(0, 15))
    (right[k], below[k]) = (eased(across[k] - x), eased(down[k] - y))
  }

  Spots { cell, right, below }
}

inline fn Cells.noise(self, spots: Spots) -> Lanes {
  var shades = [F32(0); 16]
  for k in 0..16 {
    cell = spots.cell[k] & 15
    upper = @upper[cell] + @upper_rise[cell] * spots.right[k]
    lower = @lower[cell] + @lower_rise[cell] * spots.right[k]
    shades[k] = upper + (lower - upper) * spots.below[k]
  }

  shades
}

inline fn eased(t: F32) -> F32 { t * t * (3.0 - (t + t)) }
