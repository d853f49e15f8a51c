// The built-in sweeps, circles and blinds.

part of mask

// The way that a change travels: 0 is to the right, 90 is down, 180 is left and 270 is up.
pub type Degrees = F64 where it.is_finite()

// A number of slats, or of drops of ink.
pub type Count = Int where it >= 1

// A pixel's column or row, which may be outside the picture. Much further out than this, a float
// couldn't tell one pixel's distance from the next one's.
pub type Coordinate = Int where -(1 << 32) <= it <= 1 << 32

// A straight wipe from one side or corner to the other.
pub fn Mask.sweep(extent: Extent, degrees: Degrees = 0.0) -> Mask {
  Mask.blinds(extent, 1, degrees)
}

// Equal slats, which are all wiped at once.
pub fn Mask.blinds(extent: Extent, slats: Count, degrees: Degrees = 90.0) -> Mask {
  (across, down) = direction(degrees)
  width = across * F64(extent.width)
  height = down * F64(extent.height)
  start = min(width, 0.0) + min(height, 0.0)
  length = width.abs() + height.abs()
  shaded(extent, (x, y) => {
    place = (across * x + down * y - start) * F64(slats) / length
    place - place.floor()
  })
}

// An iris that opens from the middle.
pub fn Mask.circle(extent: Extent) -> Mask {
  around(extent, F64(extent.width) / 2.0, F64(extent.height) / 2.0)
}

// An iris that opens from a pixel, such as a character's face. It may be outside the picture.
pub fn Mask.circle_at(extent: Extent, x: Coordinate, y: Coordinate) -> Mask {
  around(extent, F64(x) + 0.5, F64(y) + 0.5)
}

fn around(extent: Extent, center_x: F64, center_y: F64) -> Mask {
  width = F64(extent.width)
  height = F64(extent.height)
  nearest = distance(center_x - center_x.clamp(0.0, width), center_y - center_y.clamp(0.0, height))
  farthest = distance(max(center_x, width - center_x), max(center_y, height - center_y))
  shaded(extent, (x, y) => (distance(x - center_x, y - center_y) - nearest) / (farthest - nearest))
}

fn distance(across: F64, down: F64) -> F64 { (across * across + down * down).sqrt() }

// This is rounded so that a right angle gives an exact 0, and the slats' seams are level.
fn direction(degrees: Degrees) -> (F64, F64) {
  angle = (degrees % 360.0).to_radians()
  grid = F64(1 << 24)
  ((angle.cos() * grid).round() / grid, (angle.sin() * grid).round() / grid)
}

// Asks for the shade at each pixel's center, from 0.0 for black to 1.0 for white.
fn shaded(extent: Extent, shade: pure fn(F64, F64) -> F64) -> Mask {
  Mask.outlined(
    extent,
    in_bands(extent, (top, edit band) => shade_band(extent.width, top, edit band, shade)),
  )
}

simd fn shade_band(width: Side, top: Size, edit band: [u16], shade: pure fn(F64, F64) -> F64) {
  simd512.enable()
  for y in 0..band.size / width {
    edit row = band.chunk(y, width)
    for x in 0..width { row[x] = level_of(shade(F64(x) + 0.5, F64(top + y) + 0.5)) }
  }
}

inline fn level_of(shade: F64) -> u16 { u16((shade * 65_536.0).to_int_clamped(0, white)) }
