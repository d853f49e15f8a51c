import ./edge { Style, Tint }
import ./picture { Color }

const red = Color { red: 255, green: 0, blue: 0 }

fn pixel(style: Style, progress: F64, level: u16) -> [u8; 4] {
  var out = [u8(0); 4]
  draw(style.edge_at(progress), [level], [0, 200, 0, 255], [0, 0, 100, 255], edit out)
  out
}

test "a hard edge splits the levels at the progress" {
  hard = Style { softness: 0.0, tint: Tint { color: red } }
  expect pixel(hard, 0.25, 16_383) == [0, 0, 100, 255]
  expect pixel(hard, 0.25, 16_384) == [0, 200, 0, 255]
}

test "the middle of a soft edge is half of each scene, or the tint" {
  expect pixel(Style { softness: 1.0 }, 0.25, 0) == [0, 100, 50, 255]
  expect pixel(Style { softness: 1.0, tint: Tint { color: red } }, 0.25, 0) == [255, 0, 0, 255]
  faint = Tint { color: red, strength: 0.5 }
  expect pixel(Style { softness: 1.0, tint: faint }, 0.25, 0) == [128, 50, 25, 255]
}

test "a tint is opaque even where both scenes are clear" {
  var out = [u8(0); 4]
  edge = Style { softness: 1.0, tint: Tint { color: red } }.edge_at(0.25)
  draw(edge, [0], [0, 0, 0, 0], [0, 0, 0, 0], edit out)
  expect out == [255, 0, 0, 255]
}

// The whole numbers stand for this formula. They're rounded to 256ths at three points, and the
// steepest part of the curve triples the first error and doubles the second.
test "the shares follow the curve in real numbers" (width: u16, depth: u16, strength: u8) {
  edge = Edge { front: depth, width: max(width, 1), tint: red, strength }
  phase = min(F64(depth) / F64(edge.width), 1.0)
  cover = phase * phase * (3.0 - 2.0 * phase)
  taken = min(cover, 1.0 - cover) * F64(strength) / 256.0
  shares = shares_at(edge, 0)
  expect (F64(shares.to) - 256.0 * (cover - taken)).abs() < 5.0
  expect (F64(shares.from) - 256.0 * (1.0 - cover - taken)).abs() < 6.0
}
