// Shrinks masks from the size at which artists paint them.

import transitions { Extent, Mask }

const white: u16 = 65_535
const artboard = Extent { width: 3840, height: 2160 }
const screen = Extent { width: 1280, height: 720 }

data WrongMask { kind: Text, extent: Extent }

fn painted(extent: Extent, level_at: fn(Int, Int) -> u16) -> Mask {
  levels = List.filled_by(extent.area(), at => level_at(at % extent.width, at / extent.width))
  Mask.of_gray16(extent, levels)
}

fn check_flat(kind: Str, mask: Mask, gray: u16) {
  if mask.levels().any(level => level != gray) { fail WrongMask { kind, extent: mask.extent } }
}

fn main() {
  hatch = [white, 0, white]
  check_flat("hatched columns", painted(artboard, (x, _) => hatch[x % 3]).resized(screen), 43_690)
  check_flat("hatched rows", painted(artboard, (_, y) => hatch[y % 3]).resized(screen), 43_690)

  lines = painted(artboard, (x, _) => if x % 50 == 0 { 0 } else { white }).resized(screen)
  if lines.levels().count(level => level == 43_690) != 77 * screen.height {
    fail WrongMask { kind: "pen lines", extent: screen }
  }

  blank = painted(artboard, (_, _) => white)
  for extent in [Extent(1366, 768), Extent(3839, 2159), Extent(1, 1)] {
    check_flat("blank", blank.resized(extent), white)
  }
}
