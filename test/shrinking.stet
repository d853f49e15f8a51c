// Shrinks masks from the size at which artists paint them, and from the longest side allowed.

import transitions { Extent, Mask }
import ../src/checks { check }

const white: u16 = 65_535
const artboard = Extent { width: 3840, height: 2160 }
const screen = Extent { width: 1280, height: 720 }

fn painted(extent: Extent, level_at: fn(Int, Int) -> u16) -> Mask {
  levels = List.filled_by(extent.area(), at => level_at(at % extent.width, at / extent.width))
  Mask.of_gray16(extent, levels)
}

fn check_flat(kind: Str, mask: Mask, gray: u16) {
  check("{kind} at {mask.extent}", mask.levels().all(level => level == gray))
}

fn main() {
  hatch = [white, 0, white]
  check_flat("hatched columns", painted(artboard, (x, _) => hatch[x % 3]).resized(screen), 43_690)
  check_flat("hatched rows", painted(artboard, (_, y) => hatch[y % 3]).resized(screen), 43_690)

  lines = painted(artboard, (x, _) => if x % 50 == 0 { 0 } else { white }).resized(screen)
  check("pen lines", lines.levels().count(level => level == 43_690) == 77 * screen.height)

  blank = painted(artboard, (_, _) => white)
  for extent in [Extent(1366, 768), Extent(3839, 2159), Extent(1, 1)] {
    check_flat("blank", blank.resized(extent), white)
  }

  longest = 1 << 23
  for extent in [Extent(longest, 1), Extent(1, longest)] {
    stripes = painted(extent, (x, y) => if (x + y) % 2 == 0 { 0 } else { white })
    check_flat("long stripes", stripes.resized(Extent(1, 1)), 32_768)
    check_flat("turned stripes", stripes.resized(Extent(extent.height, extent.width)), 32_768)
    shorter = Extent(max(extent.width - 1, 1), max(extent.height - 1, 1))
    check_flat("long blank", painted(extent, (_, _) => white).resized(shorter), white)
  }
}
