// The kernel divides by the edge's width with a reciprocal. This compares it with the plain version
// for every width that there is, on both sides of each step up in the quotient.

import ../src/checks { check }
import ../src/edge_numbers { Edge }
import ../src/kernel
import ../src/outline
import ../src/picture { Color }
import ../src/plain

const pixels = 2 * 256
const teal = Color { red: 0, green: 131, blue: 255 }

fn main() {
  from = List.filled(pixels * 4, u8(0))
  to = List.filled(pixels * 4, u8(255))
  var fast = List.filled(pixels * 4, u8(0)), slow = List.filled(pixels * 4, u8(0))
  for width in 1..=65_535 {
    levels =
      List.filled_by(pixels, at => u16(width - ((at / 2 + 1) * width).ceil_div(256) + at % 2))
    for strength in [0, width % 257] {
      edge = Edge { front: width, width, tint: teal, strength }
      kernel.draw(edge, kernel.Sources { levels, blocks: outline.of(levels), from, to }, edit fast)
      plain.draw(edge, levels, from, to, edit slow)
      check("a width of {width}", fast == slow)
    }
  }
}
