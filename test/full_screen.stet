// Plays an interrupted and reversed transition on a full screen, and compares the frames with the
// plain version's. The width is odd, so that rows and vectors don't line up.

import random
import transitions { Color, Extent, Mask, Picture, Player, Style, Tint }
import ../src/edge_numbers { Edge }
import ../src/plain

const screen = Extent { width: 1921, height: 1080 }
const indigo = Color { red: 16, green: 12, blue: 90 }
const style = Style { softness: 0.5, tint: Tint { color: indigo, strength: 0.75 } }

fn plain_frame(from: Picture, to: Picture, mask: Mask, fifths: Int) -> Picture {
  edge = Edge { front: (98_303 * fifths + 2) / 5, width: 32_768, tint: indigo, strength: 192 }
  var rgba = List.filled(screen.area() * 4, u8(0))
  plain.draw(edge, mask.levels(), from.rgba(), to.rgba(), edit rgba)
  Picture.of_rgba(screen, rgba)
}

fn check(player: Player, expected: Picture, moment: Str) {
  if player.frame != expected { fail WrongFrame { moment } }
}

data WrongFrame { moment: Text }

fn main() {
  var rng = random.new(1)
  scenes = List.filled_by(3, _ => Picture.of_rgba(screen, rng.bytes(screen.area() * 4)))
  ink = Mask.ink(Extent(480, 270)).resized(screen)
  iris = Mask.circle(screen).rebalanced()

  var player = Player(scenes[0])
  player.go_to(scenes[1], ink, 5s, style)
  for fifths in 1..=3 {
    player.advance(1s)
    check(player, plain_frame(scenes[0], scenes[1], ink, fifths), "in the ink")
  }

  on_screen = player.frame
  player.go_to(scenes[2], iris, 5s, style)
  player.advance(0s)
  check(player, on_screen, "at the click")
  player.advance(4s)
  check(player, plain_frame(on_screen, scenes[2], iris, 4), "in the iris")
  player.reverse()
  player.advance(4s)
  check(player, on_screen, "back at the click")
  player.advance(5s)
  check(player, scenes[1], "at rest")
}
