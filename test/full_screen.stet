// Plays an interrupted and reversed transition on a full screen, and compares the frames with the
// plain version's. The width is odd, so that rows and vectors don't line up.

import random
import transitions { Color, Extent, Mask, Picture, Player, Style, Tint }
import ../src/checks { check, plain_frame }
import ../src/edge_numbers { Edge }

const screen = Extent { width: 1921, height: 1080 }
const indigo = Color { red: 16, green: 12, blue: 90 }
const style = Style { softness: 0.5, tint: Tint { color: indigo, strength: 0.75 } }

// The style's edge at each fifth of the way. It's worked out by hand, to check the package's own.
fn edge_at(fifths: Int) -> Edge {
  Edge { front: (98_303 * fifths + 2) / 5, width: 32_768, tint: indigo, strength: 192 }
}

fn main() {
  var rng = random.new(1)
  scenes = List.filled_by(3, _ => Picture.of_rgba(screen, rng.bytes(screen.area() * 4)))
  ink = Mask.ink(Extent(480, 270)).resized(screen)
  iris = Mask.circle(screen).rebalanced()

  var player = Player(scenes[0])
  player.go_to(scenes[1], ink, 5s, style)
  for fifths in 1..=3 {
    player.advance(1s)
    check("in the ink", player.frame == plain_frame(edge_at(fifths), ink, scenes[0], scenes[1]))
  }

  on_screen = player.frame
  player.go_to(scenes[2], iris, 5s, style)
  player.advance(0s)
  check("at the click", player.frame == on_screen)
  player.advance(4s)
  check("in the iris", player.frame == plain_frame(edge_at(4), iris, on_screen, scenes[2]))
  player.reverse()
  player.advance(4s)
  check("back at the click", player.frame == on_screen)
  player.advance(5s)
  check("at rest", player.frame == scenes[1])
}
