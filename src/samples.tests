// Scenes, masks and frames for the other tests.

import random
import ./edge { Style, Tint }
import ./mask { Mask }
import ./picture { Color, Extent, Picture }
import ./player { Player }
import ./transition { Transition }
import /test/support/checks { plain_frame }

// This is four of the kernel's strips, and some pixels left over.
pub const small = Extent { width: 19, height: 7 }

pub const inky = Style {
  softness: 0.3,
  tint: Tint { color: Color { red: 20, green: 10, blue: 60 } },
}

pub fn scene(seed: Int, extent: Extent = small) -> Picture {
  var rng = random.new(seed)
  Picture.of_rgba(extent, rng.bytes(extent.area() * 4))
}

// Its levels are any of `tones` neighboring grays, so that few tones make many ties.
pub fn speckles(seed: Int, extent: Extent = small, tones: Int = 65_536) -> Mask {
  var rng = random.new(seed)
  darkest = [0, 65_536 - tones][rng.below(2)]
  Mask.of_gray16(extent, List.filled_by(extent.area(), _ => u16(darkest + rng.below(tones))))
}

// A player that's halfway from scene 1 to scene 2.
pub fn halfway() -> Player {
  var player = Player(scene(1))
  player.go_to(scene(2), Mask.sweep(small), 1s, inky)
  player.advance(500ms)
  player
}

// The plain version's frame for this moment of a transition.
pub fn expected_frame(transition: Transition, progress: F64) -> Picture {
  plain_frame(transition.style.edge_at(progress), transition.mask, transition.from, transition.to)
}
