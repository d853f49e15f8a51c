// Scenes, masks and a style for the other tests.

import random
import ./edge { Style, Tint }
import ./mask { Mask }
import ./picture { Color, Extent, Picture }

// This is four of the kernel's strips, and some pixels left over.
pub const small = Extent { width: 19, height: 7 }

pub const inky = Style {
  softness: 0.3,
  tint: Tint { color: Color { red: 20, green: 10, blue: 60 } },
}

pub fn scene(seed: Int, extent: Extent = small) -> Picture {
  var rng = random.new(seed)
  Picture.of_rgba(extent, rng.bytes(extent.area() * 4))
}

// Its levels are any of `tones` neighboring grays, so that few tones make many ties.
pub fn speckles(seed: Int, extent: Extent = small, tones: Int = 65_536) -> Mask {
  var rng = random.new(seed)
  darkest = [0, 65_536 - tones][rng.below(2)]
  Mask.of_gray16(extent, List.filled_by(extent.area(), _ => u16(darkest + rng.below(tones))))
}
