// Scenes and masks for the other tests.

import random
import ./mask { Mask }
import ./picture { Extent, Picture, Problem }
import ./plain
import ./transition { Transition }

// This is four of the kernel's strips, and some pixels left over.
pub const small = Extent { width: 19, height: 7 }

pub fn scene(seed: Int, extent: Extent = small) -> Picture {
  var rng = random.new(seed)
  Picture.of_rgba(extent, rng.bytes(extent.area() * 4))
}

pub fn speckles(seed: Int, extent: Extent = small) -> Mask {
  var rng = random.new(seed)
  Mask.of_gray8(extent, rng.bytes(extent.area()))
}

pub fn plain_frame(transition: Transition, progress: F64) -> List<u8> {
  edge = transition.style.edge_at(progress)
  var rgba = List.filled(transition.from.rgba().size, u8(0))
  plain.draw(
    edge,
    transition.mask.levels(),
    transition.from.rgba(),
    transition.to.rgba(),
    edit rgba,
  )
  rgba
}

// What a call is refused with, in the words that a game would show.
pub fn refusal<T>(call: fn() -> T fails Problem) -> Text {
  _ = call() catch problem { return "{problem}" }
  "accepted"
}
