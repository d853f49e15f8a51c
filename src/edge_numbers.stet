// The edge at one moment, in the whole numbers that a frame is drawn from. These aren't in
// edge.stet, since the scripts in test/ need them to be `pub`, and there a game would see them.

import ./mask { white }
import ./picture { Color }

// A part of a pixel, in 256ths.
pub type Share = Int where 0 <= it <= 256
pub type Front = Int where 0 <= it <= 2 * white
pub type Width = Int where 1 <= it <= white

pub data Edge {
  // Pixels darker than this have begun to change, and those `width` levels darker have finished.
  front: Front,
  width: Width,
  tint: Color,
  strength: Share,
}
