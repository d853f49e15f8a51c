// The look of the edge, which is the band in which the old scene turns into the new one. It travels
// from black to white through a mask's levels.

pub module  // Wrappers for other languages need this. See AGENTS.md.

import ./edge_numbers { Edge, Front }
import ./mask { white }
import ./picture { Color }

// A part of a whole, such as a transition's progress or an edge's softness.
pub type Fraction = F64 where 0.0 <= it <= 1.0

// A color for the edge. At full strength, a pixel that's halfway changed is exactly that color.
pub data Tint { color: Color, strength: Fraction = 1.0 }

// How a transition's edge looks.
pub data Style {
  // How much of the range from black to white is changing at once. 0.0 is a hard edge.
  softness: Fraction = 0.1,

  // A color that pixels pass through as they change, such as wet ink or a glow. A hard edge has no
  // room for it.
  tint: Tint? = none,
}

// The front goes past white by the edge's width, so that even white pixels finish.
internal fn Style.edge_at(self, progress: Fraction) -> Edge {
  claim if progress == 0.0 { result.front == 0 }
  claim if progress == 1.0 { result.front == white + result.width }

  // The plain version starts from this Edge too, so it has to follow from the style.
  claim is_nearest(result.front, F64(white + result.width) * progress)
  claim is_nearest(result.width - 1, F64(white - 1) * @softness)
  claim if @tint is some(tint) {
    result.tint == tint.color and is_nearest(result.strength, 256.0 * tint.strength)
  } else {
    result.strength == 0
  }

  claim never panics

  width = 1 + scaled(white - 1, @softness)
  tint = @tint else Tint { color: Color { red: 0, green: 0, blue: 0 }, strength: 0.0 }
  Edge {
    front: scaled(white + width, progress),
    width,
    tint: tint.color,
    strength: scaled(256, tint.strength),
  }
}

spec fn is_nearest(whole: Int, exact: F64) -> Bool { (F64(whole) - exact).abs() <= 0.500_001 }

// That fraction of a number, rounded to the nearest whole one.
fn scaled(whole: Int, fraction: Fraction) -> Int {
  require 0 <= whole <= 2 * white
  claim if fraction == 0.0 { result == 0 }
  claim if fraction == 1.0 { result == whole }
  claim is_nearest(result, F64(whole) * fraction)
  claim never panics

  prove 0.0 <= F64(whole) * fraction <= F64(whole)
  prove 0.0 <= (F64(whole) * fraction).round() <= F64(whole).round()
  prove (F64(whole) * fraction).round().to_int() is some(n) and 0 <= n <= whole
  (F64(whole) * fraction).round().to_int(0, whole) else panic("a fraction is from 0 to 1")
}

// The edge never moves back as the progress grows, and its width and look stay as they are.
internal proof fn edge_only_moves_on(style: Style, early: Fraction, late: Fraction) {
  require early <= late
  claim style.edge_at(early).front <= style.edge_at(late).front
  claim style.edge_at(late) == Edge { ..style.edge_at(early), front: style.edge_at(late).front }

  scaling_keeps_order(white + style.edge_at(early).width, early, late)
}

proof fn scaling_keeps_order(whole: Front, less: Fraction, more: Fraction) {
  require less <= more
  claim scaled(whole, less) <= scaled(whole, more)

  prove F64(whole) * less <= F64(whole) * more
  prove (F64(whole) * less).round() <= (F64(whole) * more).round()
}
