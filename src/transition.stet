// A change from one scene to another, which can be drawn at any moment and in any order.

part proofs/frames

import ./edge { Fraction, Style, edge_only_moves_on }
import ./kernel
import ./mask { Mask }
import ./picture { Picture, Problem }
import ./plain

// A change from one scene to another, with no time of its own. Use one to scrub, or to apply your
// own easing. A Player makes its own.
pub type Transition {
  pub readonly from: Picture,
  pub readonly to: Picture,
  pub readonly mask: Mask,
  pub readonly style: Style,
} where to.extent == from.extent and mask.extent == from.extent

// Sets up a change from one scene to another, in the mask's order. It fails unless all three are
// the same size.
pub fn Transition.new(
  take from: Picture,
  take to: Picture,
  take mask: Mask,
  style: Style = Style {},
) -> Transition fails Problem {
  claim succeeds == (old to.extent == old from.extent and old mask.extent == old from.extent)
  claim if succeeds {
    result.from == old from
      and result.to == old to
      and result.mask == old mask
      and identical(result.style, style)
  }

  from.extent.check_same(to.extent)
  from.extent.check_same(mask.extent)
  Transition { from, to, mask, style }
}

// The same change, between two other pictures of the same size.
internal fn Transition.between(self, take from: Picture, take to: Picture) -> Transition {
  Transition { ..self, from, to }
}

// True if these are the plain version's bytes for this moment.
pub spec fn Transition.is_frame(self, progress: Fraction, rgba: [u8]) -> Bool {
  opaque

  rgba.size == @from.rgba().size
    and plain.is_frame(@style.edge_at(progress), @mask.levels(), @from.rgba(), @to.rgba(), rgba)
}

// Returns the picture for a moment, from the old scene at 0.0 to the new one at 1.0.
pub fn Transition.frame(self, progress: Fraction) -> Picture {
  claim if progress == 0.0 { result == @from }
  claim if progress == 1.0 { result == @to }
  claim result.extent == @from.extent
  claim @is_frame(progress, result.rgba()) by { ends_are_the_scenes(self, result.rgba()) }
  claim never panics

  // The ends share their scene's pixels, and cost nothing.
  if progress == 0.0 { return @from }
  if progress == 1.0 { return @to }

  edge = @style.edge_at(progress)
  Picture.painted(
    @from.extent,
    (edit rgba) => kernel.draw_in_parallel(edge, @sources(), edit rgba, none),
  )
}

// Turns this transition's frame for the moment `shown` into the one for `progress`.
internal fn Transition.update(self, edit frame: Picture, shown: Fraction, progress: Fraction) {
  require frame.extent == @from.extent
  claim frame.extent == @from.extent
  claim if @is_frame(shown, (old frame).rgba()) { @is_frame(progress, frame.rgba()) }

  edge = @style.edge_at(progress)
  shown_front = @style.edge_at(shown).front
  frame.paint((edit rgba) => kernel.draw_in_parallel(edge, @sources(), edit rgba, shown_front))
}

// Writes a frame into the caller's own RGBA buffer, without allocating. A buffer of the wrong
// length is refused, and left as it was.
pub fn Transition.draw(self, progress: Fraction, edit rgba: [u8]) fails Problem {
  claim succeeds == (rgba.size == @from.extent.area() * 4)
  claim if succeeds { @is_frame(progress, rgba) } else { rgba == old rgba }

  // The ends are drawn like any other frame, and the plain version's are the scenes.
  claim if succeeds and progress == 0.0 { rgba == @from.rgba() } by {
    ends_are_the_scenes(self, rgba)
  }

  claim if succeeds and progress == 1.0 { rgba == @to.rgba() } by {
    ends_are_the_scenes(self, rgba)
  }

  claim never panics
  claim never allocates

  if rgba.size != @from.rgba().size { fail :wrong_length(@from.rgba().size, rgba.size) }
  kernel.draw(@style.edge_at(progress), @sources(), edit rgba)
}

fn Transition.sources(self) -> kernel.Sources {
  kernel.Sources {
    levels: @mask.levels(),
    blocks: @mask.outline(),
    from: @from.rgba(),
    to: @to.rgba(),
  }
}
