import ./checks { plain_frame, refusal }
import ./picture { Color, Extent }
import ./samples { scene, small, speckles }

// The plain version's frame for this moment of a transition.
pub fn expected_frame(transition: Transition, progress: F64) -> Picture {
  plain_frame(transition.style.edge_at(progress), transition.mask, transition.from, transition.to)
}

fn drawn(transition: Transition, progress: Fraction) -> List<u8> {
  var rgba = List.filled(transition.from.rgba().size, u8(7))
  transition.draw(progress, edit rgba)
  rgba
}

test "the ends are exactly the two scenes, even under black and white" (style: Style, gray: u16) {
  grays = [0, gray, 65_535]
  mask = Mask.of_gray16(small, List.filled_by(small.area(), at => grays[at % 3]))
  transition = Transition(scene(1), scene(2), mask, style)
  expect transition.frame(0.0) == scene(1) and drawn(transition, 0.0) == scene(1).rgba()
  expect transition.frame(1.0) == scene(2) and drawn(transition, 1.0) == scene(2).rgba()
}

test "any frame is the plain version's" (style: Style, step: u8, seed: u8) {
  progress = F64(step) / 255.0
  transition = Transition(scene(1), scene(2), speckles(seed), style)
  expected = expected_frame(transition, progress)
  expect transition.frame(progress) == expected
  expect drawn(transition, progress) == expected.rgba()
  expect transition.from == scene(1)
}

test "sizes that don't match are refused, even with the same area" {
  turned = Extent(small.height, small.width)
  expect Transition(scene(1), scene(2, turned), speckles(3)) fails :different_extents(_, _)
  expect Transition(scene(1), scene(2), speckles(3, turned)) fails :different_extents(_, _)

  var short = [u8(0); 4]
  expect Transition(scene(1), scene(2), speckles(3)).draw(0.5, edit short) fails :wrong_length(
    532,
    4,
  )
}

test "a buffer that's too long is refused, and left as it was" {
  extent = Extent(4, 1)
  a = Picture.filled(extent, Color { red: 'A', green: 0, blue: 0 })
  b = Picture.filled(extent, Color { red: 'B', green: 0, blue: 0 })
  mask = Mask.of_gray16(extent, [8192, 24_576, 40_960, 57_344])
  wipe = Transition(a, b, mask, Style { softness: 0.0 })
  var rgba = [u8(7); 17]
  expect refusal(() => wipe.draw(0.5, edit rgba)) == "expected 16 values for the pixels, but got 17"
  expect rgba == [7; 17]
}

test "alpha is blended like the other channels" {
  dot = Extent(1, 1)
  clear = Picture.of_rgba(dot, [0, 0, 0, 0])
  rust = Picture.of_rgba(dot, [200, 100, 50, 255])
  fade = Transition(clear, rust, Mask.of_gray8(dot, [0]), Style { softness: 1.0 })
  expect fade.frame(0.25).rgba() == [100, 50, 25, 128]
  expect drawn(fade, 0.25) == [100, 50, 25, 128]
}

// Counts the pixels that a hard edge has changed, at each tenth of the way.
fn pace(mask: Mask) -> List<Int> {
  night = Picture.filled(mask.extent, Color { red: 0, green: 0, blue: 0 })
  day = Picture.filled(mask.extent, Color { red: 1, green: 0, blue: 0 })
  transition = Transition(night, day, mask, Style { softness: 0.0 })
  List.filled_by(11, tenth => transition.frame(F64(tenth) / 10.0).rgba().count(byte => byte == 1))
}

const even_pace: List<Int> = [0, 20, 40, 60, 80, 100, 120, 140, 160, 180, 200]

test "a mask that's too dark rushes, until it's rebalanced" {
  mask = Mask.of_gray16(Extent(20, 10), List.filled_by(200, at => u16(at * at)))
  expect pace(mask)[1] == 81
  expect pace(mask.rebalanced()) == even_pace
}

test "a mask in two tones lurches, until its ties are broken" {
  extent = Extent(200, 1)
  mask = Mask.of_gray8(extent, List.filled_by(200, at => if at % 4 == 0 { u8(10) } else { 200 }))
  expect pace(mask.rebalanced()) == [0, 0, 50, 50, 50, 50, 50, 200, 200, 200, 200]
  expect pace(mask.rebalanced_by(Mask.sweep(extent))) == even_pace
}
