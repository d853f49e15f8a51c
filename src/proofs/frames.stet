// What follows from a transition's frames being the plain version's.

part of transition

pub proof fn ends_are_the_scenes(transition: Transition, rgba: [u8]) {
  claim transition.is_frame(0.0, rgba) == (rgba == transition.from.rgba())
  claim transition.is_frame(1.0, rgba) == (rgba == transition.to.rgba())

  from = transition.from.rgba()
  to = transition.to.rgba()
  plain.ends_are_the_scenes(transition.style.edge_at(0.0), transition.mask.levels(), from, to)
  plain.ends_are_the_scenes(transition.style.edge_at(1.0), transition.mask.levels(), from, to)
}

pub proof fn each_moment_has_one_frame(
  transition: Transition,
  progress: Fraction,
  a: [u8],
  b: [u8],
) {
  require transition.is_frame(progress, a), transition.is_frame(progress, b)
  claim a == b
}

// In the frames that `frame` returns, a darker pixel is never behind a lighter one, and no pixel
// turns back. `dark` and `light` are places among the bytes, and may be the same.
pub proof fn darker_and_later_bytes_are_further_on(
  transition: Transition,
  early: Fraction,
  late: Fraction,
  light: Size,
  dark: Size,
) {
  spec from = transition.from.rgba()
  spec to = transition.to.rgba()
  spec levels = transition.mask.levels()
  spec tint = transition.style.edge_at(early).tint.rgba()
  spec behind = plain.shares_at(transition.style.edge_at(early), levels[light / 4])
  spec ahead = plain.shares_at(transition.style.edge_at(late), levels[dark / 4])
  spec earlier = transition.frame(early).rgba()[light]
  spec later = transition.frame(late).rgba()[dark]

  require early <= late, light < from.size, dark < from.size, levels[dark / 4] <= levels[light / 4]

  claim earlier == plain.blend(behind, from[light], tint[light % 4], to[light])
  claim later == plain.blend(ahead, from[dark], tint[dark % 4], to[dark])
  claim ahead.to >= behind.to and ahead.from <= behind.from

  // With no tint to pass through, that shows in the bytes themselves.
  claim if transition.style.tint is none and from[dark] == from[light] and to[dark] == to[light] {
    (Int(later) - to[dark]).abs() <= (Int(earlier) - to[light]).abs()
  }

  // A style with no tint has a black one of no strength, which never darkens a pixel.
  claim if transition.style.tint is none {
    min(from[dark], to[dark]) <= later <= max(from[dark], to[dark])
  }

  edge_only_moves_on(transition.style, early, late)
  plain.darker_and_later_are_further_on(
    transition.style.edge_at(early),
    transition.style.edge_at(late),
    levels[light / 4],
    levels[dark / 4],
  )

  // Both bytes are the plain version's, so its order is theirs.
  byte_of_frame(transition, early, light)
  byte_of_frame(transition, late, dark)
  if transition.style.tint is none {
    plain.fading_keeps_order(behind, ahead, from[dark], tint[light % 4], tint[dark % 4], to[dark])
  }
}

// A hard edge has changed just the pixels below its front, which keeps step with the progress.
pub proof fn hard_edge_splits_the_levels(transition: Transition, progress: Fraction, at: Size) {
  spec front = transition.style.edge_at(progress).front
  spec is_passed = transition.mask.levels()[at / 4] < front

  require transition.style.softness == 0.0, at < transition.from.rgba().size

  claim (F64(front) - progress * 65_536.0).abs() <= 0.500_001
  claim transition.frame(progress).rgba()[at]
    == if is_passed { transition.to.rgba()[at] } else { transition.from.rgba()[at] }

  prove transition.style.edge_at(progress).width == 1
  byte_of_frame(transition, progress, at)
}

proof fn byte_of_frame(transition: Transition, progress: Fraction, at: Size) {
  spec edge = transition.style.edge_at(progress)

  require at < transition.from.rgba().size

  claim transition.frame(progress).rgba()[at] == plain.blend(
    plain.shares_at(edge, transition.mask.levels()[at / 4]),
    transition.from.rgba()[at],
    edge.tint.rgba()[at % 4],
    transition.to.rgba()[at],
  )

  unfold transition.is_frame(progress, transition.frame(progress).rgba())
}
