// Times the package on full screens.

import random
import transitions { Color, Extent, Mask, Picture, Player, Style, Tint, Transition }

const frames = 120

fn report(job: Str, start: MonotonicTime, count: Int = 1) {
  Console.print("  {job.pad_end(28)}{(Clock.monotonic() - start) / count}")
}

fn time_mask<E>(job: Str, make: fn() -> Mask fails E) -> Mask fails E {
  start = Clock.monotonic()
  mask = make()
  report(job, start)
  mask
}

fn time_frames(name: Str, transition: Transition) {
  var rgba = copy transition.from.rgba(), start = Clock.monotonic()
  for frame in 0..frames { transition.draw(F64(frame) / F64(frames), edit rgba) }
  report("{name}, a whole frame", start, frames)

  var player = Player(transition.from)
  start = Clock.monotonic()
  player.go_to(transition.to, transition.mask, frames * 16ms, transition.style)
  while player.is_playing() { player.advance(16ms) }
  report("{name}, a player's frame", start, frames)
}

fn main() {
  var rng = random.new(1)
  tint = Tint { color: Color { red: 16, green: 12, blue: 40 } }
  for extent in [Extent(1920, 1080), Extent(3840, 2160)] {
    Console.print("{extent}")
    sweep = time_mask("making a sweep", () => Mask.sweep(extent, 20.0))
    circle = time_mask("making a circle", () => Mask.circle(extent))
    ink = time_mask("making ink", () => Mask.ink(extent))
    _ = time_mask("mixing", () => ink.mixed(circle))
    _ = time_mask("resizing", () => ink.resized(extent))
    _ = time_mask("shrinking to 1280x720", () => ink.resized(Extent(1280, 720)))
    _ = time_mask("rebalancing", () => circle.rebalanced())
    _ = time_mask("breaking ties", () => circle.rebalanced_by(ink))

    from = Picture.of_rgba(extent, rng.bytes(extent.area() * 4))
    to = Picture.of_rgba(extent, rng.bytes(extent.area() * 4))
    time_frames("wipe", Transition(from, to, sweep))
    time_frames("ink", Transition(from, to, ink, Style { softness: 0.3, tint }))

    // The worst case, in which the edge is everywhere at once.
    noise = Mask.of_gray8(extent, rng.bytes(extent.area()))
    time_frames("noise", Transition(from, to, noise, Style { softness: 1.0, tint }))
  }
}
