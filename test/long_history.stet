// Fills a long history on a full screen, and rolls all the way back. If a press, a new scene or a
// new limit cost more as the history grew, this would run out of time.

import transitions { Color, Extent, Mask, Picture, Player }
import ../src/checks { check }

const screen = Extent { width: 1920, height: 1080 }
const limit = 100_000

fn main() {
  scenes = List.filled_by(3, at => Picture.filled(screen, Color { red: u8(at), green: 0, blue: 0 }))
  mask = Mask.sweep(screen)
  start = Clock.monotonic()

  var player = Player(scenes[0], limit)
  for number in 1..=3 * limit { player.go_to(scenes[number % 3], mask, 1s) }
  check("the place at the end", player.place() == 300_000 and player.steps_back() == limit)

  var presses = 0
  while player.back() { presses += 1 }
  player.skip()
  check("the place after rolling back", presses == limit and player.place() == 200_000)
  check("the scene after rolling back", player.frame == scenes[2] and not player.is_playing())

  // Each of these seals has the rest of the history ahead of it.
  while player.forward() {
    player.seal()
    player.skip()
  }

  check("the scene after rolling forward", player.place() == 300_000 and player.frame == scenes[0])

  // Each of these limits forgets one transition.
  for number in 1..=limit { player.go_to(scenes[number % 3], mask, 1s) }
  for lower in reverse 1..limit {
    player.set_limit(lower)
    check("the steps under a lower limit", player.steps_back() == lower)
  }

  // A reader who rolled back before the limit fell keeps every step ahead, and then each press
  // forward forgets one behind.
  player.set_limit(limit)
  for number in 1..=limit { player.go_to(scenes[number % 3], mask, 1s) }
  while player.back() {}
  player.set_limit(5)
  while player.forward() {}
  check("the place after returning", player.place() == 500_000 and player.steps_back() == 5)
  player.go_to(scenes[0], mask, 1s)
  check("the steps after a new scene", player.steps_back() == 5)
  check("the time that it took", Clock.monotonic() - start < 5s)
}
