// Which pictures a player makes, and when it lets go of a scene.

import sim
import ./mask { Mask }
import ./picture { Color, Extent, Picture }
import ./player { Player }
import ./samples { inky, scene, small, speckles }
import ./stories { position }
import ./player_limits { rolled_far_back }

test "after the first transition, playing to and fro needs no new picture" {
  extent = Extent(64, 32)
  down = Mask.sweep(extent, 90.0)
  var player = Player(scene(0, extent))
  player.go_to(scene(1, extent), down, 1s, inky)
  player.advance(500ms)
  player.skip()
  player.go_to(scene(2, extent), down, 1s, inky)
  allocated = sim.bytes_allocated(() => {
    player.advance(500ms)
    player.reverse()
    player.advance(1s)
    player.reverse()
    player.advance(500ms)
  })

  expect allocated < extent.area() * 4
}

// Painting a picture copies its pixels just if something else still shares them.
fn is_held(edit picture: Picture) -> Bool {
  sim.bytes_allocated(() => picture.paint((edit _) => {})) >= small.area() * 4
}

type Forgetting =
  | never_forgotten
  | by_the_limit
  | by_a_new_scene
  | by_a_seal
  | by_a_seal_in_motion
  | by_a_lower_limit

test "a player shares a scene until it's forgotten and off the screen" {
  how = each(Forgetting.all)
  var watched = scene(1), player = Player(scene(0), 3)
  player.go_to(watched, speckles(1), 1s, inky)
  player.skip()
  player.go_to(scene(2), speckles(2), 1s, inky)
  player.advance(500ms)
  match how {
    :never_forgotten => for number in 3..=4 { player.go_to(scene(number), speckles(1), 1s) }
    :by_the_limit => for number in 3..=5 { player.go_to(scene(number), speckles(1), 1s) }
    :by_a_new_scene => {
      while player.back() {}
      player.go_to(scene(3), speckles(3), 1s)
    }
    :by_a_seal => {
      player.skip()
      player.seal()
    }
    :by_a_seal_in_motion => {
      player.seal()
      player.advance(500ms)
    }
    :by_a_lower_limit => {
      player.go_to(scene(3), speckles(3), 1s)
      player.set_limit(1)
    }
  }

  expect is_held(edit watched) == (how == :never_forgotten)

  // This keeps the player alive until here.
  expect player.place() > 0
}

test "if a lower limit forgets the latest transition, its scene is let go once it has ended" {
  var watched = scene(0), player = Player(watched, 3)
  for number in 1..=2 { player.go_to(scene(number), speckles(number), 1s, inky) }
  while player.back() {}
  player.skip()
  player.forward()
  player.advance(each(0s, 500ms, 1s))
  player.set_limit(1)
  if player.is_playing() { player.advance(1s) }
  expect not is_held(edit watched)
  expect position(player) == (1, 0, 1)
}

test "of a hundred full screens, a limit of five leaves just the last six in memory" {
  screen = Extent(1920, 1080)
  mask = Mask.sweep(screen)
  var scenes =
    List.filled_by(101, at => Picture.filled(screen, Color { red: u8(at), green: 0, blue: 0 }))
  var player = Player(scenes[0], 100)
  for next in scenes[1..] { player.go_to(next, mask, 1s) }
  player.skip()
  player.set_limit(5)
  for number in 0..=100 { expect is_held(edit scenes[number]) == (number >= 95) }
  expect position(player) == (100, 5, 0)
}

test "a lower limit is kept as the reader comes forward, and the oldest scenes are let go" {
  var scenes = List.filled_by(26, number => scene(number))
  var player = rolled_far_back(scenes)
  expect position(player) == (5, 0, 20)
  for _ in 0..3 { expect player.forward() }
  expect position(player) == (8, 3, 17)
  for _ in 0..17 { expect player.forward() }
  player.skip()
  expect player.frame == scene(25) and position(player) == (25, 5, 0)
  for number in 0..=25 { expect is_held(edit scenes[number]) == (number >= 20) }
  for _ in 0..2 {
    player.set_limit(6)
    expect position(player) == (25, 5, 0)
  }
}

test "a scene that a press forgets is let go at once, unless it's still on screen" {
  var watched = scene(0), player = Player(watched, 3)
  for number in 1..=3 { player.go_to(scene(number), speckles(number), 1s, inky) }
  while player.back() {}
  player.skip()
  player.set_limit(1)
  player.forward()
  has_left_the_screen = each(false, true)
  if has_left_the_screen { player.advance(each(500ms, 1s)) }
  player.forward()
  if not has_left_the_screen { player.advance(1s) }
  expect not is_held(edit watched)
  expect position(player) == (2, 1, 1)
}
