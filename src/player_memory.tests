// Which pictures a player makes, and when it lets go of a scene.

import sim
import ./mask { Mask }
import ./picture { Color, Extent, Picture }
import ./player { Player }
import ./samples { inky, scene, small, speckles }
import ./stories { position }

test "after the first transition, playing to and fro needs no new picture" {
  extent = Extent(64, 32)
  down = Mask.sweep(extent, 90.0)
  var player = Player(scene(0, extent))
  player.go_to(scene(1, extent), down, 1s, inky)
  player.advance(500ms)
  player.skip()
  player.go_to(scene(2, extent), down, 1s, inky)
  allocated = sim.bytes_allocated(() => {
    player.advance(500ms)
    player.reverse()
    player.advance(1s)
    player.reverse()
    player.advance(500ms)
  })

  expect allocated < extent.area() * 4
}

// Painting a picture copies its pixels just if something else still shares them.
fn is_held(edit picture: Picture) -> Bool {
  sim.bytes_allocated(() => picture.paint((edit _) => {})) >= small.area() * 4
}

// A player with a limit of three, which has passed the first two scenes and is halfway to the next.
fn reading(scenes: [Picture]) -> Player {
  var player = Player(scenes[0], 3)
  player.go_to(scenes[1], speckles(1), 1s, inky)
  player.skip()
  player.go_to(scenes[2], speckles(2), 1s, inky)
  player.advance(500ms)
  player
}

fn roll_back_to_the_start(edit player: Player) {
  while player.back() {}
  player.skip()
}

// Each way that a player comes to forget a scene, and which scene `forget` has it forget.
table Forgetting                    | forgotten: Size {
  by_the_limit                      | 1
  by_a_new_scene                    | 1
  by_a_seal                         | 1
  by_a_seal_in_motion               | 1
  by_a_lower_limit                  | 1
  by_a_lower_limit_with_steps_ahead | 0
  by_a_press                        | 0
  by_a_press_while_on_screen        | 0
}

// Has a player that's `reading` forget a scene, and play on until that's off the screen.
fn forget(edit player: Player, scenes: [Picture], how: Forgetting) {
  match how {
    :by_the_limit => for next in scenes[3..=5] { player.go_to(next, speckles(1), 1s) }
    :by_a_new_scene => {
      while player.back() {}
      player.go_to(scenes[3], speckles(3), 1s)
    }
    :by_a_seal => {
      player.skip()
      player.seal()
    }
    :by_a_seal_in_motion => {
      player.seal()
      player.advance(500ms)
    }
    :by_a_lower_limit => {
      player.go_to(scenes[3], speckles(3), 1s)
      player.set_limit(1)
    }
    :by_a_lower_limit_with_steps_ahead => {
      roll_back_to_the_start(edit player)
      player.forward()
      player.advance(each(0s, 500ms, 1s))
      player.set_limit(1)
      if player.is_playing() { player.advance(1s) }
      expect position(player) == (1, 0, 1)
    }
    :by_a_press | :by_a_press_while_on_screen => {
      player.go_to(scenes[3], speckles(3), 1s, inky)
      roll_back_to_the_start(edit player)
      player.set_limit(1)
      player.forward()
      if how == :by_a_press { player.advance(each(500ms, 1s)) }
      player.forward()
      if how == :by_a_press_while_on_screen { player.advance(1s) }
      expect position(player) == (2, 1, 1)
    }
  }
}

test "a player shares each scene that it remembers" {
  var scenes = List.filled_by(5, number => scene(number)), player = reading(scenes)
  for next in scenes[3..] { player.go_to(next, speckles(1), 1s) }
  for number in 0..=4 { expect is_held(edit scenes[number]) == (number >= 1) }

  // Here and below, the last line keeps the player alive until the scenes have been looked at.
  expect position(player) == (4, 3, 0)
}

test "a player lets go of a scene as soon as it's forgotten and off the screen" {
  how = each(Forgetting.all)
  var scenes = List.filled_by(6, number => scene(number)), player = reading(scenes)
  forget(edit player, scenes, how)
  expect not is_held(edit scenes[how.forgotten])
  expect player.place() > 0
}

test "a limit of five leaves just the last six scenes in memory, once the reader is at the newest" {
  (extent, newest, presses) = each((Extent(1920, 1080), 100, 0), (small, 25, 20))
  mask = Mask.sweep(extent)
  var scenes = List.filled_by(newest + 1, number => {
    Picture.filled(extent, Color { red: u8(number), green: 0, blue: 0 })
  })

  var player = Player(scenes[0], 100)
  for next in scenes[1..] { player.go_to(next, mask, 1s) }
  player.skip()
  for _ in 0..presses { player.back() }
  player.set_limit(5)
  for _ in 0..presses { player.forward() }
  if player.is_playing() { player.skip() }
  for number in 0..=newest {
    expect is_held(edit scenes[number]) == (number >= newest - 5)
  }

  expect position(player) == (newest, 5, 0)
}
