// The reader's place, and pressing back and forward.

import ./picture { Extent }
import ./player { Player, halfway }
import ./samples { scene, speckles }
import ./stories {
  hard, left_first, lettered, letters, play, position, right_first, rolled_back_to, story,
}

test "every scene asked for has a place, even if it's clicked past or repeats the last" {
  var player = Player(scene(0), 10)
  expect position(player) == (0, 0, 0)
  for _ in 0..3 { player.go_to(scene(1), speckles(1), 1s) }
  expect position(player) == (3, 3, 0)
}

test "the place follows a reversal, and a new scene forgets those after it" {
  var player = halfway()
  player.go_to(scene(3), speckles(1), 1s)
  expect position(player) == (2, 1, 0)
  player.reverse()
  expect position(player) == (1, 0, 1)
  player.reverse()
  expect position(player) == (2, 1, 0)
  player.reverse()
  expect player.go_to(scene(4, Extent(2, 2)), speckles(1), 1s) fails :different_extents(_, _)
  expect position(player) == (1, 0, 1)
  player.go_to(scene(4), speckles(1), 1s)
  expect position(player) == (2, 1, 0)
}

test "from rest, a press plays the transition that it crosses" {
  var player = story()
  expect position(player) == (3, 3, 0)
  expect player.back()
  expect position(player) == (2, 2, 1)
  expect play(edit player, 1s) == "DDDC"
  expect play(edit player, 3s) == "rests on CCCC"
  expect player.back()
  expect play(edit player, 2s) == "BCCC"
  expect play(edit player, 6s) == "rests on BBBB"
  expect player.back()
  player.skip()
  expect letters(player) == "AAAA" and position(player) == (0, 0, 3)
  expect not player.back()
  expect player.forward()
  expect play(edit player, 1s) == "BAAA"
}

test "a second press back goes on from the picture on screen" {
  var player = story()
  player.back()
  expect play(edit player, 2s) == "DDCC"
  expect player.back()
  expect letters(player) == "DDCC" and player.place() == 1
  expect play(edit player, 2s) == "BDCC"
  expect play(edit player, 4s) == "BBBC"
  expect play(edit player, 2s) == "rests on BBBB"
}

test "turning a second press around goes on to the scene that was pressed past" {
  var player = story()
  player.back()
  player.advance(2s)
  player.back()
  expect play(edit player, 2s) == "BDCC"
  if each(false, true) { player.reverse() } else { expect player.forward() }
  expect player.place() == 2
  expect play(edit player, 2s) == "DDCC"
  expect play(edit player, 6s) == "DCCC"
  expect play(edit player, 2s) == "rests on CCCC"
}

test "a new scene after going back takes the place of those ahead" {
  var player = rolled_back_to('B')
  expect letters(player) == "BBBB"
  expect player.go_to(scene(1, Extent(5, 1)), right_first(), 4s) fails :different_extents(_, _)
  expect player.steps_forward() == 2
  player.go_to(lettered('E'), right_first(), 4s, hard)
  expect position(player) == (2, 2, 0)
  expect play(edit player, 1s) == "BBBE"
  expect player.back()
  expect play(edit player, 1s) == "rests on BBBB"
  expect player.forward()
  expect not player.forward()
  player.skip()
  expect letters(player) == "EEEE"
}

test "a press crosses a cut at the next tick, in both directions" {
  var player = story()
  player.go_to(lettered('E'), left_first(), 0s, hard)
  player.advance(0s)
  player.back()
  expect letters(player) == "EEEE"
  expect play(edit player, 0s) == "rests on DDDD"
  player.back()
  player.skip()
  player.forward()
  expect play(edit player, 1s) == "DCCC"
  player.forward()
  expect letters(player) == "DCCC"
  expect play(edit player, 0s) == "rests on EEEE"
}

test "a copy of a player plays, and remembers, apart from the original" {
  var original = Player(lettered('A'), 10)
  original.go_to(lettered('B'), left_first(), 4s, hard)
  original.advance(1s)
  var copied = copy original
  original.advance(2s)
  original.seal()
  expect letters(original) == "BBBA" and original.steps_back() == 0
  expect letters(copied) == "BAAA" and copied.steps_back() == 1
  expect copied.back()
  expect play(edit copied, 1s) == "rests on AAAA" and position(copied) == (0, 0, 1)
  expect letters(original) == "BBBA" and original.is_playing()
}
