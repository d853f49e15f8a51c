// Sealing, which forgets every scene before the reader's place.

import ./player { Player }
import ./stories { hard, left_first, lettered, letters, play, position, rolled_back_to, story }

test "a seal lets the transition play on, but not turn back" {
  var player = story()
  player.go_to(lettered('E'), left_first(), 4s, hard)
  expect play(edit player, 1s) == "EDDD"
  player.seal()
  expect position(player) == (4, 0, 0)
  expect not player.back()
  player.reverse()
  expect play(edit player, 1s) == "EEDD"
  expect play(edit player, 2s) == "rests on EEEE"
  player.reverse()
  expect play(edit player, 0s) == "rests on EEEE" and position(player) == (4, 0, 0)
}

test "a seal keeps the scenes after the place" {
  var player = rolled_back_to('C')
  player.seal()
  expect letters(player) == "CCCC" and position(player) == (2, 0, 1)
  expect not player.back()
  player.reverse()
  expect player.place() == 3
  expect play(edit player, 1s) == "DCCC"
  player.reverse()
  expect play(edit player, 1s) == "rests on CCCC"
}

test "a forgotten scene may pass by in the picture at a click, but nothing rests on it" {
  var player = story()
  player.go_to(lettered('E'), left_first(), 4s, hard)
  player.go_to(lettered('F'), left_first(), 4s, hard)
  expect play(edit player, 1s) == "FDDD"
  player.reverse()
  player.seal()
  expect play(edit player, 1s) == "DDDD"
  expect not player.back()
  expect play(edit player, 4s) == "rests on EEEE" and position(player) == (4, 0, 1)
}

test "a seal keeps the way forward, even while the history is over its limit" {
  var player = Player(lettered('A'), 10)
  for letter in "BCD".bytes { player.go_to(lettered(letter), left_first(), 4s, hard) }
  player.skip()
  for _ in 0..3 { expect player.back() }
  player.skip()
  player.set_limit(1)
  expect player.forward()
  player.advance(1s)
  player.seal()
  expect letters(player) == "BAAA" and position(player) == (1, 0, 2)
  expect not player.back()
  expect play(edit player, 3s) == "rests on BBBB"
  expect player.forward() and player.forward()
  player.skip()
  expect letters(player) == "DDDD" and position(player) == (3, 1, 0)
}
