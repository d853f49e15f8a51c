// The limit on a player's history, and changing it.

import ./player { Player }
import ./samples { scene, speckles }
import ./stories {
  hard, left_first, lettered, letters, play, position, right_first, rolled_back_to, story,
}

test "beyond the limit the oldest scene is forgotten, and nothing is renumbered" {
  limit = each(1, 2, 7)
  var player = Player(scene(0), limit)
  for number in 1..=20 {
    player.go_to(scene(number), speckles(1), 1s)
    expect position(player) == (number, min(number, limit), 0)
  }
}

test "a press that would pass the limit leaves the transition playing" {
  var player = story(Player(lettered('A'), 2))
  expect position(player) == (3, 2, 0)
  player.back()
  player.back()
  expect play(edit player, 2s) == "BDDD"
  expect not player.back()
  expect play(edit player, 6s) == "rests on BBBB"
  expect position(player) == (1, 0, 2)
}

test "with no limit given, a reader can go back one scene" {
  var player = story(Player(lettered('A')))
  expect player.back()
  player.skip()
  expect letters(player) == "CCCC" and player.place() == 2
  expect not player.back()
}

test "lowering the limit forgets the oldest transitions at once" {
  var player = story()
  expect player.limit() == 10
  player.set_limit(2)
  expect player.limit() == 2
  expect play(edit player, 0s) == "rests on DDDD" and position(player) == (3, 2, 0)
  expect player.back() and player.back()
  player.skip()
  expect letters(player) == "BBBB" and player.place() == 1
  expect not player.back()
}

test "a limit that the history fits forgets nothing" {
  var player = story()
  for limit in [3, 100] {
    player.set_limit(limit)
    expect player.steps_back() == 3
  }

  for _ in 0..3 { expect player.back() }
  player.skip()
  expect letters(player) == "AAAA" and player.place() == 0
}

test "raising the limit brings nothing back, and makes room for new scenes" {
  var player = story()
  player.set_limit(1)
  player.set_limit(10)
  expect player.steps_back() == 1
  player.go_to(lettered('E'), left_first(), 4s, hard)
  player.go_to(lettered('A'), right_first(), 8s, hard)
  player.skip()
  expect position(player) == (5, 3, 0)
  for _ in 0..3 { expect player.back() }
  player.skip()
  expect letters(player) == "CCCC" and player.place() == 2
  expect not player.back()
}

test "new scenes go by the limit that was last set" {
  var player = Player(lettered('A'))
  expect player.limit() == 1
  player.set_limit(2)
  player = story(player)
  expect player.steps_back() == 2
  player.go_to(lettered('E'), left_first(), 4s, hard)
  expect position(player) == (4, 2, 0)
}

test "a transition plays on under a lower limit, and can still be reversed" {
  var player = story()
  player.go_to(lettered('E'), left_first(), 4s, hard)
  expect play(edit player, 1s) == "EDDD"
  player.set_limit(1)
  expect letters(player) == "EDDD" and position(player) == (4, 1, 0)
  expect play(edit player, 1s) == "EEDD"
  player.reverse()
  expect play(edit player, 2s) == "rests on DDDD" and position(player) == (3, 0, 1)
}

test "the steps ahead count toward a new limit" {
  var player = rolled_back_to('C')
  expect letters(player) == "CCCC" and player.place() == 2
  player.set_limit(2)
  expect position(player) == (2, 1, 1)
  expect player.forward()
  expect play(edit player, 1s) == "DCCC"
}

test "a reader who has rolled back by more than the new limit can still return" {
  var player = rolled_back_to('C')
  player.back()
  player.set_limit(1)
  expect position(player) == (1, 0, 2)
  expect play(edit player, 2s) == "BCCC"
  expect play(edit player, 6s) == "rests on BBBB"
  expect player.forward() and player.forward()
  player.skip()
  expect letters(player) == "DDDD" and position(player) == (3, 1, 0)
}

test "a new scene cuts a history that's over the limit down to it" {
  var player = rolled_back_to('C')
  player.back()
  player.set_limit(1)
  presses = each(0, 1, 2)
  for _ in 0..presses { player.forward() }
  player.go_to(lettered('E'), left_first(), 4s, hard)
  expect position(player) == (2 + presses, 1, 0)
}

test "raising the limit forgets nothing even if the history is still over it" {
  var player = story()
  while player.back() {}
  player.set_limit(1)
  player.forward()
  for _ in 0..2 {
    player.set_limit(2)
    expect position(player) == (1, 1, 2)
  }
}

test "a transition that a lower limit forgets plays on, but can't turn back" {
  var player = rolled_back_to('A')
  player.forward()
  expect play(edit player, 1s) == "BAAA"
  player.set_limit(2)
  expect position(player) == (1, 0, 2)
  expect not player.back()
  player.reverse()
  expect play(edit player, 1s) == "BBAA"
  expect play(edit player, 2s) == "rests on BBBB"
}

// The reader asked for 25 scenes and pressed back 20 times, and then the limit fell from 100 to 5.
fn rolled_far_back() -> Player {
  var player = Player(scene(0), 100)
  for number in 1..=25 { player.go_to(scene(number), speckles(1), 4s, hard) }
  player.skip()
  for _ in 0..20 { player.back() }
  player.set_limit(5)
  player
}

test "a lower limit is kept as the reader comes forward" {
  var player = rolled_far_back()
  expect position(player) == (5, 0, 20)
  for _ in 0..3 { expect player.forward() }
  expect position(player) == (8, 3, 17)
  for _ in 0..17 { expect player.forward() }
  player.skip()
  expect player.frame == scene(25) and position(player) == (25, 5, 0)
  for _ in 0..2 {
    player.set_limit(6)
    expect position(player) == (25, 5, 0)
  }
}

test "setting the same limit again forgets nothing, even if the history is over it" {
  var player = rolled_far_back()
  for _ in 0..10 { expect player.forward() }
  expect position(player) == (15, 5, 10)
  for limit in [5, 6, 6] {
    player.set_limit(limit)
    expect position(player) == (15, 5, 10)
  }

  for _ in 0..5 { expect player.back() }
  expect not player.back()
  expect player.place() == 10
  for _ in 0..15 { expect player.forward() }
  expect position(player) == (25, 6, 0)
}

test "a press forward that forgets a scene can be reversed, but that scene stays forgotten" {
  var player = rolled_back_to('A')
  player.set_limit(1)
  player.forward()
  player.skip()
  expect letters(player) == "BBBB" and position(player) == (1, 1, 2)
  player.forward()
  expect play(edit player, 2s) == "BBBC" and position(player) == (2, 1, 1)
  player.reverse()
  expect play(edit player, 2s) == "rests on BBBB" and position(player) == (1, 0, 2)
  expect not player.back()
}

test "quick presses forward may forget the scene that's still on screen" {
  var player = rolled_back_to('A')
  player.set_limit(1)
  for _ in 0..3 { expect player.forward() }
  expect letters(player) == "AAAA" and position(player) == (3, 1, 0)
  player.skip()
  expect letters(player) == "DDDD"
  expect player.back()
  player.skip()
  expect letters(player) == "CCCC" and player.place() == 2
  expect not player.back()
}
