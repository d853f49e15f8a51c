import sim
import ./edge { Tint }
import ./picture { Color, Extent }
import ./samples { expected_frame, scene, small, speckles }
import ./stories {
  hard, left_first, lettered, letters, play, position, right_first, rolled_back_to, story,
}
import /test/support/checks { refusal }

const inky = Style { softness: 0.3, tint: Tint { color: Color { red: 20, green: 10, blue: 60 } } }

fn frame_of(from: Picture, to: Picture, mask: Mask, progress: F64) -> Picture {
  Transition(from, to, mask, inky).frame(progress)
}

// A player that's halfway from scene 1 to scene 2.
fn halfway() -> Player {
  var player = Player(scene(1))
  player.go_to(scene(2), Mask.sweep(small), 1s, inky)
  player.advance(500ms)
  player
}

test "a transition plays to its end, and stays there" {
  var player = halfway()
  expect player.frame == frame_of(scene(1), scene(2), Mask.sweep(small), 0.5)
  expect player.is_playing() and player.scene() == scene(2)
  player.advance(each(500ms, 1h))
  expect player.frame == scene(2) and not player.is_playing()
  player.advance(1s)
  expect player.frame == scene(2)
}

test "there's nothing to skip or reverse at first" {
  var player = Player(scene(1))
  player.skip()
  player.reverse()
  player.advance(1s)
  expect player.frame == scene(1) and not player.is_playing()
}

test "clicking ahead starts from the very picture on screen" {
  var player = halfway()
  on_screen = player.frame
  player.go_to(scene(3), speckles(1), 2s, inky)
  player.advance(0s)
  expect player.frame == on_screen
  player.advance(500ms)
  expect player.frame == frame_of(on_screen, scene(3), speckles(1), 0.25)
}

test "reversing retraces the frames, and skipping then lands on the old scene" {
  var player = halfway()
  player.reverse()
  player.advance(250ms)
  expect player.frame == frame_of(scene(1), scene(2), Mask.sweep(small), 0.25)
  player.skip()
  expect player.frame == scene(1) and not player.is_playing()
}

test "reversing an interruption goes on to the scene that was clicked past" {
  var player = halfway()
  on_screen = player.frame
  player.go_to(scene(3), speckles(1), 1s, inky)
  player.advance(300ms)
  player.reverse()
  player.advance(300ms)
  expect player.frame == on_screen and player.is_playing()
  player.advance(250ms)
  expect player.frame == frame_of(scene(2), on_screen, speckles(1), 0.75)
  player.advance(750ms)
  expect player.frame == scene(2) and not player.is_playing()
}

test "an interruption that has ended reverses between whole scenes" {
  var player = halfway()
  player.go_to(scene(3), speckles(1), 1s, inky)
  player.skip()
  player.reverse()
  player.advance(250ms)
  expect player.frame == frame_of(scene(2), scene(3), speckles(1), 0.75)
}

test "a length of zero is a cut, in both directions" {
  var player = halfway()
  player.go_to(scene(3), speckles(1), 0s)
  player.advance(0s)
  expect player.frame == scene(3) and not player.is_playing()
  player.reverse()
  player.advance(0s)
  expect player.frame == scene(2) and not player.is_playing()
}

test "a scene of the wrong size leaves the transition playing" {
  var player = halfway()
  expect player.go_to(scene(3, Extent(2, 2)), speckles(1), 1s) fails :different_extents(_, _)
  player.advance(250ms)
  expect player.frame == frame_of(scene(1), scene(2), Mask.sweep(small), 0.75)
}

type Click = ahead(ms: u8, style: Style) | wait(ms: u8) | skip | reverse

test "however the reader clicks, nothing jumps and the right scene stays" (clicks: List<Click>) {
  var player = Player(scene(0)), wanted = 0, other = 0
  for index, click in clicks {
    before = player.frame
    match click {
      :ahead(ms, style) => {
        (wanted, other) = (index + 1, wanted)
        player.go_to(scene(wanted), speckles(index), Duration.from_ms(ms) * 2, style)
      }
      :wait(ms) => player.advance(Duration.from_ms(ms))
      :skip => player.skip()
      :reverse => {
        (wanted, other) = (other, wanted)
        player.reverse()
      }
    }

    player.advance(0s)
    if player.trip is some(trip) and trip.is_moving {
      expect player.frame == expected_frame(trip.leg(), trip.progress())
    }

    if player.canvas is :spare(picture) { expect picture == player.frame }
    if not player.is_playing() {
      expect player.frame == scene(wanted)
    } else if click is not :wait(_) {
      expect player.frame == before
    }
  }

  player.advance(2 * 510ms)
  expect player.frame == scene(wanted) and not player.is_playing()
}

// Each row is two of the kernel's strips, so that most of them are skipped in each frame.
test "no strip goes stale as time crosses an interruption, either way" {
  extent = Extent(64, 8)
  down = Mask.sweep(extent, 90.0)
  var player = Player(scene(1, extent))
  player.go_to(scene(2, extent), speckles(1, extent), 1s, inky)
  player.advance(500ms)
  on_screen = player.frame
  kept = copy on_screen.rgba()
  player.go_to(scene(3, extent), down, 1s, inky)
  player.advance(250ms)
  player.reverse()
  player.advance(500ms)
  expect player.frame == frame_of(scene(2, extent), on_screen, down, 0.75)
  player.advance(500ms)
  expect player.frame == frame_of(scene(2, extent), on_screen, down, 0.25)
  player.reverse()
  player.advance(1500ms)
  expect player.frame == frame_of(on_screen, scene(3, extent), down, 0.75)

  // A frame that the caller keeps is never drawn over.
  expect on_screen.rgba() == kept
}

test "whatever came before, a transition draws over the right picture" {
  extent = Extent(64, 8)
  down = Mask.sweep(extent, 90.0)
  var player = Player(scene(0, extent))
  player.go_to(scene(1, extent), down, 1s, inky)
  player.advance(each(0s, 400ms, 1s))
  player.go_to(scene(2, extent), down, 1s, inky)
  if each(false, true) { player.advance(each(0s, 300ms, 1s)) }
  if each(false, true) { player.reverse() }
  if each(false, true) { player.advance(each(300ms, 500ms)) }
  for _ in 0..each(0, 1, 2) { player.skip() }

  on_screen = player.frame
  player.go_to(scene(3, extent), down, 1s, inky)
  player.advance(250ms)
  expect player.frame == expected_frame(Transition(on_screen, scene(3, extent), down, inky), 0.25)
}

test "an endless transition can be skipped either way" {
  var player = halfway()
  player.go_to(scene(3), speckles(1), Duration.from_ms(Int.max_value()), inky)
  player.advance(1h)
  if each(false, true) {
    player.reverse()
    player.advance(each(0s, 2h))
  }

  goal = player.scene()
  player.skip()
  expect player.frame == goal and player.canvas == :spare(goal)
}

test "after the first transition, playing to and fro needs no new picture" {
  extent = Extent(64, 32)
  down = Mask.sweep(extent, 90.0)
  var player = Player(scene(0, extent))
  player.go_to(scene(1, extent), down, 1s, inky)
  player.advance(500ms)
  player.skip()
  player.go_to(scene(2, extent), down, 1s, inky)
  allocated = sim.bytes_allocated(() => {
    player.advance(500ms)
    player.reverse()
    player.advance(1s)
    player.reverse()
    player.advance(500ms)
  })

  expect allocated < extent.area() * 4
}

test "every scene asked for has a place, even if it's clicked past or repeats the last" {
  var player = Player(scene(0), 10)
  expect position(player) == (0, 0, 0)
  for _ in 0..3 { player.go_to(scene(1), speckles(1), 1s) }
  expect position(player) == (3, 3, 0)
}

test "beyond the limit the oldest scene is forgotten, and nothing is renumbered" {
  limit = each(1, 2, 7)
  var player = Player(scene(0), limit)
  for number in 1..=20 {
    player.go_to(scene(number), speckles(1), 1s)
    expect position(player) == (number, min(number, limit), 0)
  }
}

test "the place follows a reversal, and a new scene forgets those after it" {
  var player = halfway()
  player.go_to(scene(3), speckles(1), 1s)
  expect position(player) == (2, 1, 0)
  player.reverse()
  expect position(player) == (1, 0, 1)
  player.reverse()
  expect position(player) == (2, 1, 0)
  player.reverse()
  expect player.go_to(scene(4, Extent(2, 2)), speckles(1), 1s) fails :different_extents(_, _)
  expect position(player) == (1, 0, 1)
  player.go_to(scene(4), speckles(1), 1s)
  expect position(player) == (2, 1, 0)
}

test "from rest, a press plays the transition that it crosses" {
  var player = story()
  expect position(player) == (3, 3, 0)
  expect player.back()
  expect position(player) == (2, 2, 1)
  expect play(edit player, 1s) == "DDDC"
  expect play(edit player, 3s) == "rests on CCCC"
  expect player.back()
  expect play(edit player, 2s) == "BCCC"
  expect play(edit player, 6s) == "rests on BBBB"
  expect player.back()
  player.skip()
  expect letters(player) == "AAAA" and position(player) == (0, 0, 3)
  expect not player.back()
  expect player.forward()
  expect play(edit player, 1s) == "BAAA"
}

test "a second press back goes on from the picture on screen" {
  var player = story()
  player.back()
  expect play(edit player, 2s) == "DDCC"
  expect player.back()
  expect letters(player) == "DDCC" and player.place() == 1
  expect play(edit player, 2s) == "BDCC"
  expect play(edit player, 4s) == "BBBC"
  expect play(edit player, 2s) == "rests on BBBB"
}

test "turning a second press around goes on to the scene that was pressed past" {
  var player = story()
  player.back()
  player.advance(2s)
  player.back()
  expect play(edit player, 2s) == "BDCC"
  if each(false, true) { player.reverse() } else { expect player.forward() }
  expect player.place() == 2
  expect play(edit player, 2s) == "DDCC"
  expect play(edit player, 6s) == "DCCC"
  expect play(edit player, 2s) == "rests on CCCC"
}

test "a new scene after going back takes the place of those ahead" {
  var player = rolled_back_to('B')
  expect letters(player) == "BBBB"
  expect player.go_to(scene(1, Extent(5, 1)), right_first(), 4s) fails :different_extents(_, _)
  expect player.steps_forward() == 2
  player.go_to(lettered('E'), right_first(), 4s, hard)
  expect position(player) == (2, 2, 0)
  expect play(edit player, 1s) == "BBBE"
  expect player.back()
  expect play(edit player, 1s) == "rests on BBBB"
  expect player.forward()
  expect not player.forward()
  player.skip()
  expect letters(player) == "EEEE"
}

test "a press that would pass the limit leaves the transition playing" {
  var player = story(Player(lettered('A'), 2))
  expect position(player) == (3, 2, 0)
  player.back()
  player.back()
  expect play(edit player, 2s) == "BDDD"
  expect not player.back()
  expect play(edit player, 6s) == "rests on BBBB"
  expect position(player) == (1, 0, 2)
}

test "with no limit given, a reader can go back one scene" {
  var player = story(Player(lettered('A')))
  expect player.back()
  player.skip()
  expect letters(player) == "CCCC" and player.place() == 2
  expect not player.back()
}

test "a press crosses a cut at the next tick, in both directions" {
  var player = story()
  player.go_to(lettered('E'), left_first(), 0s, hard)
  player.advance(0s)
  player.back()
  expect letters(player) == "EEEE"
  expect play(edit player, 0s) == "rests on DDDD"
  player.back()
  player.skip()
  player.forward()
  expect play(edit player, 1s) == "DCCC"
  player.forward()
  expect letters(player) == "DCCC"
  expect play(edit player, 0s) == "rests on EEEE"
}

test "a seal lets the transition play on, but not turn back" {
  var player = story()
  player.go_to(lettered('E'), left_first(), 4s, hard)
  expect play(edit player, 1s) == "EDDD"
  player.seal()
  expect position(player) == (4, 0, 0)
  expect not player.back()
  player.reverse()
  expect play(edit player, 1s) == "EEDD"
  expect play(edit player, 2s) == "rests on EEEE"
  player.reverse()
  expect play(edit player, 0s) == "rests on EEEE" and position(player) == (4, 0, 0)
}

test "a seal keeps the scenes after the place" {
  var player = rolled_back_to('C')
  player.seal()
  expect letters(player) == "CCCC" and position(player) == (2, 0, 1)
  expect not player.back()
  player.reverse()
  expect player.place() == 3
  expect play(edit player, 1s) == "DCCC"
  player.reverse()
  expect play(edit player, 1s) == "rests on CCCC"
}

test "a forgotten scene may pass by in the picture at a click, but nothing rests on it" {
  var player = story()
  player.go_to(lettered('E'), left_first(), 4s, hard)
  player.go_to(lettered('F'), left_first(), 4s, hard)
  expect play(edit player, 1s) == "FDDD"
  player.reverse()
  player.seal()
  expect play(edit player, 1s) == "DDDD"
  expect not player.back()
  expect play(edit player, 4s) == "rests on EEEE" and position(player) == (4, 0, 1)
}

test "lowering the limit forgets the oldest transitions at once" {
  var player = story()
  expect player.limit() == 10
  player.set_limit(2)
  expect player.limit() == 2
  expect play(edit player, 0s) == "rests on DDDD" and position(player) == (3, 2, 0)
  expect player.back() and player.back()
  player.skip()
  expect letters(player) == "BBBB" and player.place() == 1
  expect not player.back()
}

test "a limit that the history fits forgets nothing" {
  var player = story()
  for limit in [3, 100] {
    player.set_limit(limit)
    expect player.steps_back() == 3
  }

  for _ in 0..3 { expect player.back() }
  player.skip()
  expect letters(player) == "AAAA" and player.place() == 0
}

test "raising the limit brings nothing back, and makes room for new scenes" {
  var player = story()
  player.set_limit(1)
  player.set_limit(10)
  expect player.steps_back() == 1
  player.go_to(lettered('E'), left_first(), 4s, hard)
  player.go_to(lettered('A'), right_first(), 8s, hard)
  player.skip()
  expect position(player) == (5, 3, 0)
  for _ in 0..3 { expect player.back() }
  player.skip()
  expect letters(player) == "CCCC" and player.place() == 2
  expect not player.back()
}

test "new scenes go by the limit that was last set" {
  var player = Player(lettered('A'))
  expect player.limit() == 1
  player.set_limit(2)
  player = story(player)
  expect player.steps_back() == 2
  player.go_to(lettered('E'), left_first(), 4s, hard)
  expect position(player) == (4, 2, 0)
}

test "a transition plays on under a lower limit, and can still be reversed" {
  var player = story()
  player.go_to(lettered('E'), left_first(), 4s, hard)
  expect play(edit player, 1s) == "EDDD"
  player.set_limit(1)
  expect letters(player) == "EDDD" and position(player) == (4, 1, 0)
  expect play(edit player, 1s) == "EEDD"
  player.reverse()
  expect play(edit player, 2s) == "rests on DDDD" and position(player) == (3, 0, 1)
}

test "the steps ahead count toward a new limit" {
  var player = rolled_back_to('C')
  expect letters(player) == "CCCC" and player.place() == 2
  player.set_limit(2)
  expect position(player) == (2, 1, 1)
  expect player.forward()
  expect play(edit player, 1s) == "DCCC"
}

test "a reader who has rolled back by more than the new limit can still return" {
  var player = rolled_back_to('C')
  player.back()
  player.set_limit(1)
  expect position(player) == (1, 0, 2)
  expect play(edit player, 2s) == "BCCC"
  expect play(edit player, 6s) == "rests on BBBB"
  expect player.forward() and player.forward()
  player.skip()
  expect letters(player) == "DDDD" and position(player) == (3, 1, 0)
}

test "a new scene cuts a history that's over the limit down to it" {
  var player = rolled_back_to('C')
  player.back()
  player.set_limit(1)
  presses = each(0, 1, 2)
  for _ in 0..presses { player.forward() }
  player.go_to(lettered('E'), left_first(), 4s, hard)
  expect position(player) == (2 + presses, 1, 0)
}

test "raising the limit forgets nothing even if the history is still over it" {
  var player = story()
  while player.back() {}
  player.set_limit(1)
  player.forward()
  for _ in 0..2 {
    player.set_limit(2)
    expect position(player) == (1, 1, 2)
  }
}

test "a transition that a lower limit forgets plays on, but can't turn back" {
  var player = rolled_back_to('A')
  player.forward()
  expect play(edit player, 1s) == "BAAA"
  player.set_limit(2)
  expect position(player) == (1, 0, 2)
  expect not player.back()
  player.reverse()
  expect play(edit player, 1s) == "BBAA"
  expect play(edit player, 2s) == "rests on BBBB"
}

// Painting a picture copies its pixels just if something else still shares them.
fn is_held(edit picture: Picture) -> Bool {
  sim.bytes_allocated(() => picture.paint((edit _) => {})) >= small.area() * 4
}

type Forgetting =
  | never_forgotten
  | by_the_limit
  | by_a_new_scene
  | by_a_seal
  | by_a_seal_in_motion
  | by_a_lower_limit

test "a player shares a scene until it's forgotten and off the screen" {
  how = each(Forgetting.all)
  var watched = scene(1), player = Player(scene(0), 3)
  player.go_to(watched, speckles(1), 1s, inky)
  player.skip()
  player.go_to(scene(2), speckles(2), 1s, inky)
  player.advance(500ms)
  match how {
    :never_forgotten => for number in 3..=4 { player.go_to(scene(number), speckles(1), 1s) }
    :by_the_limit => for number in 3..=5 { player.go_to(scene(number), speckles(1), 1s) }
    :by_a_new_scene => {
      while player.back() {}
      player.go_to(scene(3), speckles(3), 1s)
    }
    :by_a_seal => {
      player.skip()
      player.seal()
    }
    :by_a_seal_in_motion => {
      player.seal()
      player.advance(500ms)
    }
    :by_a_lower_limit => {
      player.go_to(scene(3), speckles(3), 1s)
      player.set_limit(1)
    }
  }

  expect is_held(edit watched) == (how == :never_forgotten)

  // This keeps the player alive until here.
  expect player.place() > 0
}

test "if a lower limit forgets the latest transition, its scene is let go once it has ended" {
  var watched = scene(0), player = Player(watched, 3)
  for number in 1..=2 { player.go_to(scene(number), speckles(number), 1s, inky) }
  while player.back() {}
  player.skip()
  player.forward()
  player.advance(each(0s, 500ms, 1s))
  player.set_limit(1)
  if player.is_playing() { player.advance(1s) }
  expect not is_held(edit watched)
  expect position(player) == (1, 0, 1)
}

test "of a hundred full screens, a limit of five leaves just the last six in memory" {
  screen = Extent(1920, 1080)
  mask = Mask.sweep(screen)
  var scenes =
    List.filled_by(101, at => Picture.filled(screen, Color { red: u8(at), green: 0, blue: 0 }))
  var player = Player(scenes[0], 100)
  for next in scenes[1..] { player.go_to(next, mask, 1s) }
  player.skip()
  player.set_limit(5)
  for number in 0..=100 { expect is_held(edit scenes[number]) == (number >= 95) }
  expect position(player) == (100, 5, 0)
}

// The reader asked for 25 scenes and pressed back 20 times, and then the limit fell from 100 to 5.
fn rolled_far_back(scenes: [Picture]) -> Player {
  var player = Player(scenes[0], 100)
  for next in scenes[1..] { player.go_to(next, speckles(1), 4s, hard) }
  player.skip()
  for _ in 0..20 { player.back() }
  player.set_limit(5)
  player
}

test "a lower limit is kept as the reader comes forward, and the oldest scenes are let go" {
  var scenes = List.filled_by(26, number => scene(number))
  var player = rolled_far_back(scenes)
  expect position(player) == (5, 0, 20)
  for _ in 0..3 { expect player.forward() }
  expect position(player) == (8, 3, 17)
  for _ in 0..17 { expect player.forward() }
  player.skip()
  expect player.frame == scene(25) and position(player) == (25, 5, 0)
  for number in 0..=25 { expect is_held(edit scenes[number]) == (number >= 20) }
  for _ in 0..2 {
    player.set_limit(6)
    expect position(player) == (25, 5, 0)
  }
}

test "setting the same limit again forgets nothing, even if the history is over it" {
  var player = rolled_far_back(List.filled_by(26, number => scene(number)))
  for _ in 0..10 { expect player.forward() }
  expect position(player) == (15, 5, 10)
  for limit in [5, 6, 6] {
    player.set_limit(limit)
    expect position(player) == (15, 5, 10)
  }

  for _ in 0..5 { expect player.back() }
  expect not player.back()
  expect player.place() == 10
  for _ in 0..15 { expect player.forward() }
  expect position(player) == (25, 6, 0)
}

test "a press forward that forgets a scene can be reversed, but that scene stays forgotten" {
  var player = rolled_back_to('A')
  player.set_limit(1)
  player.forward()
  player.skip()
  expect letters(player) == "BBBB" and position(player) == (1, 1, 2)
  player.forward()
  expect play(edit player, 2s) == "BBBC" and position(player) == (2, 1, 1)
  player.reverse()
  expect play(edit player, 2s) == "rests on BBBB" and position(player) == (1, 0, 2)
  expect not player.back()
}

test "quick presses forward may forget the scene that's still on screen" {
  var player = rolled_back_to('A')
  player.set_limit(1)
  for _ in 0..3 { expect player.forward() }
  expect letters(player) == "AAAA" and position(player) == (3, 1, 0)
  player.skip()
  expect letters(player) == "DDDD"
  expect player.back()
  player.skip()
  expect letters(player) == "CCCC" and player.place() == 2
  expect not player.back()
}

test "a scene that a press forgets is let go at once, unless it's still on screen" {
  var watched = scene(0), player = Player(watched, 3)
  for number in 1..=3 { player.go_to(scene(number), speckles(number), 1s, inky) }
  while player.back() {}
  player.skip()
  player.set_limit(1)
  player.forward()
  has_left_the_screen = each(false, true)
  if has_left_the_screen { player.advance(each(500ms, 1s)) }
  player.forward()
  if not has_left_the_screen { player.advance(1s) }
  expect not is_held(edit watched)
  expect position(player) == (2, 1, 1)
}

test "a copy of a player plays, and remembers, apart from the original" {
  var original = Player(lettered('A'), 10)
  original.go_to(lettered('B'), left_first(), 4s, hard)
  original.advance(1s)
  var copied = copy original
  original.advance(2s)
  original.seal()
  expect letters(original) == "BBBA" and original.steps_back() == 0
  expect letters(copied) == "BAAA" and copied.steps_back() == 1
  expect copied.back()
  expect play(edit copied, 1s) == "rests on AAAA" and position(copied) == (0, 0, 1)
  expect letters(original) == "BBBA" and original.is_playing()
}

test "a seal keeps the way forward, even while the history is over its limit" {
  var player = rolled_back_to('A')
  player.set_limit(1)
  expect player.forward()
  player.advance(1s)
  player.seal()
  expect letters(player) == "BAAA" and position(player) == (1, 0, 2)
  expect not player.back()
  expect play(edit player, 3s) == "rests on BBBB"
  expect player.forward() and player.forward()
  player.skip()
  expect letters(player) == "DDDD" and position(player) == (3, 1, 0)
}

test "a mask of the wrong size leaves the transition playing" {
  var player = Player(lettered('A'), 10)
  player.go_to(lettered('B'), left_first(), 4s, hard)
  player.advance(1s)
  expect refusal(() => player.go_to(lettered('C'), Mask.sweep(Extent(2, 2)), 4s, hard))
    == "expected a size of 4x1, but got 2x2"
  expect play(edit player, 1s) == "BBAA" and player.place() == 1
}
