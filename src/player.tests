// Playing, clicking ahead, skipping and reversing. The files player_*.tests have the rest.

import ./checks { refusal }
import ./picture { Extent }
import ./samples { inky, scene, small, speckles }
import ./stories { hard, left_first, lettered, play }
import ./transition { expected_frame }

fn frame_of(from: Picture, to: Picture, mask: Mask, progress: F64) -> Picture {
  Transition(from, to, mask, inky).frame(progress)
}

// A player that's halfway from scene 1 to scene 2.
pub fn halfway() -> Player {
  var player = Player(scene(1))
  player.go_to(scene(2), Mask.sweep(small), 1s, inky)
  player.advance(500ms)
  player
}

test "a transition plays to its end, and stays there" {
  var player = halfway()
  expect player.frame == frame_of(scene(1), scene(2), Mask.sweep(small), 0.5)
  expect player.is_playing() and player.scene() == scene(2)
  player.advance(each(500ms, 1h))
  expect player.frame == scene(2) and not player.is_playing()
  player.advance(1s)
  expect player.frame == scene(2)
}

test "there's nothing to skip or reverse at first" {
  var player = Player(scene(1))
  player.skip()
  player.reverse()
  player.advance(1s)
  expect player.frame == scene(1) and not player.is_playing()
}

test "clicking ahead starts from the very picture on screen" {
  var player = halfway()
  on_screen = player.frame
  player.go_to(scene(3), speckles(1), 2s, inky)
  player.advance(0s)
  expect player.frame == on_screen
  player.advance(500ms)
  expect player.frame == frame_of(on_screen, scene(3), speckles(1), 0.25)
}

test "reversing retraces the frames, and skipping then lands on the old scene" {
  var player = halfway()
  player.reverse()
  player.advance(250ms)
  expect player.frame == frame_of(scene(1), scene(2), Mask.sweep(small), 0.25)
  player.skip()
  expect player.frame == scene(1) and not player.is_playing()
}

test "reversing an interruption goes on to the scene that was clicked past" {
  var player = halfway()
  on_screen = player.frame
  player.go_to(scene(3), speckles(1), 1s, inky)
  player.advance(300ms)
  player.reverse()
  player.advance(300ms)
  expect player.frame == on_screen and player.is_playing()
  player.advance(250ms)
  expect player.frame == frame_of(scene(2), on_screen, speckles(1), 0.75)
  player.advance(750ms)
  expect player.frame == scene(2) and not player.is_playing()
}

test "an interruption that has ended reverses between whole scenes" {
  var player = halfway()
  player.go_to(scene(3), speckles(1), 1s, inky)
  player.skip()
  player.reverse()
  player.advance(250ms)
  expect player.frame == frame_of(scene(2), scene(3), speckles(1), 0.75)
}

test "a length of zero is a cut, in both directions" {
  var player = halfway()
  player.go_to(scene(3), speckles(1), 0s)
  player.advance(0s)
  expect player.frame == scene(3) and not player.is_playing()
  player.reverse()
  player.advance(0s)
  expect player.frame == scene(2) and not player.is_playing()
}

test "a scene of the wrong size leaves the transition playing" {
  var player = halfway()
  expect player.go_to(scene(3, Extent(2, 2)), speckles(1), 1s) fails :different_extents(_, _)
  player.advance(250ms)
  expect player.frame == frame_of(scene(1), scene(2), Mask.sweep(small), 0.75)
}

test "a mask of the wrong size leaves the transition playing" {
  var player = Player(lettered('A'), 10)
  player.go_to(lettered('B'), left_first(), 4s, hard)
  player.advance(1s)
  expect refusal(() => player.go_to(lettered('C'), Mask.sweep(Extent(2, 2)), 4s, hard))
    == "expected a size of 4x1, but got 2x2"
  expect play(edit player, 1s) == "BBAA" and player.place() == 1
}

type Click = ahead(ms: u8, style: Style) | wait(ms: u8) | skip | reverse

test "however the reader clicks, nothing jumps and the right scene stays" (clicks: List<Click>) {
  var player = Player(scene(0)), wanted = 0, other = 0
  for index, click in clicks {
    before = player.frame
    match click {
      :ahead(ms, style) => {
        (wanted, other) = (index + 1, wanted)
        player.go_to(scene(wanted), speckles(index), Duration.from_ms(ms) * 2, style)
      }
      :wait(ms) => player.advance(Duration.from_ms(ms))
      :skip => player.skip()
      :reverse => {
        (wanted, other) = (other, wanted)
        player.reverse()
      }
    }

    player.advance(0s)
    if player.trip is some(trip) and trip.is_moving {
      expect player.frame == expected_frame(trip.leg(), trip.progress())
    }

    if player.canvas is :spare(picture) { expect picture == player.frame }
    if not player.is_playing() {
      expect player.frame == scene(wanted)
    } else if click is not :wait(_) {
      expect player.frame == before
    }
  }

  player.advance(2 * 510ms)
  expect player.frame == scene(wanted) and not player.is_playing()
}

// Each row is two of the kernel's strips, so that most of them are skipped in each frame.
test "no strip goes stale as time crosses an interruption, either way" {
  extent = Extent(64, 8)
  down = Mask.sweep(extent, 90.0)
  var player = Player(scene(1, extent))
  player.go_to(scene(2, extent), speckles(1, extent), 1s, inky)
  player.advance(500ms)
  on_screen = player.frame
  kept = copy on_screen.rgba()
  player.go_to(scene(3, extent), down, 1s, inky)
  player.advance(250ms)
  player.reverse()
  player.advance(500ms)
  expect player.frame == frame_of(scene(2, extent), on_screen, down, 0.75)
  player.advance(500ms)
  expect player.frame == frame_of(scene(2, extent), on_screen, down, 0.25)
  player.reverse()
  player.advance(1500ms)
  expect player.frame == frame_of(on_screen, scene(3, extent), down, 0.75)

  // A frame that the caller keeps is never drawn over.
  expect on_screen.rgba() == kept
}

test "whatever came before, a transition draws over the right picture" {
  extent = Extent(64, 8)
  down = Mask.sweep(extent, 90.0)
  var player = Player(scene(0, extent))
  player.go_to(scene(1, extent), down, 1s, inky)
  player.advance(each(0s, 400ms, 1s))
  player.go_to(scene(2, extent), down, 1s, inky)
  if each(false, true) { player.advance(each(0s, 300ms, 1s)) }
  if each(false, true) { player.reverse() }
  if each(false, true) { player.advance(each(300ms, 500ms)) }
  for _ in 0..each(0, 1, 2) { player.skip() }

  on_screen = player.frame
  player.go_to(scene(3, extent), down, 1s, inky)
  player.advance(250ms)
  expect player.frame == expected_frame(Transition(on_screen, scene(3, extent), down, inky), 0.25)
}

test "an endless transition can be skipped either way" {
  var player = halfway()
  player.go_to(scene(3), speckles(1), Duration.from_ms(Int.max_value()), inky)
  player.advance(1h)
  if each(false, true) {
    player.reverse()
    player.advance(each(0s, 2h))
  }

  goal = player.scene()
  player.skip()
  expect player.frame == goal and player.canvas == :spare(goal)
}
