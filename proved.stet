// Rules about several calls on a player, in a caller's terms. Each function makes the real calls
// from any state that a player can be in, and is proved to find that the rule held.

import ./src/edge { Fraction, Style }
import ./src/history { Limit, Span }
import ./src/mask { Mask }
import ./src/picture { Picture }
import ./src/player {
  Player, has_one_frame, keeps, remembers, shows_a_scene_at_each_end, shows_its_moment,
}
import ./src/step { Step }
import ./src/transition { Transition, each_moment_has_one_frame }

// However the time is cut into ticks, the reader sees the transition from the very picture that was
// on screen at the click, and then the scene that they asked for, as soon as the time is up.
pub fn plays_from_the_screen(
  take player: Player,
  scene: Picture,
  mask: Mask,
  length: Span,
  style: Style,
  ticks: [Span],
) -> Bool {
  require scene.extent == player.frame.extent, mask.extent == scene.extent, ticks.size > 0
  claim succeeds and result

  expected = Transition(player.frame, scene, mask, style)
  player.go_to(scene, mask, length, style)
  var played: Span = 0s
  for at, tick in ticks {
    invariant if player.is_playing() {
      player.is_heading(is_forward: true)
        and player.is_into(expected, played, length)
        and player.micros_left() == length.micros() - played.micros()
        and (at == 0 or played < length)
    } else {
      played >= length and player.frame == scene
    }

    invariant player.scene() == scene

    player.advance(tick)
    played += tick
  }

  if played >= length { return not player.is_playing() and player.frame == scene }
  progress = F64(played.micros()) / F64(length.micros())
  proof each_moment_has_one_frame(
    expected,
    progress,
    player.frame.rgba(),
    expected.frame(progress).rgba(),
  )
  player.is_playing() and player.frame == expected.frame(progress)
}

// Playing on, reversing and playing as long again comes back to the very same picture, unless a
// seal or a new limit has ruled that reversal out.
pub fn reversing_retraces(take player: Player, elapsed: Span) -> Bool {
  claim if (old player).can_reverse() { result }

  spec before = player
  on_screen = player.frame
  player.advance(elapsed)
  if not player.is_playing() { return true }
  player.reverse()
  player.advance(elapsed)
  proof has_one_frame(before, player.frame)
  proof shows_a_scene_at_each_end(before)
  player.frame == on_screen
}

// However a transition came to rest, reversing it then plays the same mask and style backward
// between the two whole scenes, and takes its whole length.
pub fn reverses_after_the_end(
  take player: Player,
  scene: Picture,
  mask: Mask,
  length: Span,
  style: Style,
  played: Span,
  back: Span,
) -> Bool {
  require scene.extent == player.frame.extent, mask.extent == scene.extent
  claim succeeds and result

  expected = Transition(player.scene(), scene, mask, style)
  spec step = Step { whole: expected, length }
  player.go_to(scene, mask, length, style)
  prove remembers(player, step)
  player.advance(played)
  if player.is_playing() { player.skip() }
  prove remembers(player, step) and player.can_reverse()
  player.reverse()
  prove remembers(player, step) and player.micros_left() == length.micros()
  player.advance(back)
  if back >= length {
    return not player.is_playing() and player.frame == expected.from
  }

  progress: Fraction = F64((length - back).micros()) / F64(length.micros())
  proof shows_its_moment(player, expected, length - back, length)
  proof each_moment_has_one_frame(
    expected,
    progress,
    player.frame.rgba(),
    expected.frame(progress).rgba(),
  )
  player.is_playing() and player.frame == expected.frame(progress)
}

// Reversing a click ahead goes back to the very picture that was on screen at the click. From there
// it plays the same mask and style backward, to the scene that was clicked past.
pub fn reverses_past_the_click(
  take player: Player,
  scene: Picture,
  mask: Mask,
  length: Span,
  style: Style,
  played: Span,
  beyond: Span,
) -> Bool {
  require scene.extent == player.frame.extent, mask.extent == scene.extent
  require player.is_playing(), played < length, 0s < beyond < length
  claim succeeds and result

  expected = Transition(player.scene(), player.frame, mask, style)
  player.go_to(scene, mask, length, style)
  prove player.is_at(0s, expected.to)
  spec clicked = player
  player.advance(played)
  prove player.is_at(played, expected.to)
  player.reverse()
  player.advance(played)
  prove player.is_playing() and player.is_at(0s, expected.to)
  proof has_one_frame(clicked, player.frame)
  if player.frame != expected.to { return false }

  player.advance(beyond)
  prove player.is_playing() and player.is_at(0s - beyond, expected.to)
  progress = F64((length - beyond).micros()) / F64(length.micros())

  // Without this step, the next one takes a long search.
  proof shows_its_moment(player, expected, length - beyond, length)
  proof each_moment_has_one_frame(
    expected,
    progress,
    player.frame.rgba(),
    expected.frame(progress).rgba(),
  )
  player.is_playing() and player.frame == expected.frame(progress)
}

// A press that doesn't turn a transition around plays the one that it crosses, for its whole
// length, with the picture on screen standing in for the scene that's being left.
pub fn plays_what_it_crosses(
  take player: Player,
  is_forward: Bool,
  step: Step,
  elapsed: Span,
) -> Bool {
  proved require keeps(player, player.place() - if is_forward { 0 } else { 1 }, step)
  proved require not player.is_heading(not is_forward)
  claim succeeds and result

  Step { whole, length } = step
  expected = if is_forward {
    Transition(player.frame, whole.to, whole.mask, whole.style)
  } else {
    Transition(whole.from, player.frame, whole.mask, whole.style)
  }

  has_moved = if is_forward { player.forward() } else { player.back() }
  if not has_moved { return false }
  prove player.micros_left() == length.micros()
  player.advance(elapsed)
  if elapsed >= length {
    return not player.is_playing()
      and player.frame == if is_forward { whole.to } else { whole.from }
  }

  time = if is_forward { elapsed } else { length - elapsed }
  progress = F64(time.micros()) / F64(length.micros())
  proof shows_its_moment(player, expected, time, length)
  proof each_moment_has_one_frame(
    expected,
    progress,
    player.frame.rgba(),
    expected.frame(progress).rgba(),
  )
  player.is_playing() and player.frame == expected.frame(progress)
}

// However fast the reader presses, as many steps forward as they took back return them to the same
// scene. They wait for one of these times after each press, and the game may set any limit before
// they return.
pub fn rolling_back_retraces(
  take player: Player,
  waits_back: [Span],
  limit: Limit?,
  waits_forward: [Span],
) -> Bool {
  require waits_forward.size == waits_back.size
  claim result

  spec before = player
  scene = player.scene()
  var steps = 0
  for wait in waits_back {
    invariant player.has_same_story(before) and player.place() == before.place() - steps

    if player.back() { steps += 1 }
    player.advance(wait)
  }

  if limit is some(new_limit) { player.set_limit(new_limit) }
  for at, wait in waits_forward[..steps] {
    invariant player.place() == before.place() - steps + at and player.newest() == before.newest()
    invariant player.agrees(before, player.oldest(), player.newest())

    if not player.forward() { return false }
    player.advance(wait)
  }

  player.skip()
  player.frame == scene
}

pub type Move = back | forward | reverse | skip | seal | set_limit(Limit) | wait(Span)

// After a seal, no moves bring the reader to a place before it. They come to rest on the scene that
// has belonged to their place all along.
pub fn stays_past_the_seal(take player: Player, moves: [Move]) -> (Int, Picture) {
  claim result.0 >= (old player).place() and (old player).scene_at(result.0) == result.1

  spec before = player
  player.seal()
  for move in moves {
    invariant player.oldest() >= before.place() and player.newest() == before.newest()
    invariant player.agrees(before, player.oldest(), player.newest())

    match move {
      :back => player.back()
      :forward => player.forward()
      :reverse => player.reverse()
      :skip => player.skip()
      :seal => player.seal()
      :set_limit(limit) => player.set_limit(limit)
      :wait(elapsed) => player.advance(elapsed)
    }
  }

  player.skip()
  (player.place(), player.frame)
}
