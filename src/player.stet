// Plays transitions for a reader, who may click ahead, skip or roll back at any moment. The
// terms in its claims are defined in player_terms.stet.

part player_terms, proofs/playing

import ./edge { Style }
import ./history { History, Limit, Span, out_of_numbers }
import ./mask { Mask }
import ./picture { Picture, Problem }
import ./step { Step }
import ./transition { Transition, ends_are_the_scenes }
import ./trip { Trip }

// The longest Duration, which outlasts any transition.
const eternity = Duration.from_ms(Int.max_value())

// Plays one scene change after another, and remembers them so that the reader can roll back. It
// reads no clock. The caller says how much time has passed, and then shows `frame`.
pub type Player {
  // The picture on screen.
  pub readonly frame: Picture,

  history: History,

  // The latest change of scene. It's kept after it ends, so that the reader can still reverse it,
  // unless the scene that it came from has been forgotten.
  trip: Trip? = none,
  canvas: Canvas = :missing,
}
  claim if @trip is some(trip) { @frame.extent == trip.step.whole.from.extent }
  claim if @canvas is :spare(picture) { picture == @frame }
  claim if @canvas is :on_screen {
    @trip is some(trip) and trip.is_moving and trip.step.length > 0s
  }

  // The screen always has the plain version's frame for the time, which each redraw relies on.
  claim if @trip is some(trip) and trip.step.length > 0s { trip.shows(@frame) }

  // The screen never rests on a half-changed picture.
  claim if @trip is some(trip) and not trip.is_moving { @frame == trip.goal() }

  // The steps on either side of the place meet at the scene that the screen is heading for.
  claim if @step_back() is some(step) { step.whole.to == @scene() }
  claim if @step_forward() is some(step) { step.whole.from == @scene() }

  // The trip is the step that the reader last crossed, so reversing it leads to a place.
  claim if @trip is some(trip) and @can_reverse() {
    (if trip.is_forward { @step_back() } else { @step_forward() }) is some(step)
      and remembers(self, step)
  }

  // After a move back there's room to come forward again, so a reversal never has to forget.
  claim if @trip is some(trip) and not trip.is_forward { @steps_back() < @limit() }

  // A trip isn't kept once it would only hold a forgotten scene.
  claim if @trip is some(trip) { not is_spent(trip, @history) }

  // Only a click or a press changes the scenes, mask, style or length that a reversal would play.
  claim every pub method except [go_to, back, forward] {
    if old @trip is some(before) and (@is_playing() or @can_reverse()) {
      remembers(self, before.step)
    }
  }

  // Rolling back rewrites nothing, and brings nothing back. Only a new scene, a press forward, a
  // seal or a new limit changes what belongs to a place, and each says how.
  claim every pub method except [go_to, forward, seal, set_limit] { @has_same_story(old self) }
  claim every pub method { @oldest() >= (old self).oldest() }
  claim every pub method except [set_limit] { @limit() == (old self).limit() }

  // Time passing does nothing to the history.
  claim every pub method except [go_to, back, forward, reverse, seal, set_limit] {
    identical(@history, old @history)
  }

// Where a player's own pixels are. It redraws those in place, which only touches the ones near the
// edge. Drawing over a scene's pixels would mean copying them all first.
type Canvas =
  // It has none, so the next tick draws a whole new picture.
  | missing

  // They're `frame`, which the playing trip has drawn.
  | on_screen

  // A trip has ended, and `frame` shares its scene's pixels. These show the same, and wait here for
  // the next trip.
  | spare(Picture)

// A trip that interrupts keeps the picture on screen, so that can't be drawn over any more.
fn Canvas.give_up_screen(edit self) {
  if self is :on_screen { self = :missing }
}

// Starts at rest on this scene, and will remember the last `limit` transitions.
pub fn Player.new(take scene: Picture, limit: Limit = 1) -> Player {
  claim result.frame == old scene and not result.is_playing()
  claim result.place() == 0 and result.steps_back() == 0 and result.steps_forward() == 0
  claim result.limit() == limit

  Player { frame: scene, history: History(limit) }
}

// True while a transition is under way, in either direction.
pub fn Player.is_playing(self) -> Bool { @trip is some(trip) and trip.is_moving }

// The scene that's on screen, or will be when the transition ends.
pub fn Player.scene(self) -> Picture {
  claim @is_playing() or result == @frame

  if @trip is some(trip) { trip.goal() } else { @frame }
}

// The number of the scene that the reader is on or heading for. The first is 0, and forgetting
// scenes renumbers nothing.
pub fn Player.place(self) -> Int { @history.place }

// How many scenes the reader can go back.
pub fn Player.steps_back(self) -> Size { @history.steps_back }

// How many scenes the reader can go forward again, after rolling back.
pub fn Player.steps_forward(self) -> Size { @history.steps_forward() }

// How many transitions it keeps, counting both ways from the place.
pub fn Player.limit(self) -> Limit { @history.limit }

// Starts a transition from the picture on screen, even if that's in the middle of another one. With
// a length of 0s, the next `advance` cuts straight to the scene. It forgets all scenes after the
// place.
pub fn Player.go_to(edit self, scene: Picture, mask: Mask, length: Span, style: Style = Style {})
    fails Problem {
  claim succeeds == (scene.extent == (old self).scene().extent and mask.extent == scene.extent)
  claim @frame == old @frame
  claim if succeeds { @is_playing() and @scene() == scene } else { identical(self, old self) }
  claim if succeeds { @other_scene() == (old self).scene() }
  claim if succeeds { @micros_left() == length.micros() }

  // Reversing an interruption goes on to the scene that was clicked past, which takes as long
  // again.
  claim if succeeds {
    @micros_in_all() == length.micros() * if (old self).is_playing() { 2 } else { 1 }
  }

  // The new transition's first frame is the very picture that was on screen.
  claim if succeeds {
    @trip is some(trip) and trip.time == 0s and trip.leg().frame(0.0) == old @frame
  }

  // It's added after the place, and only the limit forgets anything up to there.
  claim if succeeds {
    @place() == (old self).place() + 1
      and @steps_back() == min((old self).steps_back() + 1, @limit())
      and @steps_forward() == 0
      and @agrees(old self, @oldest(), @place() - 1)
  }

  claim if succeeds { @newest() - @oldest() <= @limit() }
  claim if succeeds {
    @step_back() is some(step)
      and step.whole.from == (old self).scene()
      and step.whole.to == scene
      and step.whole.mask == mask
      and identical(step.whole.style, style)
      and step.length == length
      and @has_started(step, old self, is_forward: true)
  }

  claim never panics except [out_of_numbers]

  step = Step { whole: Transition(@scene(), scene, mask, style), length }
  interrupted = @interrupted()
  @history.add(step)
  @trip = Trip(step, interrupted, is_forward: true)
  @canvas.give_up_screen()
}

// Heads for the scene before the place, and returns false if there's none.
pub fn Player.back(edit self) -> ignorable Bool {
  claim result == ((old self).steps_back() > 0) and @frame == old @frame
  claim if result { @has_moved(old self, is_forward: false) } else { identical(self, old self) }
  claim never panics

  @press(is_forward: false)
}

// Heads for the scene after the place, and returns false if there's none. If that would leave more
// steps back than the limit, it forgets the oldest scene.
pub fn Player.forward(edit self) -> ignorable Bool {
  claim result == ((old self).steps_forward() > 0) and @frame == old @frame
  claim if result { @has_moved(old self, is_forward: true) } else { identical(self, old self) }

  // It forgets just what the limit leaves no room for, and what's remembered is as it was.
  claim @oldest() == max((old self).oldest(), @place() - @limit())
  claim @newest() == (old self).newest() and @agrees(old self, @oldest(), @newest())
  claim never panics

  @press(is_forward: true)
}

fn Player.press(edit self, is_forward: Bool) -> Bool {
  interrupted = @interrupted()
  step = @history.move(is_forward) else return false
  if edit @trip is some(trip) and trip.is_moving and trip.is_forward != is_forward {
    trip.turn_around()
  } else {
    @trip = Trip(step, interrupted, is_forward)
    @canvas.give_up_screen()
  }

  true
}

// The picture that a new trip would start from, in place of the scene that it leaves.
fn Player.interrupted(self) -> Picture? {
  if @is_playing() { @frame } else { none }
}

// Lets time pass, and brings `frame` up to date.
pub fn Player.advance(edit self, elapsed: Span) {
  claim @scene() == (old self).scene() and @other_scene() == (old self).other_scene()
  claim @can_reverse() == (old self).can_reverse()
  claim if @trip is some(now) {
    old @trip is some(before) and now.is_forward == before.is_forward
  }

  // It finishes on time, neither sooner nor later.
  claim @is_playing() == (elapsed.micros() < (old self).micros_left() and elapsed < eternity)
  claim if @is_playing() {
    @micros_left() == (old self).micros_left() - elapsed.micros()
  }

  // Nothing but the time moves, so the frames are all from the transition that was set up.
  claim if @is_playing() {
    @trip is some(now) and old @trip is some(before) and now.continues(before)
  }

  claim never panics

  edit trip = @trip else return
  if not trip.is_moving { return }
  if elapsed >= trip.time_left() { return @skip() }

  time = trip.time_after(elapsed)
  match replace(edit @canvas, :on_screen) {
    :missing => @frame = trip.jump_to(time)
    :on_screen => trip.play_to(time, edit @frame)
    :spare(picture) => {
      @frame = picture
      trip.play_to(time, edit @frame)
    }
  }
}

// Jumps to the end of the transition, in whichever direction it's going.
pub fn Player.skip(edit self) {
  claim @frame == (old self).scene() and not @is_playing()
  claim @other_scene() == (old self).other_scene() and @can_reverse() == (old self).can_reverse()
  claim if @trip is some(now) {
    old @trip is some(before) and now.is_forward == before.is_forward
  }

  claim never panics

  edit trip = @trip else return
  if not trip.is_moving { return }

  if @canvas is :on_screen {
    trip.play_to(trip.end(), edit @frame)
    proof ends_are_the_scenes(trip.leg(), @frame.rgba())
    @canvas = :spare(@frame)
  } else {
    // A spare one would still show the scene that's being left.
    @canvas = :missing
  }

  @frame = trip.goal()
  trip.finish()
  drop_if_spent(edit @trip, @history)
}

// Plays the latest transition the other way, from wherever it is, even if it has ended, and the
// place follows. It does nothing before the first `go_to`, or if it would lead to a forgotten
// scene.
pub fn Player.reverse(edit self) {
  claim @frame == old @frame
  claim @scene() == (old self).other_scene() and @other_scene() == (old self).scene()
  claim if (old self).can_reverse() {
    @micros_left() == (old self).micros_in_all() - (old self).micros_left()
      and @has_turned(old self)
      and @can_reverse()
      and @place() == (old self).place() + if @is_heading(is_forward: true) { 1 } else { -1 }
  } else {
    identical(self, old self)
  }

  // It keeps its time, and the picture that was on screen at the click.
  claim if old @trip is some(before) {
    @trip is some(now) and now.time == before.time and now.interrupted == before.interrupted
  }

  claim never panics

  edit trip = @trip else return
  if @history.move(not trip.is_forward) is none { return }
  trip.turn_around()
}

// Forgets every scene before the place. A transition that's playing plays on.
pub fn Player.seal(edit self) {
  claim @frame == old @frame and @is_playing() == (old self).is_playing()
  claim if old @trip is some(before) and (before.is_moving or not before.is_forward) {
    identical(@trip, old @trip)
  }

  claim @place() == (old self).place() and @oldest() == @place()
  claim @newest() == (old self).newest() and @agrees(old self, @place(), @newest())
  claim never panics

  @history.seal()
  drop_if_spent(edit @trip, @history)
}

// Sets how many transitions to keep. Only lowering the limit forgets any. The oldest that don't fit
// then go at once, but none after the place, so the history may stay over the limit until the
// reader comes forward or there's a new scene. A transition that's playing plays on.
pub fn Player.set_limit(edit self, limit: Limit) {
  claim @limit() == limit
  claim if limit == (old self).limit() { identical(self, old self) }
  claim @frame == old @frame and @is_playing() == (old self).is_playing()
  claim if old @trip is some(before)
      and (before.is_moving or not before.is_forward or @steps_back() > 0) {
    identical(@trip, old @trip)
  }

  // It forgets just the oldest that don't fit, as far as the place.
  claim @oldest()
    == if limit >= (old self).limit() {
      (old self).oldest()
    } else {
      max((old self).oldest(), min(@newest() - limit, @place()))
    }

  // The reader keeps their place and their way forward, and what's remembered is as it was.
  claim @place() == (old self).place() and @newest() == (old self).newest()
  claim @agrees(old self, @oldest(), @newest())
  claim never panics

  @history.set_limit(limit)
  drop_if_spent(edit @trip, @history)
}

// True if a trip has ended and can never be reversed, so that it would only keep a forgotten scene
// and its mask in memory.
fn is_spent(trip: Trip, history: History) -> Bool {
  not trip.is_moving and trip.is_forward and history.steps_back == 0
}

// This can't be a method, since a player's claims don't hold until it has run.
fn drop_if_spent(edit latest: Trip?, history: History) {
  if latest is some(trip) and is_spent(trip, history) { latest = none }
}
