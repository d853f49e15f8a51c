// Plays transitions for a reader, who may click ahead, skip or turn back at any moment.

import ./edge { Style }
import ./mask { Mask }
import ./picture { Picture, Problem }
import ./transition { Transition }

pub type Span = Duration where it >= 0s

// It reads no clock. The caller says how much time has passed, and then shows `frame`.
pub type Player {
  // The picture on screen.
  pub readonly frame: Picture,

  // The latest change of scene. It's kept after it ends, so that the reader can still reverse it.
  trip: Trip? = none,

  // When a transition ends, `frame` shares its scene's pixels. This keeps the ones that it was
  // drawn in, which are then the same, so that the next transition can start without copying a
  // picture.
  canvas: Picture? = none,
}
  claim if @trip is some(trip) { @frame.extent == trip.whole.from.extent }
  claim if @canvas is some(canvas) { canvas.extent == @frame.extent }

  // The screen never rests on a half-changed picture.
  claim if @trip is some(trip) and not trip.is_moving { @frame == trip.goal() }

// A trip's time runs from 0, where the screen was when the reader clicked, to `length`, at the next
// scene. If that click interrupted another trip, the screen wasn't showing the previous scene, so
// time also runs back from 0 to `-length`, where it is.
type Trip {
  // From the previous scene to the next.
  whole: Transition,
  interrupted: Picture?,
  length: Span,
  time: Duration = 0s,
  is_forward: Bool = true,
  is_moving: Bool = true,

  // Until it has, the frame shares its pixels with a scene or with `interrupted`.
  has_drawn: Bool = false,
}

pub fn Player.new(take scene: Picture) -> Player {
  claim result.frame == old scene and not result.is_playing()

  Player { frame: scene }
}

pub fn Player.is_playing(self) -> Bool { @trip is some(trip) and trip.is_moving }

// The scene that's on screen, or will be when the transition ends.
pub fn Player.scene(self) -> Picture {
  claim @is_playing() or result == @frame

  if @trip is some(trip) { trip.goal() } else { @frame }
}

// The scene that reversing would lead to.
spec fn Player.other_scene(self) -> Picture {
  trip = @trip else return @frame
  if trip.is_forward { trip.whole.from } else { trip.whole.to }
}

// Starts a transition from the picture on screen, even if that's in the middle of another one. With
// a length of 0s, the next `advance` cuts straight to the scene.
pub fn Player.go_to(edit self, scene: Picture, mask: Mask, length: Span, style: Style = Style {})
    fails Problem {
  claim succeeds == (scene.extent == (old self).scene().extent and mask.extent == scene.extent)
  claim @frame == old @frame
  claim if succeeds { @is_playing() and @scene() == scene } else { identical(self, old self) }
  claim if succeeds { @other_scene() == (old self).scene() }

  // The new transition's first frame is the very picture that was on screen.
  claim if succeeds {
    @trip is some(trip) and trip.time == 0s and trip.leg().frame(0.0) == old @frame
  }

  whole = Transition(@scene(), scene, mask, style)
  @trip = Trip { whole, interrupted: if @is_playing() { @frame } else { none }, length }
}

// Lets time pass, and brings `frame` up to date.
pub fn Player.advance(edit self, elapsed: Span) {
  claim @scene() == (old self).scene() and @other_scene() == (old self).other_scene()

  edit trip = @trip else return
  if not trip.is_moving { return }
  if elapsed >= trip.time_left() { return @skip() }

  time = if trip.is_forward { trip.time + elapsed } else { trip.time - elapsed }
  if @canvas.take() is some(canvas) {
    @frame = canvas
    trip.has_drawn = true
  }

  if trip.has_drawn { return trip.play_to(time, edit @frame) }
  trip.time = time
  trip.has_drawn = true
  @frame = trip.leg().frame(trip.progress())
}

// Jumps to the end of the transition, in whichever direction it's going.
pub fn Player.skip(edit self) {
  claim @frame == (old self).scene() and not @is_playing()
  claim @other_scene() == (old self).other_scene()

  edit trip = @trip else return
  if trip.has_drawn {
    trip.play_to(trip.end(), edit @frame)
    @canvas = @frame
  } else if trip.is_moving {
    @canvas = none
  }

  @frame = trip.goal()
  trip.is_moving = false
  trip.has_drawn = false

  // A later reversal goes straight from one scene to the other.
  trip.interrupted = none
  trip.time = if trip.is_forward { trip.length } else { 0s }
}

// Plays the latest transition the other way, from wherever it is, even if it has ended. It does
// nothing before the first `go_to`.
pub fn Player.reverse(edit self) {
  claim @frame == old @frame
  claim @scene() == (old self).other_scene() and @other_scene() == (old self).scene()

  edit trip = @trip else return
  trip.is_moving = true
  trip.is_forward = not trip.is_forward
}

fn Trip.goal(self) -> Picture {
  if @is_forward { @whole.to } else { @whole.from }
}

// The time at which the trip reaches its goal.
fn Trip.end(self) -> Duration {
  if @is_forward { return @length }
  if @interrupted is none { 0s } else { 0s - @length }
}

fn Trip.time_left(self) -> Duration {
  if @is_forward { @end() - @time } else { @time - @end() }
}

// Moves to another time, and turns the frame for this one into the frame for that.
fn Trip.play_to(edit self, time: Duration, edit frame: Picture) {
  var shown = @progress()
  if (time < 0s) != @is_before_click() {
    // One leg ends on the picture that the other starts from.
    at_click = if @is_before_click() { 1.0 } else { 0.0 }
    @leg().update(edit frame, shown, at_click)
    shown = 1.0 - at_click
  }

  @time = time
  @leg().update(edit frame, shown, @progress())
}

fn Trip.is_before_click(self) -> Bool { @time < 0s }

// The transition that's playing at this time.
fn Trip.leg(self) -> Transition {
  picture = @interrupted else return @whole
  if @is_before_click() {
    @whole.between(@whole.from, picture)
  } else {
    @whole.between(picture, @whole.to)
  }
}

fn Trip.progress(self) -> F64 {
  into_leg = if @is_before_click() { @time + @length } else { @time }
  F64(into_leg.micros()) / F64(@length.micros())
}
