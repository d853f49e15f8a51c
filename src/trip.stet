// One step as it's played, in either direction, and the frame that belongs to each moment of it.

import ./edge { Fraction }
import ./history { Span }
import ./picture { Picture }
import ./step { Step }
import ./transition { Transition, ends_are_the_scenes }

// A trip's time runs from 0, where the screen was when the reader clicked, to `length`, at the next
// scene. If that click interrupted another trip, the screen wasn't showing the previous scene, so
// time also runs back from 0 to `-length`, where it is. A press back that interrupts starts at 0
// too, and heads that way.
internal type Trip {
  pub readonly step: Step,
  pub readonly interrupted: Picture?,
  pub readonly time: Duration,
  pub readonly is_forward: Bool,
  pub readonly is_moving: Bool = true,
}
  claim if @interrupted is some(picture) { picture.extent == @step.whole.from.extent }
  claim (if @interrupted is none { 0s } else { 0s - @step.length }) <= @time <= @step.length
  claim @is_moving
    or @interrupted is none and @time == (if @is_forward { @step.length } else { 0s })

internal fn Trip.new(step: Step, take interrupted: Picture?, is_forward: Bool) -> Trip {
  proved require if interrupted is some(picture) { picture.extent == step.whole.from.extent }

  // It starts on the picture that's on screen. Without this claim, a game's release searches
  // through every byte of the frame for each caller, and may reach its limit.
  spec on_screen = old interrupted else if is_forward { step.whole.from } else { step.whole.to }
  claim if step.length > 0s { result.shows(on_screen) } by {
    ends_are_the_scenes(result.leg(), on_screen.rgba())
  }

  time = if is_forward or interrupted is not none { 0s } else { step.length }
  Trip { step, interrupted, time, is_forward }
}

// The scene that it's heading for, or has reached.
internal fn Trip.goal(self) -> Picture {
  if @is_forward { @step.whole.to } else { @step.whole.from }
}

// The time at which the trip reaches its goal.
internal fn Trip.end(self) -> Duration {
  if @is_forward { return @step.length }
  if @interrupted is none { 0s } else { 0s - @step.length }
}

internal fn Trip.time_left(self) -> Duration {
  if @is_forward { @end() - @time } else { @time - @end() }
}

internal fn Trip.time_after(self, elapsed: Span) -> Duration {
  if @is_forward { @time + elapsed } else { @time - elapsed }
}

// Heads the other way from where it is, even if it has ended.
internal fn Trip.turn_around(edit self) {
  @is_moving = true
  @is_forward = not @is_forward
}

// Comes to rest on its goal. A later reversal goes straight from one scene to the other.
internal fn Trip.finish(edit self) {
  claim if @step.length > 0s { @shows(@goal()) } by { ends_are_the_scenes(@leg(), @goal().rgba()) }

  @is_moving = false
  @interrupted = none
  @time = if @is_forward { @step.length } else { 0s }
}

// Moves to another time, and draws a whole new frame for it.
internal fn Trip.jump_to(edit self, time: Duration) -> Picture {
  proved require @can_reach(time)
  claim @continues(old self) and @time == time
  claim result.extent == @step.whole.from.extent and @shows(result)

  @time = time
  @leg().frame(@progress())
}

// Moves to another time, and turns the frame for this one into the frame for that.
internal fn Trip.play_to(edit self, time: Duration, edit frame: Picture) {
  proved require @can_reach(time), frame.extent == @step.whole.from.extent, @shows(frame)
  claim @continues(old self) and @time == time
  claim frame.extent == @step.whole.from.extent and @shows(frame)

  var shown = @progress()
  if (time < 0s) != @is_before_click() {
    // One leg ends on the picture that the other starts from.
    at_click = if @is_before_click() { 1.0 } else { 0.0 }
    @leg().update(edit frame, shown, at_click)
    shown = 1.0 - at_click
    proof {
      ends_are_the_scenes(@leg(), frame.rgba())
      prove @interrupted is some(picture) and frame.rgba() == picture.rgba()
    }
  }

  @time = time
  proof ends_are_the_scenes(@leg(), frame.rgba())
  prove @leg().is_frame(shown, frame.rgba())
  @leg().update(edit frame, shown, @progress())
}

internal fn Trip.is_before_click(self) -> Bool { @time < 0s }

// The transition that's playing at this time.
internal fn Trip.leg(self) -> Transition {
  claim never panics

  picture = @interrupted else return @step.whole
  if @is_before_click() {
    @step.whole.between(@step.whole.from, picture)
  } else {
    @step.whole.between(picture, @step.whole.to)
  }
}

// How far it is through that leg.
internal fn Trip.progress(self) -> Fraction {
  proved require @step.length > 0s
  claim if @time == 0s or @time == 0s - @step.length { result == 0.0 }
  claim if @time == @step.length { result == 1.0 }
  claim never panics

  into_leg = if @is_before_click() { @time + @step.length } else { @time }
  F64(into_leg.micros()) / F64(@step.length.micros())
}

// True if this is the plain version's frame for its time.
internal spec fn Trip.shows(self, frame: Picture) -> Bool {
  opaque

  require @step.length > 0s

  @leg().is_frame(@progress(), frame.rgba())
}

// True if it's playing, and has a frame for this time.
internal spec fn Trip.can_reach(self, time: Duration) -> Bool {
  @is_moving
    and @step.length > 0s
    and time <= @step.length
    and (time >= 0s or @interrupted is not none and time >= 0s - @step.length)
}

// How far its time can run back from 0.
internal spec fn Trip.micros_before_click(self) -> Int {
  if @interrupted is none { 0 } else { @step.length.micros() }
}

// True if it's the same trip as before, and nothing but its time has changed.
internal spec fn Trip.continues(self, before: Trip) -> Bool {
  identical(self, Trip { ..before, time: @time })
}

// True if it's the same trip as before, at the same time, but playing the other way.
internal spec fn Trip.reverses(self, before: Trip) -> Bool {
  identical(self, Trip { ..before, is_moving: true, is_forward: not before.is_forward })
}
