// The terms that a player's claims are written in. None of this runs.

part of player

// The numbers of the first and the last scenes that are remembered.
pub spec fn Player.oldest(self) -> Int { @place() - @steps_back() }
pub spec fn Player.newest(self) -> Int { @place() + @steps_forward() }

// The scene that belongs to a place, unless it's forgotten or yet to come.
pub spec fn Player.scene_at(self, place: Int) -> Picture? {
  if place == @place() { return @scene() }
  if place < @place() {
    @history.step_from(place)?.whole.from
  } else {
    @history.step_from(place - 1)?.whole.to
  }
}

// True if both have the same scenes at the same places, with the same transitions between them.
pub spec fn Player.has_same_story(self, other: Player) -> Bool {
  @oldest() == other.oldest()
    and @newest() == other.newest()
    and @agrees(other, @oldest(), @newest())
}

// The same, from one place to another.
pub spec fn Player.agrees(self, other: Player, first: Int, last: Int) -> Bool {
  (every place in first..=last { @scene_at(place) == other.scene_at(place) })
    and every place in first..last {
      identical(@history.step_from(place), other.history.step_from(place))
    }
}

// The steps that lead to the place, and on from it.
spec fn Player.step_back(self) -> Step? { @history.step_from(@place() - 1) }
spec fn Player.step_forward(self) -> Step? { @history.step_from(@place()) }

// False before the first transition, and if the latest came from a scene that's been forgotten.
pub spec fn Player.can_reverse(self) -> Bool {
  @trip is some(trip) and (not trip.is_forward or @steps_back() > 0)
}

// The scene that reversing would lead to.
spec fn Player.other_scene(self) -> Picture {
  trip = @trip else return @frame
  if not @can_reverse() { return trip.goal() }
  if trip.is_forward { trip.step.whole.from } else { trip.step.whole.to }
}

// How many microseconds it has yet to play.
pub spec fn Player.micros_left(self) -> Int {
  trip = @trip else return 0
  if trip.is_forward {
    trip.step.length.micros() - trip.time.micros()
  } else {
    trip.time.micros() + trip.micros_before_click()
  }
}

// How many it would take from one scene to the other.
spec fn Player.micros_in_all(self) -> Int {
  trip = @trip else return 0
  trip.micros_before_click() + trip.step.length.micros()
}

// True if this is its latest change of scene, whether or not that has ended. It isn't a method,
// since a public one would put Step in the package's interface.
pub spec fn remembers(player: Player, step: Step) -> Bool {
  player.trip is some(trip) and identical(trip.step, step)
}

// True if it's playing, in this direction.
pub spec fn Player.is_heading(self, is_forward: Bool) -> Bool {
  @trip is some(trip) and trip.is_moving and trip.is_forward == is_forward
}

// True if it's about to play this step, from the picture that was on screen before.
spec fn Player.has_started(self, step: Step, before: Player, is_forward: Bool) -> Bool {
  @trip is some(trip)
    and remembers(self, step)
    and @is_heading(is_forward)
    and if before.is_playing() {
      identical(trip.interrupted, some(before.frame)) and trip.time == 0s
    } else {
      trip.interrupted is none and trip.time == if is_forward { 0s } else { step.length }
    }
}

// True if it's playing the same trip as before, from the same time, but the other way.
spec fn Player.has_turned(self, before: Player) -> Bool {
  @trip is some(now) and before.trip is some(trip) and now.reverses(trip)
}

// True if it has moved by one place, and is playing the step that it crossed.
spec fn Player.has_moved(self, before: Player, is_forward: Bool) -> Bool {
  step = (if is_forward { before.step_forward() } else { before.step_back() }) else return false
  @place() == before.place() + (if is_forward { 1 } else { -1 })
    and if before.is_heading(not is_forward) {
      @has_turned(before)
    } else {
      @has_started(step, before, is_forward)
    }
}
