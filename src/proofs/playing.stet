// What the rules in proved.stet need to know of a player's insides.

part of player

// True if its time is counted from a click ahead, which found this picture on screen.
pub spec fn Player.is_at(self, time: Duration, on_screen: Picture) -> Bool {
  @trip is some(trip) and trip.time == time and trip.interrupted == on_screen
}

// True if its history has this step, from the scene at this place to the next.
pub spec fn keeps(player: Player, place: Int, step: Step) -> Bool {
  player.history.step_from(place) is some(kept) and identical(kept, step)
}

// True if it's this far from the start of the transition, whichever way it's playing. The picture
// at a click is also the end of the transition that leads up to it.
pub spec fn Player.is_into(self, transition: Transition, time: Span, length: Span) -> Bool {
  trip = @trip else return false
  if trip.step.length != length { return false }
  if trip.time == 0s and time == length and length > 0s { return trip.interrupted == transition.to }
  identical(trip.leg(), transition)
    and time == if trip.is_before_click() { trip.time + length } else { trip.time }
}

pub proof fn shows_its_moment(player: Player, transition: Transition, time: Span, length: Span) {
  require 0s < length, time <= length, player.is_into(transition, time, length)
  claim transition.is_frame(F64(time.micros()) / F64(length.micros()), player.frame.rgba())

  if player.trip is some(trip) {
    if trip.time == 0s and time == length {
      ends_are_the_scenes(trip.leg(), player.frame.rgba())
      prove player.frame.rgba() == transition.to.rgba()
      ends_are_the_scenes(transition, player.frame.rgba())
      prove F64(time.micros()) / F64(length.micros()) == 1.0
    } else {
      prove identical(trip.progress(), F64(time.micros()) / F64(length.micros()))
    }
  }
}

// A player's frame is the only one for its time.
pub proof fn has_one_frame(player: Player, frame: Picture) {
  claim if player.trip is some(trip) and trip.step.length > 0s and trip.shows(frame) {
    frame.rgba() == player.frame.rgba()
  }
}

// At either end of its time, a player shows a whole scene, even if it's still playing.
pub proof fn shows_a_scene_at_each_end(player: Player) {
  claim if player.trip is some(trip) and trip.step.length > 0s {
    Step { whole, length } = trip.step
    (if trip.time == length { player.frame == whole.to })
      and (if trip.time == 0s - length { player.frame == whole.from })
      and (if trip.time == 0s and trip.interrupted is none { player.frame == whole.from })
  }

  if player.trip is some(trip) and trip.step.length > 0s {
    ends_are_the_scenes(trip.leg(), player.frame.rgba())
  }
}
