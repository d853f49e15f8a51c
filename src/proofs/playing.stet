// What the rules in proved.stet need to know of a player's insides.

part of player

// True if this is its latest change of scene, whether or not that has ended.
pub spec fn Player.remembers(self, whole: Transition, length: Span) -> Bool {
  @trip is some(trip) and identical(trip.whole, whole) and trip.length == length
}

// True if it's this far into playing the transition forward.
pub spec fn Player.is_showing(self, transition: Transition, time: Span, length: Span) -> Bool {
  @trip is some(trip)
    and trip.is_forward
    and trip.time == time
    and trip.length == length
    and identical(trip.leg(), transition)
}

// True if its time is counted from a click ahead, which found this picture on screen.
pub spec fn Player.is_at(self, time: Duration, on_screen: Picture) -> Bool {
  @trip is some(trip) and trip.time == time and trip.interrupted == on_screen
}

// A player's frame is the only one for its time.
pub proof fn only_frame(player: Player, frame: Picture) {
  claim if player.trip is some(trip) and trip.length > 0s and trip.shows(frame) {
    frame.rgba() == player.frame.rgba()
  }

  claim if player.trip is some(trip)
      and trip.length > 0s
      and trip.interrupted is none
      and trip.time == 0s {
    player.frame == trip.whole.from
  }

  claim if player.trip is some(trip) and trip.length > 0s and trip.time == trip.length {
    player.frame == trip.whole.to
  }

  claim if player.trip is some(trip) and trip.length > 0s and trip.time == 0s - trip.length {
    player.frame == trip.whole.from
  }

  if player.trip is some(trip) and trip.length > 0s {
    ends_are_the_scenes(trip.leg(), player.frame.rgba())
  }
}
