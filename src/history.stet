// The transitions that a reader has come through, and their place among them.

import ./transition { Transition }

pub type Span = Duration where it >= 0s

// How many transitions to keep.
pub type Limit = Int where it >= 1

// One change of scene, as the game asked for it. It shares the game's scenes and mask.
pub data Step { whole: Transition, length: Span }

pub type History {
  pub readonly limit: Limit,

  // The number of the scene that the reader is on or heading for.
  pub readonly place: Int = 0,

  // The first `steps_back` of the steps lead up to the place, and the rest lead on from it.
  pub readonly steps_back: Size = 0,
  steps: Deque<Step> = Deque(),
}
  claim @steps_back <= @steps.size <= @limit and @steps_back <= @place

pub fn History.new(limit: Limit) -> History { History { limit } }

pub fn History.steps_forward(self) -> Size { @steps.size - @steps_back }

// Moves on by a new step, in place of all those ahead.
pub fn History.add(edit self, take step: Step) {
  @place += 1
  while @steps.size > @steps_back { @steps.pop_back() }
  if @steps.size == @limit { @steps.pop_front() }
  @steps.push_back(step)
  @steps_back = @steps.size
}

// Moves the place by one, and returns the step that it crossed, unless there's none that way.
pub fn History.move(edit self, is_forward: Bool) -> Step? {
  step = try @steps.get(if is_forward { @steps_back } else { @steps_back - 1 })
  change = if is_forward { 1 } else { -1 }
  @place += change
  @steps_back += change
  step
}

// Forgets every scene before the place.
pub fn History.seal(edit self) {
  for _ in 0..@steps_back { @steps.pop_front() }
  @steps_back = 0
}
