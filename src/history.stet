// The transitions that a reader has come through, and their place among them.

pub module  // Wrappers for other languages need this. See AGENTS.md.

import ./step { Step }

// A length of time, which can't be negative.
pub type Span = Duration where it >= 0s

// How many transitions a player keeps.
pub type Limit = Int where it >= 1

internal type History {
  // There may be more steps than this, if it was lowered while more than that were ahead.
  pub readonly limit: Limit,

  // The number of the scene that the reader is on or heading for.
  pub readonly place: Int = 0,

  // The first `steps_back` of the steps lead up to the place, and the rest lead on from it.
  pub readonly steps_back: Size = 0,
  steps: Deque<Step> = Deque(),
}
  claim @steps_back <= @steps.size and @steps_back <= @place
  claim @place + @steps.size - @steps_back <= Int.max_value()

  // The reader never has more steps back than the limit.
  claim @steps_back <= @limit

  // Each step starts from the scene that the one before it led to.
  claim every at in 1..@steps.size { @steps[at - 1].whole.to == @steps[at].whole.from }

internal fn History.new(limit: Limit) -> History { History { limit } }

internal fn History.steps_forward(self) -> Size { @steps.size - @steps_back }

// The step from the scene of this number to the next, if it's remembered.
internal spec fn History.step_from(self, number: Int) -> Step? {
  at = number - (@place - @steps_back)
  if 0 <= at < @steps.size { @steps[at] } else { none }
}

// Moves on by a new step, in place of all those ahead.
internal fn History.add(edit self, take step: Step) {
  proved require if @step_from(@place - 1) is some(last) { last.whole.to == step.whole.from }
  claim @place == old @place + 1 and @limit == old @limit
  claim @steps_back == min(old @steps_back + 1, @limit) and @steps_forward() == 0
  claim identical(@step_from(@place - 1), some(old step))
  claim every number in @place - @steps_back..@place - 1 {
    identical(@step_from(number), (old self).step_from(number))
  }

  claim never panics except [out_of_numbers]

  @forget_ahead()
  @keep_back(min(@steps_back, @limit - 1))
  @place = @place.checked_add(1) else out_of_numbers()
  @steps.push_back(step)
  @steps_back = @steps.size
}

// At a scene every nanosecond, this takes 292 years.
internal fn out_of_numbers() -> never { panic("an Int can't number any more scenes") }

// Moves the place by one, and returns the step that it crossed, unless there's none that way. If
// that would leave more steps back than the limit, it forgets the oldest.
internal fn History.move(edit self, is_forward: Bool) -> Step? {
  // Without these claims, a game's release works through this body again for each part of a press's
  // proof, and may reach its limit.
  claim identical(result, (old self).step_from(old @place - if is_forward { 0 } else { 1 }))
  claim if result is none { identical(self, old self) }
  claim if result is not none {
    moved = if is_forward { 1 } else { -1 }
    @place == old @place + moved
      and @limit == old @limit
      and @steps_back == min(old @steps_back + moved, @limit)
      and @steps_forward() == (old self).steps_forward() - moved
  }

  claim every number in @place - @steps_back..@place + @steps_forward() {
    identical(@step_from(number), (old self).step_from(number))
  }

  claim never panics

  // This comes first, since changing `steps` while the step is borrowed would cost a copy.
  if is_forward and @steps_back == @limit and @steps_forward() > 0 { @keep_back(@limit - 1) }
  step = try @steps.get(if is_forward { @steps_back } else { @steps_back - 1 })
  change = if is_forward { 1 } else { -1 }
  @place += change
  @steps_back += change
  step
}

// Forgets every scene before the place.
internal fn History.seal(edit self) {
  claim @place == old @place and @limit == old @limit
  claim @steps_back == 0 and @steps_forward() == (old self).steps_forward()
  claim every number in @place..@place + @steps_forward() {
    identical(@step_from(number), (old self).step_from(number))
  }

  claim never panics

  @keep_back(0)
}

// If that lowers the limit, it forgets the oldest steps that don't fit. Those ahead are all
// kept, since they're the reader's way back to where they were.
internal fn History.set_limit(edit self, limit: Limit) {
  if limit < @limit { @keep_back((limit - @steps_forward()).clamp(0, @steps_back)) }
  @limit = limit
}

// Forgets the oldest steps, until there are this many before the place.
fn History.keep_back(edit self, count: Size) {
  proved require count <= @steps_back
  claim @place == old @place and @limit == old @limit
  claim @steps_back == count and @steps_forward() == (old self).steps_forward()
  claim every number in @place - count..@place + @steps_forward() {
    identical(@step_from(number), (old self).step_from(number))
  }

  claim never panics

  for _ in count..@steps_back { @steps.pop_front() }
  @steps_back = count
}

fn History.forget_ahead(edit self) {
  claim @place == old @place and @limit == old @limit
  claim @steps_back == old @steps_back and @steps_forward() == 0
  claim every number in @place - @steps_back..@place {
    identical(@step_from(number), (old self).step_from(number))
  }

  claim never panics

  while @steps.size > @steps_back { @steps.pop_back() }
}
