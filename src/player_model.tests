// Compares a player with a slow model, which keeps the whole story in lists and
// draws each frame afresh with the plain version.

import random
import ./edge { Style }
import ./history { Limit }
import ./mask { Mask }
import ./picture { Extent, Picture }
import ./player { Player }
import ./samples { scene, speckles }
import ./transition { Transition, expected_frame }

// Each row is one of the kernel's strips, so that a sweep downward leaves most of them alone.
const extent = Extent { width: 32, height: 3 }

// With so few, a tick often lands exactly on a click or an end.
type Seconds = Int where 0 <= it <= 5

data Look { mask: Mask, seconds: Seconds, style: Style }

// The latest transition, which is between the scenes `earlier` and `earlier + 1`. It passes through
// its `stops` in the story's order, and is `seconds` past the first.
data Latest { earlier: Int, stops: List<Picture>, seconds: Int }

type Model {
  limit: Int,
  screen: Picture,
  scenes: List<Picture>,

  // `looks[n]` is between the scenes n and n + 1.
  looks: List<Look> = [],
  oldest: Int = 0,
  place: Int = 0,
  is_playing: Bool = false,
  latest: Latest? = none,
}

fn Model.ask(edit self, take picture: Picture, take look: Look) {
  @scenes.truncate(@place + 1)
  @looks.truncate(@place)
  @scenes.push(picture)
  @looks.push(look)
  @start(@place + 1)
  @oldest = max(@oldest, @place - @limit)
}

fn Model.start(edit self, goal: Int) {
  earlier = min(@place, goal)
  length = @looks[earlier].seconds
  @latest = if @is_playing {
    Latest { earlier, stops: [@scenes[earlier], @screen, @scenes[earlier + 1]], seconds: length }
  } else {
    @between_whole_scenes(earlier)
  }

  @place = goal
  @is_playing = true
}

fn Model.between_whole_scenes(self, earlier: Int) -> Latest {
  seconds = if @place == earlier { 0 } else { @looks[earlier].seconds }
  Latest { earlier, stops: [@scenes[earlier], @scenes[earlier + 1]], seconds }
}

// The place that the latest transition is leaving, or has left.
fn Model.origin(self) -> Int? {
  latest = try @latest
  if @place == latest.earlier { latest.earlier + 1 } else { latest.earlier }
}

fn Model.press(edit self, change: Int) -> Bool {
  goal = @place + change
  if goal < @oldest or goal >= @scenes.size { return false }
  if @is_playing and @origin() == goal { @reverse() } else { @start(goal) }
  if change == 1 and @place - @oldest > @limit { @oldest += 1 }
  true
}

fn Model.reverse(edit self) {
  origin = @origin() else return
  if origin < @oldest { return }
  @place = origin
  @is_playing = true
}

fn Model.wait(edit self, seconds: Seconds) {
  edit latest = @latest else return
  if not @is_playing { return }
  look = @looks[latest.earlier]
  is_forward = @place > latest.earlier
  last_leg = latest.stops.size - 2
  latest.seconds += if is_forward { seconds } else { -seconds }
  if is_forward and latest.seconds >= look.seconds * (last_leg + 1) { return @skip() }
  if not is_forward and latest.seconds <= 0 { return @skip() }

  leg = min(latest.seconds / look.seconds, last_leg)
  transition = Transition(latest.stops[leg], latest.stops[leg + 1], look.mask, look.style)
  progress = F64(latest.seconds - leg * look.seconds) / F64(look.seconds)
  @screen = expected_frame(transition, progress)
}

fn Model.skip(edit self) {
  @screen = @scenes[@place]
  @is_playing = false
  if @latest is some(latest) { @latest = @between_whole_scenes(latest.earlier) }
}

fn Model.set_limit(edit self, limit: Int) {
  is_lowered = limit < @limit
  @limit = limit
  if not is_lowered { return }
  while @looks.size - @oldest > limit and @oldest < @place { @oldest += 1 }
}

type SmallLimit = Int where 1 <= it <= 6

type Action =
  | ask(scene: u8, length: Seconds, style: Style)
  | ask_wrong_size
  | wait(Seconds)
  | back
  | forward
  | reverse
  | skip
  | seal
  | set_limit(SmallLimit)

// Has a player and the model take the same actions, and compares all that a game can see.
fn compare(limit: Limit, actions: [Action]) {
  var player = Player(scene(0, extent), limit)
  var model = Model { limit, screen: player.frame, scenes: [player.frame] }
  for index, action in actions {
    match action {
      :ask(number, seconds, style) => {
        mask = if index % 2 == 0 { Mask.sweep(extent, 90.0) } else { speckles(index, extent) }
        player.go_to(scene(number, extent), mask, seconds * 1s, style)
        model.ask(scene(number, extent), Look { mask, seconds, style })
      }
      :ask_wrong_size => {
        expect player.go_to(scene(1), speckles(1, extent), 1s) fails :different_extents(_, _)
      }
      :wait(seconds) => {
        player.advance(seconds * 1s)
        model.wait(seconds)
      }
      :back => expect player.back() == model.press(-1)
      :forward => expect player.forward() == model.press(1)
      :reverse => {
        player.reverse()
        model.reverse()
      }
      :skip => {
        player.skip()
        model.skip()
      }
      :seal => {
        player.seal()
        model.oldest = model.place
      }
      :set_limit(new_limit) => {
        player.set_limit(new_limit)
        model.set_limit(new_limit)
      }
    }

    expect player.frame == model.screen and player.is_playing() == model.is_playing
    expect player.place() == model.place and player.scene() == model.scenes[model.place]
    expect player.steps_back() == model.place - model.oldest
    expect player.steps_forward() == model.scenes.size - 1 - model.place
    expect player.limit() == model.limit and player.steps_back() <= player.limit()
  }
}

test "a player agrees with the model" (limit: SmallLimit, actions: List<Action>) {
  compare(limit, actions)
}

const soft = Style { softness: 0.4 }

// Asks for this many scenes and takes the `opening` actions. From there it tries any four of a
// reader's moves and the game's `calls`, and then lets the player come to rest.
fn compare_any_four(scenes: Size, opening: [Action], calls: [Action]) {
  var choices: List<Action> = [
    :ask(u8(scenes + 1), 2, soft),
    :wait(1),
    :back,
    :forward,
    :reverse,
    :skip,
  ]
  choices.extend(calls)
  var actions = List.filled_by(scenes, at => Action.ask(u8(at + 1), 2 + at % 2, soft))
  actions.extend(opening)
  for _ in 0..4 { actions.push(choices[each(0..choices.size)]) }
  actions.extend([:wait(1), :reverse, :wait(2), :wait(1), :wait(5)])
  compare(10, actions)
}

// Generated lists seldom build up a history before they seal it.
test "a player agrees with the model on any four actions in the middle of a story" {
  compare_any_four(4, opening: [:back, :back, :skip], calls: [:seal, :set_limit(1), :set_limit(3)])
}

// They seldom roll back past a lower limit either.
test "a player agrees with the model on any four actions while the history is over its limit" {
  compare_any_four(
    6,
    opening: [:back, :back, :back, :back, :back, :set_limit(2), :forward, :forward],
    calls: [:set_limit(1), :set_limit(2), :set_limit(3)],
  )
}

test "a player agrees with the model through a long evening" (seed: Int) {
  var rng = random.new(seed)
  actions = List.filled_by(200, _ => match rng.below(21) {
    0..=3 => Action.ask(u8(rng.below(6)), rng.below(6), Style { softness: rng.float() })
    4..=8 => :wait(rng.below(3))
    9..=12 => :back
    13..=15 => :forward
    16 | 17 => :reverse
    18 => :skip
    19 => :set_limit(1 + rng.below(6))
    else => if rng.below(3) == 0 { :seal } else { :ask_wrong_size }
  })

  compare(1 + rng.below(12), actions)
}
