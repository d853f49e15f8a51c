# transitions

A Stet package that makes wipes, irises and ink-bleed dissolves between illustrated scenes from gray masks, with transitions that readers can skip, reverse or roll back through. It takes pixels and returns pixels. Your program decodes the pictures, keeps the time and shows the frames.

Add it with `stet add PATH/TO/THIS/FOLDER story/transitions`.

```stet
import story/transitions { Color, Extent, Mask, Picture, Player, Style, Tint }

fn main() {
  screen = Extent(1280, 720)
  garden = Picture.filled(screen, Color { red: 90, green: 160, blue: 80 })
  attic = Picture.filled(screen, Color { red: 120, green: 80, blue: 50 })
  ink = Style { softness: 0.3, tint: Tint { color: Color { red: 16, green: 12, blue: 40 } } }

  var player = Player(garden)
  player.go_to(attic, Mask.ink(screen), 1.5s, ink)
  while player.is_playing() {
    player.advance(100ms)  // The time since your last frame.
    Console.print("{player.frame.rgba().size} bytes to show")  // Put them on your screen here.
  }
}
```

## Scenes
`Picture.of_rgba(extent, bytes)` takes four bytes for each pixel, in rows from the top left, and `rgba()` gives them back. Copies of a Picture or a Mask share their pixels, so they're cheap. Both scenes and the mask have to be the same size, or the call fails with a `Problem`.

## Masks
Darker pixels change first. Make masks while a chapter loads, and reuse them.

| Call | What it makes |
|-|-|
| `Mask.of_gray8(extent, bytes)`, `Mask.of_gray16(extent, levels)` | An artist's mask |
| `Mask.sweep(extent, degrees)` | A straight wipe. 0 goes right, and 90 goes down |
| `Mask.circle(extent)`, `Mask.circle_at(extent, x, y)` | An opening iris |
| `Mask.blinds(extent, slats, degrees)` | Slats that are all wiped at once |
| `Mask.ink(extent, seed, drops)` | Drops of ink that bleed outward |
| `Mask.paper(extent, seed)` | A grain to mix into any mask, for a ragged edge |
| `a.darkest(b)`, `a.lightest(b)` | Each pixel goes with the earlier or the later mask |
| `a.mixed(b, share)` | A weighted average |
| `a.inverted()` | The opposite order, such as a closing iris |
| `a.resized(extent)` | The mask at another size. A side that grows is stretched. One that shrinks is averaged, so thin lines and hatching turn gray |
| `a.rebalanced()` | The same order at an even pace. Pixels of one gray still change together |
| `a.rebalanced_by(b)` | The same, but pixels of one gray go in b's order. Use it on masks painted in flat tones |

A `Style` sets the edge's `softness`, from 0.0 to 1.0, and may have a `tint` that pixels pass through as they change. Scenes are whole pictures, so a tint is opaque even where both scenes are clear. Put characters onto their background first.

## Playing
| A Player's | What it does |
|-|-|
| `go_to(scene, mask, length, style)` | Starts a transition from the picture on screen, even in the middle of another |
| `advance(elapsed)` | Lets time pass, and updates `frame` |
| `skip()` | Jumps to the end |
| `reverse()` | Plays the latest transition the other way, even if it has ended, unless that leads to a forgotten scene |
| `frame`, `scene()`, `is_playing()` | The picture on screen, the scene that it's heading for, and whether it's still moving |

### Rolling back
`Player(scene, limit: 100)` keeps the last 100 transitions, each with its mask, length and style. The default is one. A `go_to` after going back forgets all the scenes ahead.

| A Player's | What it does |
|-|-|
| `back()`, `forward()` | Moves one scene that way, and returns whether there was one. It plays the transition between them, from the picture on screen. A press against a playing transition reverses it |
| `seal()` | Forgets every scene before the place, as after a choice that can't be taken back. A playing transition plays on |
| `place()` | The number of the scene that the reader is on or heading for, to keep your text in step. The first is 0, and forgetting renumbers nothing |
| `steps_back()`, `steps_forward()` | How many presses are open each way, for your buttons |
| `limit()`, `set_limit(limit)` | Reads how many transitions it keeps, or sets that at any moment |

The history shares your scenes and masks, so they stay in memory until it forgets them. It adds about 150 bytes for each transition. A press takes the same time however long the history is, and so does a `go_to` on average.

### Changing the limit
A hundred 1920x1080 scenes take about 830 MB. When memory is short, or the reader changes a setting, call `player.set_limit(5)`, and read `steps_back()` again for your button.

- **Lowering it** forgets the oldest transitions that don't fit, and lets go of their scenes and masks at once. The place and the picture stay as they are. A playing transition plays on, and holds its own scenes until it ends.
- **Raising it** forgets nothing, and brings nothing back. It makes room for new scenes.
- **Setting the limit that's already set** changes nothing.
- **Steps ahead count toward the limit, but it never forgets them.** A reader who has rolled back 20 steps can still return under a limit of 5, so those scenes stay in memory. They never have more steps back than the limit, though: a press forward that would pass it forgets the oldest scene, as a seal does. So the history fits by the time they're at the newest scene, or at the next `go_to`.

Stet's runtime decides when freed memory goes back to the system. In our runs on Linux that took about a second in a program that sleeps between frames, and didn't happen in one that never waits.

### Without a player
To scrub, or to apply your own easing, use `Transition(from, to, mask, style)`. Its `frame(progress)` returns any moment from 0.0 to 1.0, and `draw(progress, edit rgba)` writes it into your own buffer. A progress outside that range, a negative time or a limit below one is the caller's bug, and panics.

## From another language
The package ships no wrapper, but you can write one in a package that adds it. An `export fn` that `fails Problem` gives your engine the same refusal, with its reason and its numbers, and it can take or return the plain data, such as an `Extent`, a `Style` or a `Limit`. Keep a `Picture`, a `Mask`, a `Transition` or a `Player` in a private field of a type of your own. test/wrapper.sh has an example for Python.

## The demo
    stet build demo/main.stet -o tmp/demo && tmp/demo

That saves eight animated PNGs in transitions-demo/, which a web browser plays. They're uncompressed, and take 160 MB. demo/main.stet has the recipe for each.

## Speed
    stet build bench/main.stet -o tmp/bench && tmp/bench

| On four cores of a shared EPYC, with AVX-512 | 1920x1080 | 3840x2160 |
|-|-:|-:|
| A player's frame of a wipe | 0.02 ms | 0.1 ms |
| A player's frame of ink | 0.05 ms | 0.5 ms |
| A player's frame in which every pixel is blended | 0.15 ms | 2.5 ms |
| The same with `draw`, on one core | 0.5 ms | 3 ms |
| `resized` down to 1280x720 | 1.3 ms | 2 ms |
| `rebalanced` | 0.7 ms | 4 ms |
| `Mask.ink` | 4 ms | 8 ms |
| `rebalanced_by` | 5 ms | 23 ms |

bench/novel.stet plays three chapters at 1920x1080, with 24 masks and 180 scene changes. That takes 0.55 s and 108 MB, or 0.7 s with only AVX2, or 1.5 s on one core.

Players, `frame` and large masks use all idle cores, and `STET_CORES` limits how many. `draw` stays on the caller's thread. A player redraws only the pixels near the edge, in place, so a `frame` that you keep past the next `advance` or `skip` costs a copy. Besides its scenes, a player holds one picture, or two after a click or a press that interrupts.

## What's proved, and what's tested
The plain version (src/plain.stet) says what a frame looks like, one byte at a time. These are proved, for pictures of any size and for every style.

**Frames**
- Every frame is the plain version's, byte for byte. That covers `frame`, `draw` and a player's `frame`, on one core or all, and however little of it is redrawn.
- `frame` and `draw` give exactly the old scene at 0.0, and exactly the new one at 1.0.
- The edge is the band of grays that are changing. Its position follows the progress, and its width and tint follow the style, each rounded to the nearest step. It never moves back as the progress grows.
- A darker pixel never has less of the new scene than a lighter one, or more of the old, and no pixel turns back as the progress grows. Each channel stays within the range of its values in the two scenes and the tint, if there is one.
- `frame` and `draw` never panic, and `draw` never allocates. `draw` refuses just the buffers of the wrong length, and leaves them as they were.

**Playing** (the rules about several calls are written out in proved.stet)
- Clicking ahead, reversing, pressing back or forward, sealing or setting the limit leaves the picture on screen as it was.
- After `go_to`, however the time is cut into ticks, the reader sees the frames of a transition from that very picture to the new scene. If the player is still playing after a tick, then reversing for as long comes back to the same picture.
- Reversing a click ahead that's still playing goes back to the very picture that was on screen at the click. From there it plays the new mask and style backward, to the scene that was clicked past.
- Reversing a transition that has ended, or was skipped, plays its mask and style the other way between the two whole scenes, for its whole length.
- Those rules about reversing have one exception: if it would lead to a forgotten scene, it does nothing.
- A player finishes on time in either direction, neither sooner nor later. The one exception is that an `advance` of the longest Duration ends any transition.
- A player at rest shows exactly the scene that belongs to its place. Skipping brings it to rest.
- `go_to` refuses just the scenes and masks of the wrong size, and then changes nothing. `advance`, `skip`, `reverse`, `back`, `forward`, `seal` and `set_limit` never panic, and nor does `go_to` until the place would overflow an Int.

**Rolling back**
- `go_to` adds its scene, mask, length and style after the place, and forgets just the scenes ahead and any beyond the limit. A seal forgets just the scenes before the place, and leaves a playing transition as it was. A press forward forgets the oldest scene just when it would leave more steps back than the limit. Nothing but these and `set_limit` changes the history.
- The reader never has more steps back than the limit, and each new scene leaves the history no longer than the limit that was last set.
- Raising the limit forgets nothing. Lowering it forgets just the oldest steps back that don't fit. Setting the one that's already set changes nothing.
- `set_limit` keeps the place, a playing transition and every step ahead. So if the reader has rolled back, it can leave the history over its limit.
- A press moves the place by one just when a step is open that way, and otherwise changes nothing. Against a playing transition, it turns that around. Otherwise the reader sees the transition that it crosses, for its whole length, with the picture on screen standing in for the scene that's being left.
- However fast the reader presses, as many steps forward as they took back return them to the same scene, even if the limit is changed before they return.
- The reader's place never returns to a forgotten scene, even if the limit is raised. A playing transition can still show one, if that's the scene it's leaving or was in the picture at a click or a press.

**Masks**
- `of_gray8` and `of_gray16` keep the artist's grays.
- `rebalanced` and `rebalanced_by` set each pixel's gray by its rank from dark to light, and never put a lighter pixel before a darker one. `rebalanced_by` ranks pixels of one gray by the second mask.
- With a hard edge, a rebalanced mask is off an even pace by at most half of its largest area of one gray, once the progress is rounded to a level. After `rebalanced_by`, it's half of the largest area that's one gray in both masks.
- When `resized` shrinks a mask and neither side grows, each level is the nearest to the exact average of what it covers, and a half rounds up. It's never darker or lighter than all of the pixels that it covers, and the mask's average gray stays the same, to within half a level.

**Where the proofs stop**
- They're about the source, and not the machine code. They assume the claims of Stet's library, that a parallel loop gives a plain loop's result, and that memory doesn't run out.
- The claims about masks are for calls that return. It isn't proved that making a mask or a picture never panics, or that drawing a frame ends.
- That `draw` never allocates is checked in this package's builds, and not again in yours.
- Ranges are checked at run time, and one that's broken panics. That goes for a progress, a softness, a share, a time, a limit and the shapes' arguments.

**Only tested**
- The built vector code matches the plain version, on the processor that runs the tests. They try every edge width, every number of leftover pixels, generated styles and clicks, and a full screen. The Stet scripts in test/ run twice, with and without AVX-512.
- The plain version's soft edge and tint follow their curves in real numbers.
- A tint is opaque, and its red, green and blue go to the right channels.
- The built-in masks, combining, and resizing when a side grows or the size stays the same. The shapes, paper, ink, mixing and resizing are compared level for level with plain versions (src/plain_masks.stet), at generated sizes and on a full screen.
- When `resized` grows a side, a level stays within the grays that it's made from. If the other side shrinks, it's also within two of the exact answer.
- A seed keeps its paper and its ink. The tests have the levels of small masks, and checksums for common screens.
- A player lets go of the scenes that it has forgotten, and a history of 100,000 transitions stays fast.
- Whole sessions of clicks, presses, reversals, seals and new limits are compared frame for frame with a slow model (src/history.tests).
- Playing to and fro needs no new picture after the first transition.
- A game in a project of its own can be released, with an empty cache. A release proves again the claims that the game needs, which takes about a minute, or two with `rebalanced_by`. The scripts in test/ release the example above, and a game that makes every call but that one. slow/release_each_call.sh releases one that makes them all, and one for each call, so run it after changing a claim or a proof.
- A wrapper builds for Python and JavaScript, and Python gets each refusal with its numbers and its text.
