# transitions

This Stet package changes scenes in a visual novel or a similar game. It makes wipes, irises and ink-bleed dissolves from gray masks, and readers can skip them, reverse them or roll back through them. It takes pixels and returns pixels, so your program decodes the pictures, keeps the time and shows the frames.

## Getting started
In an empty folder, create a game and add the package to it.

    stet new game tool empty
    cd game
    stet add PATH/TO/THIS/FOLDER story/transitions

Replace src/main.stet with this program, in which ink bleeds from a garden to an attic.

```stet
import story/transitions { Color, Extent, Mask, Picture, Player, Style, Tint }

fn main() {
  screen = Extent(1280, 720)
  garden = Picture.filled(screen, Color { red: 90, green: 160, blue: 80 })
  attic = Picture.filled(screen, Color { red: 120, green: 80, blue: 50 })
  ink = Style { softness: 0.3, tint: Tint { color: Color { red: 16, green: 12, blue: 40 } } }

  var player = Player(garden)
  player.go_to(attic, Mask.ink(screen), 1.5s, ink)
  while player.is_playing() {
    player.advance(100ms)  // The time since your last frame.
    Console.print("{player.frame.rgba().size} bytes to show")  // Put them on your screen here.
  }
}
```

Run it.

    stet run

It prints this line 15 times, once for each frame.

    3686400 bytes to show

To ship the game, run `stet release`, which writes an optimized program to out/main. **A game's first release takes minutes,** since it proves the package's claims again. On four cores that's about one minute, or two if the game calls `rebalanced_by`. Later releases reuse those proofs.

The sections below describe the calls, and `stet doc story/transitions -v` lists them all from inside your game.

## Scenes
`Picture.of_rgba(extent, bytes)` takes four bytes for each pixel, in rows from the top left, and `rgba()` gives them back. Copies of a Picture or a Mask share their pixels, so they're cheap. Both scenes and the mask have to be the same size, or the call fails with a `Problem`.

## Masks
Darker pixels change first. Make masks while a chapter loads, and reuse them.

| Call | What it makes |
|-|-|
| `Mask.of_gray8(extent, bytes)`, `Mask.of_gray16(extent, levels)` | An artist's mask |
| `Mask.sweep(extent, degrees)` | A straight wipe. 0 goes right, and 90 goes down |
| `Mask.circle(extent)`, `Mask.circle_at(extent, x, y)` | An opening iris |
| `Mask.blinds(extent, slats, degrees)` | Slats that are all wiped at once |
| `Mask.ink(extent, seed, drops)` | Drops of ink that bleed outward |
| `Mask.paper(extent, seed)` | A grain to mix into any mask, for a ragged edge |
| `a.darkest(b)`, `a.lightest(b)` | Each pixel goes with the earlier or the later mask |
| `a.mixed(b, share)` | A weighted average |
| `a.inverted()` | The opposite order, such as a closing iris |
| `a.resized(extent)` | The mask at another size. A side that grows is stretched. One that shrinks is averaged, so thin lines and hatching turn gray |
| `a.rebalanced()` | The same order at an even pace. Pixels of one gray still change together |
| `a.rebalanced_by(b)` | The same, but pixels of one gray go in b's order. Use it on masks painted in flat tones |

A `Style` sets the edge's `softness`, from 0.0 to 1.0, and may have a `tint` that pixels pass through as they change. Scenes are whole pictures, so a tint is opaque even where both scenes are clear. Put characters onto their background first.

## Playing
| A Player's | What it does |
|-|-|
| `go_to(scene, mask, length, style)` | Starts a transition from the picture on screen, even in the middle of another |
| `advance(elapsed)` | Lets time pass, and updates `frame` |
| `skip()` | Jumps to the end |
| `reverse()` | Plays the latest transition the other way, even if it has ended, unless that leads to a forgotten scene |
| `frame`, `scene()`, `is_playing()` | The picture on screen, the scene that it's heading for, and whether it's still moving |

Reversing a click ahead goes back to the picture that was on screen at the click. From there it plays the new mask and style backward, for their whole length, to the scene that was clicked past. Once a transition has ended, reversing it plays straight between the two whole scenes.

### Rolling back
`Player(scene, limit: 100)` keeps the last 100 transitions, each with its mask, length and style. The default is one. A `go_to` after going back forgets all the scenes ahead.

| A Player's | What it does |
|-|-|
| `back()`, `forward()` | Moves one scene that way, and returns whether there was one. It plays the transition between them, from the picture on screen. A press against a playing transition reverses it |
| `seal()` | Forgets every scene before the place, as after a choice that can't be taken back. A playing transition plays on |
| `place()` | The number of the scene that the reader is on or heading for, to keep your text in step. The first is 0, and forgetting renumbers nothing |
| `steps_back()`, `steps_forward()` | How many presses are open each way, for your buttons |
| `limit()`, `set_limit(limit)` | Reads how many transitions it keeps, or sets that at any moment |

The history shares your scenes and masks, so they stay in memory until it forgets them. It adds about 150 bytes for each transition. A press takes the same time however long the history is, and so does a `go_to` on average.

### Changing the limit
A hundred 1920x1080 scenes take about 830 MB. When memory is short, or the reader changes a setting, call `player.set_limit(5)`, and read `steps_back()` again for your button.

- **Lowering it** forgets the oldest transitions that don't fit, and lets go of their scenes and masks at once. The place and the picture stay as they are. A playing transition plays on, and holds its own scenes until it ends.
- **Raising it** forgets nothing, and brings nothing back. It makes room for new scenes.
- **Setting the limit that's already set** changes nothing.
- **Steps ahead count toward the limit, but it never forgets them.** A reader who has rolled back 20 steps can still return under a limit of 5, so those scenes stay in memory. They never have more steps back than the limit, though: a press forward that would pass it forgets the oldest scene, as a seal does. So the history fits by the time they're at the newest scene, or at the next `go_to`.

Stet's runtime decides when freed memory goes back to the system. In our runs on Linux that took about a second in a program that sleeps between frames, and didn't happen in one that never waits.

### Without a player
To scrub, or to apply your own easing, use `Transition(from, to, mask, style)`. Its `frame(progress)` returns any moment from 0.0 to 1.0, and `draw(progress, edit rgba)` writes it into your own buffer. A progress outside that range, a negative time or a limit below one is the caller's bug, and panics.

## From another language
The package ships no wrapper, but you can write one in a package that adds it. An `export fn` that `fails Problem` gives your engine the same refusal, with its reason and its numbers, and it can take or return the plain data, such as an `Extent`, a `Style` or a `Limit`. Keep a `Picture`, a `Mask`, a `Transition` or a `Player` in a private field of a type of your own. test/wrapper.sh has an example for Python.

## The demo
    stet build demo/main.stet -o tmp/demo && tmp/demo

That saves eight animated PNGs in transitions-demo/, which a web browser plays. They're uncompressed, and take 160 MB. demo/main.stet has the recipe for each.

## Speed
    stet build bench/main.stet -o tmp/bench && tmp/bench

| On four cores of a shared EPYC, with AVX-512 | 1920x1080 | 3840x2160 |
|-|-:|-:|
| A player's frame of a wipe | 0.02 ms | 0.1 ms |
| A player's frame of ink | 0.05 ms | 0.5 ms |
| A player's frame in which every pixel is blended | 0.15 ms | 2.5 ms |
| The same with `draw`, on one core | 0.5 ms | 3 ms |
| `resized` down to 1280x720 | 1.3 ms | 2 ms |
| `rebalanced` | 0.7 ms | 4 ms |
| `Mask.ink` | 4 ms | 8 ms |
| `rebalanced_by` | 5 ms | 23 ms |

bench/novel.stet plays three chapters at 1920x1080, with 24 masks and 180 scene changes. That takes 0.55 s and 108 MB, or 0.7 s with only AVX2, or 1.5 s on one core.

On a Xeon, nearly all of these took two to three times as long.

Players, `frame` and large masks use all idle cores, and `STET_CORES` limits how many. `draw` stays on the caller's thread. A player redraws only the pixels near the edge, in place, so a `frame` that you keep past the next `advance` or `skip` costs a copy. Besides its scenes, a player holds one picture, or two after a click or a press that interrupts.

## What's proved, and what's tested
A plain version (src/plain.stet) says what a frame looks like, one byte at a time. The compiler proves the following for pictures of any size, and for every style.

- **Frames are exact.** Every frame from `frame`, `draw` or a player is the plain version's, byte for byte. The first is exactly the old scene, and the last is exactly the new one.
- **Darker pixels change first.** No pixel turns back as the progress grows, and each channel stays within its values in the two scenes and the tint.
- **The picture never jumps.** A click ahead, a reversal, a press, a seal or a new limit leaves the screen as it was, and an interrupting transition starts from that very picture.
- **A player finishes on time,** in either direction, and rests on exactly the scene that belongs to its place. The one exception is that an `advance` of the longest Duration ends any transition.
- **Rolling back retraces the reader's path.** Presses, reversals, seals and limits move the place and forget scenes just as described above, and the place never returns to a forgotten scene.
- **Playing and drawing never panic,** except that `go_to` does if the place would overflow an Int. `go_to` and `draw` refuse just the wrong sizes, and then change nothing. `draw` never allocates.
- **Masks keep the artist's work.** Loading one keeps its grays. When one shrinks and neither side grows, each level is the nearest to the exact average of what it covers.
- **Rebalancing keeps the order, and evens the pace.** With a hard edge, and the progress rounded to a level, the pace is off by at most half of the largest area of one gray. After `rebalanced_by`, that's the largest area that's one gray in both masks.

### Where the proofs stop
- They're about the source, and not the machine code. They assume the claims of Stet's library, that a parallel loop gives a plain loop's result, and that memory doesn't run out.
- The claims about masks are for calls that return. It isn't proved that making a mask or a picture never panics, or that drawing a frame ends.
- That `draw` never allocates is checked in this package's builds, and not again in yours.
- Ranges are checked at run time, and one that's broken panics. That goes for a progress, a softness, a share, a time, a limit and the shapes' arguments.

### What's only tested
- The built vector code matches the plain version, with and without AVX-512, on the processor that runs the tests.
- The plain version's soft edge and tint follow their curves, and a tint is opaque and has the right color.
- The built-in masks, combining, and resizing when a side grows or the size stays the same give the right levels. Most are compared with plain versions (src/plain_masks.stet), and a seed keeps its paper and its ink.
- Whole sessions of clicks, presses, seals and new limits match a slow model (src/player_model.tests), frame for frame.
- A player lets go of the scenes that it forgets, needs no new picture to play to and fro, and stays fast with a history of 100,000 transitions.
- A game in a project of its own can be released, whichever calls it makes. A wrapper builds for Python and JavaScript, and Python gets each refusal with its numbers and its text.

To check all of this, run `stet prove --thorough`, `stet test --thorough --scripts` and `sh slow/release_each_call.sh` in this folder. AGENTS.md has the layout of the code.
