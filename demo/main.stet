// Saves a gallery of transitions as animated PNGs, in the folder transitions-demo.

import io
import transitions { Color, Extent, Mask, Picture, Player, Style, Tint, Transition }
import ./apng
import ./scenery

const screen = Extent { width: 384, height: 216 }
const tick = 40ms

data Look { name: Text, mask: Mask, style: Style }

fn looks(extent: Extent) -> List<Look> {
  ink = Tint { color: Color { red: 16, green: 12, blue: 40 } }
  gold = Tint { color: Color { red: 255, green: 226, blue: 150 }, strength: 0.9 }
  ember = Tint { color: Color { red: 255, green: 110, blue: 20 } }
  ragged = Mask.sweep(extent, 300.0).mixed(Mask.paper(extent), 0.55)
  lattice = Mask.blinds(extent, 16, 0.0).lightest(Mask.blinds(extent, 9))
  [
    Look { name: "wipe", mask: Mask.sweep(extent, 20.0), style: Style { softness: 0.25 } },
    Look { name: "iris", mask: Mask.circle(extent).rebalanced(), style: Style { tint: gold } },
    Look { name: "ink", mask: Mask.ink(extent), style: Style { softness: 0.3, tint: ink } },
    Look { name: "burn", mask: ragged.rebalanced(), style: Style { tint: ember } },
    Look { name: "blinds", mask: Mask.blinds(extent, 8), style: Style { softness: 0.2 } },
    Look {
      name: "tiles",
      mask: lattice.mixed(Mask.sweep(extent), 0.6),
      style: Style { softness: 0.03 },
    },
  ]
}

// A Transition gives the frame for any moment.
fn film(transition: Transition) -> List<Picture> {
  List.filled_by(41, step => transition.frame(F64(step) / 40.0))
}

// A Player deals with a reader, who here clicks ahead halfway and then thinks better of it.
fn film_hasty_reader(extent: Extent) -> List<Picture> {
  var player = Player(scenery.paint(extent, :noon))
  var frames: List<Picture> = [player.frame]
  player.go_to(scenery.paint(extent, :dusk), Mask.ink(extent), 2s)
  while player.is_playing() {
    if frames.size == 25 {
      player.go_to(scenery.paint(extent, :night), Mask.circle(extent), 1s)
    }

    if frames.size == 45 { player.reverse() }
    player.advance(tick)
    frames.push(player.frame)
  }

  frames
}

// This reader gets to the night, turns the wheel back two notches in a hurry, and then reads on.
fn film_rolling_back(extent: Extent) -> List<Picture> {
  var player = Player(scenery.paint(extent, :noon), limit: 50)
  var frames: List<Picture> = [player.frame]
  player.go_to(scenery.paint(extent, :dusk), Mask.sweep(extent, 20.0), 800ms)
  watch(edit player, 1s, edit frames)
  player.go_to(scenery.paint(extent, :night), Mask.circle(extent), 800ms)
  watch(edit player, 1s, edit frames)

  player.back()
  watch(edit player, 400ms, edit frames)
  player.back()
  watch(edit player, 1s, edit frames)
  while player.forward() { watch(edit player, 1s, edit frames) }
  frames
}

fn watch(edit player: Player, time: Duration, edit frames: List<Picture>) {
  for _ in 0..time / tick {
    player.advance(tick)
    frames.push(player.frame)
  }
}

fn save(name: Str, frames: [Picture]) {
  io.save("transitions-demo/{name}.png", apng.encode(frames, tick))
  Console.print("transitions-demo/{name}.png")
}

fn main() {
  io.make_folders("transitions-demo")
  noon = scenery.paint(screen, :noon)
  dusk = scenery.paint(screen, :dusk)
  for look in looks(screen) {
    save(look.name, film(Transition(noon, dusk, look.mask, look.style)))
  }

  save("hasty-reader", film_hasty_reader(screen))
  save("rolling-back", film_rolling_back(screen))
}
