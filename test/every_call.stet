// A game that makes every public call. Each line of `main` after the first stands alone, so that
// slow/release_each_call.sh can make a game of just that one.

import transitions { Color, Extent, Mask, Picture, Player, Transition }

const screen = Extent { width: 4, height: 1 }
const green = Color { red: 90, green: 160, blue: 80 }

fn garden() -> Picture { Picture.filled(screen, green) }
fn grays() -> Mask { Mask.of_gray8(screen, [1, 2, 2, 4]) }
fn wipe() -> Transition { Transition(garden(), garden(), grays()) }

fn show_bytes(rgba: [u8]) { Console.print("{rgba.map(byte => Int(byte))}") }
fn show_mask(mask: Mask) { Console.print("{mask.levels()}") }

fn main() {
  var player = Player(garden(), 10), rgba = List.filled(16, u8(7))

  Console.print("{Extent(4, 1).area()}")
  show_bytes(green.rgba())
  show_bytes(Picture.of_rgba(screen, rgba).rgba())

  show_mask(Mask.of_gray16(screen, [1, 2, 3, 4]))
  show_mask(Mask.sweep(screen))
  show_mask(Mask.circle(screen))
  show_mask(Mask.circle_at(screen, 1, 1))
  show_mask(Mask.blinds(screen, 2))
  show_mask(Mask.ink(screen))
  show_mask(Mask.paper(screen))
  show_mask(grays().darkest(grays()))
  show_mask(grays().lightest(grays()))
  show_mask(grays().mixed(grays()))
  show_mask(grays().inverted())
  show_mask(grays().resized(Extent(3, 1)))
  show_mask(grays().rebalanced())
  show_mask(grays().rebalanced_by(grays()))

  show_bytes(wipe().frame(0.5).rgba())
  wipe().draw(0.5, edit rgba)

  player.go_to(garden(), grays(), 1s)
  player.advance(500ms)
  player.reverse()
  player.skip()
  player.forward()
  player.back()
  player.seal()
  player.set_limit(2)
  show_bytes(player.scene().rgba())
  Console.print("{player.is_playing()} {player.limit()}")
  Console.print("{player.place()} {player.steps_back()} {player.steps_forward()}")
}
