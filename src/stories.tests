// A short story for the player's tests. Each scene is four pixels of one letter, and each edge is
// hard, so a frame can be written as its letters.

import ./edge { Style }
import ./history { Span }
import ./mask { Mask }
import ./picture { Color, Extent, Picture }
import ./player { Player }

const four_pixels = Extent { width: 4, height: 1 }
pub const hard = Style { softness: 0.0 }

pub fn lettered(letter: u8) -> Picture {
  Picture.filled(four_pixels, Color { red: letter, green: 0, blue: 0 })
}

pub fn left_first() -> Mask { Mask.of_gray16(four_pixels, [8192, 24_576, 40_960, 57_344]) }
pub fn right_first() -> Mask { Mask.of_gray16(four_pixels, [57_344, 40_960, 24_576, 8192]) }

// The place, and the steps that are open back and forward.
pub fn position(player: Player) -> (Int, Int, Int) {
  (player.place(), player.steps_back(), player.steps_forward())
}

pub fn letters(player: Player) -> Text {
  player.frame.rgba().chunks(4).map(pixel => "{Char(pixel[0])}").join("")
}

// Lets time pass, and then says what's on screen and whether it's at rest.
pub fn play(edit player: Player, elapsed: Span) -> Text {
  player.advance(elapsed)
  if player.is_playing() { letters(player) } else { "rests on {letters(player)}" }
}

// A, B, C and D, played to the end.
pub fn story(take player: Player = Player(lettered('A'), 10)) -> Player {
  player.go_to(lettered('B'), left_first(), 4s, hard)
  player.advance(4s)
  player.go_to(lettered('C'), right_first(), 8s, hard)
  player.advance(8s)
  player.go_to(lettered('D'), left_first(), 4s, hard)
  player.advance(4s)
  player
}

// The same story, once the reader has rolled back and come to rest on this scene.
pub fn rolled_back_to(letter: u8) -> Player {
  var player = story()
  for _ in letter..'D' { player.back() }
  player.skip()
  player
}
