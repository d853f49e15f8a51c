// What the scripts in test/ and the tests in src/ check their answers with. The package
// doesn't use these.

import crc
import ./edge_numbers { Edge }
import ./mask { Mask }
import ./picture { Picture, Problem }
import ./plain

pub data Wrong { what: Text }

// A script's `expect`.
pub fn check(what: Str, holds: Bool) {
  if not holds { fail Wrong { what } }
}

// What a call is refused with, in the words that a game would show.
pub fn refusal<T>(call: fn() -> T fails Problem) -> Text {
  _ = call() catch problem { return "{problem}" }
  "accepted"
}

pub fn plain_frame(edge: Edge, mask: Mask, from: Picture, to: Picture) -> Picture {
  var rgba = List.filled(from.rgba().size, u8(0))
  plain.draw(edge, mask.levels(), from.rgba(), to.rgba(), edit rgba)
  Picture.of_rgba(from.extent, rgba)
}

pub fn checksum(mask: Mask) -> u32 {
  crc.crc32(0, mask.levels().flat_map(level => level.le_bytes()))
}
