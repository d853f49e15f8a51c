// Gray masks, which say in what order the pixels of a scene change.

pub module  // Wrappers for other languages need this. See AGENTS.md.

part ink, lattice, paper, shapes, tiling
part combining, rebalancing, resizing, shrinking, stretching, ties
part proofs/averages, proofs/pace, proofs/ranks

import parallel
import random
import shading { Vec2, noise, vec2 }
import cpu/simd512
import ./edge { Fraction }
import ./outline { Block, block_size }
import ./picture { Extent, Problem, Side }

// The level of the pixels that change last. Masks have 16 bits, since with 8 a sweep across a wide
// screen would move in visible bands.
internal const white = 65_535

// A gray picture that says in what order a scene's pixels change, from the darkest to the lightest.
// Copies of a Mask share their levels.
pub type Mask { pub readonly extent: Extent, grays: Frozen<List<u16>>, blocks: Frozen<List<Block>> }
  where grays.value.size == extent.area()
    and blocks.value.size == extent.area().ceil_div(block_size)
  claim outline.describes(@blocks.value, @grays.value)

pub Mask is Equal

// An artist's mask, from a byte for each pixel, in rows from the top left.
pub fn Mask.of_gray8(extent: Extent, grays: [u8]) -> Mask fails Problem {
  claim succeeds == (grays.size == extent.width * extent.height)
  claim if succeeds {
    result.extent == extent and every at, gray in grays { result.levels()[at] == gray * 257 }
  }

  Mask.of_gray16(extent, grays.map(gray => u16(gray) * 257))
}

// An artist's mask, from a 16-bit level for each pixel, in rows from the top left.
pub fn Mask.of_gray16(extent: Extent, take grays: List<u16>) -> Mask fails Problem {
  claim succeeds == (old grays.size == extent.width * extent.height)
  claim if succeeds { result.extent == extent and result.levels() == old grays }

  if grays.size != extent.area() { fail :wrong_length(extent.area(), grays.size) }
  Mask.outlined(extent, grays)
}

// Each pixel's level, from 0 for black to 65,535 for white.
pub fn Mask.levels(self) -> [u16] { @grays.value }

fn Mask.row(self, y: Size) -> [u16] { @levels()[y * @extent.width..(y + 1) * @extent.width] }

internal fn Mask.outline(self) -> [Block] { @blocks.value }

fn Mask.outlined(extent: Extent, take grays: List<u16>) -> Mask {
  require grays.size == extent.area()
  claim result.extent == extent and result.levels() == old grays

  blocks = outline.of(grays)
  Mask { extent, grays: Frozen.of(grays), blocks: Frozen.of(blocks) }
}
