// A rough summary of a mask, which says where an edge is without reading the mask's pixels.

import masks { Lane64, bitmask_x64 }
import ./mask { white }

// The pixels whose levels fill one cache line. They're drawn or left alone together.
pub const strip = 32
pub const block_size = 64 * strip

// The high bytes of the darkest and the lightest level in each of 64 strips. Those that the mask
// doesn't fill are 0.
pub data Block { darkest: [u8; 64] = [0; 64], lightest: [u8; 64] = [0; 64] }

// True if each whole strip's levels lie within the range that its block gives for it.
pub spec fn describes(blocks: [Block], levels: [u16]) -> Bool {
  blocks.size == levels.size.ceil_div(block_size) and every at in 0..levels.size / strip * strip {
    blocks[at / block_size].allows(at / strip % 64, levels[at])
  }
}

pub spec fn Block.allows(self, number: Lane64, level: u16) -> Bool {
  @darkest[number] <= level / 256 <= @lightest[number]
}

pub fn of(levels: [u16]) -> List<Block> {
  claim result.size == levels.size.ceil_div(block_size)
  claim describes(result, levels)

  var blocks = List.filled(levels.size.ceil_div(block_size), Block {})
  blocks.parallel_chunks(32, (first, edit some_blocks) => {
    for at, edit block in some_blocks {
      invariant every pixel in first * block_size
          ..min((first + at) * block_size, levels.size / strip * strip) {
        some_blocks[pixel / block_size - first].allows(pixel / strip % 64, levels[pixel])
      }

      block.measure(levels.chunk_up_to(first + at, block_size))
    }
  })

  blocks
}

simd fn Block.measure(edit self, levels: [u16]) {
  require levels.size <= block_size
  claim every at in 0..levels.size / strip * strip { @allows(at / strip, levels[at]) }

  for number in 0..levels.size / strip {
    var darkest: u16 = white, lightest: u16 = 0
    for k in 0..strip {
      darkest = min(darkest, levels[number * strip + k])
      lightest = max(lightest, levels[number * strip + k])
    }

    (@darkest[number], @lightest[number]) = (u8(darkest >> 8), u8(lightest >> 8))
  }
}

// Has a bit for each strip that may hold a level of at most `limit`.
pub inline fn Block.reaching_down_to(self, limit: Int) -> u64 {
  claim every k in 0..64 { has_bit(result, k) == (Int(@darkest[k]) * 256 <= limit) }

  if limit < 0 { return 0 }
  high_byte = u8(min(limit, white) >> 8)
  bitmask_x64(k => @darkest[k] <= high_byte)
}

// Has a bit for each strip that may hold a level of at least `limit`.
pub inline fn Block.reaching_up_to(self, limit: Int) -> u64 {
  claim every k in 0..64 {
    has_bit(result, k) == (Int(@lightest[k]) * 256 + 255 >= limit)
  }

  if limit > white { return 0 }
  high_byte = u8(max(limit, 0) >> 8)
  bitmask_x64(k => @lightest[k] >= high_byte)
}
