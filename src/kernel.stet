// Draws frames with SIMD. A mask's outline says which strips are on the edge and need blending,
// which are clear of it and can be copied, and which are right already.

part blending, proofs/lanes, proofs/strips

import masks { clear_first_set_bit, first_set_bit }
import parallel
import cpu/simd512
import ./edge_numbers { Edge, Front, Share, Width }
import ./mask { white }
import ./outline { Block, block_size, strip }
import ./plain

// What a frame is drawn from. `blocks` has to be the outline of `levels`.
pub data Sources { levels: [u16], blocks: [Block], from: [u8], to: [u8] }
  where from.size == levels.size * 4
    and to.size == from.size
    and blocks.size == levels.size.ceil_div(block_size)

// One core takes this many blocks at a time. Any more, and a u16 couldn't number their pixels.
const batch = 32
const batch_size = batch * block_size

expect batch_size <= 1 << 16

const strip_bytes = strip * 4
const block_bytes = block_size * 4

// Draws a frame on the caller's thread. No running code passes `shown`. It's here for the proof
// that `draw_in_parallel` is the same as this, which has to cover a redraw as well as a whole
// frame.
pub fn draw(edge: Edge, sources: Sources, edit out: [u8], shown: Front? = none) {
  require out.size == sources.from.size
  proved require sources.is_outlined()
  claim if sources.show(edge, shown, old out) { sources.give(edge, out) }
  claim never panics
  claim never allocates

  ramp = Ramp.of(edge)
  for number in 0..sources.blocks.size.ceil_div(batch) {
    invariant every at in 0..min(number * batch_size * 4, out.size) {
      if sources.is_as_shown(edge, shown, at, (old out)[at]) { out[at] == sources.byte(edge, at) }
    }

    invariant every at in number * batch_size * 4..out.size { out[at] == (old out)[at] }

    draw_batch(
      edge,
      ramp,
      sources.batch(number),
      edit out.chunk_up_to(number, batch_size * 4),
      shown,
    )
  }
}

// Draws a frame on all cores. Starting their threads allocates.
//
// If `out` already has this transition's frame for the front `shown`, then the strips that are on
// the same side of the edge in both frames aren't touched. That saves most of the memory traffic.
pub fn draw_in_parallel(edge: Edge, sources: Sources, edit out: [u8], shown: Front?) {
  require out.size == sources.from.size
  proved require sources.is_outlined()
  claim if sources.show(edge, shown, old out) { sources.give(edge, out) }
  claim never panics
  claim same as draw

  ramp = Ramp.of(edge)
  parallel.each_index(sources.blocks.size.ceil_div(batch), number => {
    invariant out == draw.after(number).out
    invariant every at in 0..min(number * batch_size * 4, out.size) {
      if sources.is_as_shown(edge, shown, at, (old out)[at]) { out[at] == sources.byte(edge, at) }
    }

    invariant every at in number * batch_size * 4..out.size { out[at] == (old out)[at] }

    draw_batch(
      edge,
      ramp,
      sources.batch(number),
      edit out.chunk_up_to(number, batch_size * 4),
      shown,
    )
  })
}

pub spec fn Sources.is_outlined(self) -> Bool { outline.describes(@blocks, @levels) }

// True if the buffer has the frame for the front `shown`, or if nothing is said of what it has.
pub spec fn Sources.show(self, edge: Edge, shown: Front?, frame: [u8]) -> Bool {
  require frame.size == @from.size

  if shown is some(front) { @give(Edge { ..edge, front }, frame) } else { true }
}

pub spec fn Sources.give(self, edge: Edge, frame: [u8]) -> Bool {
  require frame.size == @from.size

  plain.is_frame(edge, @levels, @from, @to, frame)
}

inline fn Sources.batch(self, number: Size) -> Sources {
  require number < @blocks.size.ceil_div(batch)
  claim if @is_outlined() { result.is_outlined() }

  Sources {
    levels: @levels.chunk_up_to(number, batch_size),
    blocks: @blocks.chunk_up_to(number, batch),
    from: @from.chunk_up_to(number, batch_size * 4),
    to: @to.chunk_up_to(number, batch_size * 4),
  }
}

simd fn draw_batch(edge: Edge, ramp: Ramp, sources: Sources, edit out: [u8], shown: Front?) {
  require sources.blocks.size <= batch, out.size == sources.from.size
  proved require ramp.edge == edge, sources.is_outlined()
  claim every at in 0..out.size {
    if sources.is_as_shown(edge, shown, at, (old out)[at]) { out[at] == sources.byte(edge, at) }
  }

  claim never panics

  simd512.enable()
  var starts = [u16(0); batch * 64 + lookahead], count: Size = 0
  for number, block in sources.blocks {
    invariant every start in starts[..count] { start + strip <= sources.levels.size }
    invariant every at in number * block_bytes..out.size { out[at] == (old out)[at] }
    invariant every at in 0..min(number * block_bytes, sources.levels.size / strip * strip_bytes) {
      if sources.is_as_shown(edge, shown, at, (old out)[at]) {
        out[at] == sources.byte(edge, at) or is_listed(starts[..count], at / strip_bytes)
      }
    }

    first = number * block_size
    to_blend = copy_block(edge, block, first, sources, edit out, shown)
    if to_blend != 0 {
      spec (listed, before) = (starts[..count], count)
      count += list_strips(to_blend, first, edit starts[count..count + 64])
      proof lists_join(listed, starts[before..count])
    }
  }

  // What follows the last strip is read ahead, so it has to be inside the picture.
  starts[count] = 0
  if count > 0 { blend(ramp, starts[..count + lookahead], sources, edit out) }
  if sources.levels.size % strip > 0 { blend_leftovers(ramp, sources, edit out) }
}

// Copies the strips of a block that have come clear of the edge, and returns those to be blended.
inline fn copy_block(
  edge: Edge,
  block: Block,
  first: Size,
  sources: Sources,
  edit out: [u8],
  shown: Front?,
) -> u64 {
  require out.size == sources.from.size, first <= sources.levels.size
  proved require sources.is_outlined(), first % block_size == 0
  proved require sources.blocks.get(first / block_size) == block
  claim every k in 0..64 {
    if has_bit(result, k) { first + (k + 1) * strip <= sources.levels.size }
  }

  claim every at in 0..out.size {
    if at / block_bytes != first / block_size { out[at] == (old out)[at] }
  }

  claim every at in first * 4
      ..min(first * 4 + block_bytes, sources.levels.size / strip * strip_bytes) {
    if sources.is_as_shown(edge, shown, at, (old out)[at]) {
      out[at] == sources.byte(edge, at) or has_bit(result, at / strip_bytes % 64)
    }
  } by {
    sides_are_true(edge, sources, at)
    if shown is some(front) { sides_are_true(Edge { ..edge, front }, sources, at) }
  }

  whole_strips = (sources.levels.size - first) / strip
  present = if whole_strips < 64 { (u64(1) << whole_strips) - 1 } else { u64.max_value() }
  prove every k in 0..64 { has_bit(present, k) == (k < whole_strips) }
  now = sides(block, edge.front, edge.width)
  before = if shown is some(front) { sides(block, front, edge.width) } else { unknown }

  to_blend = present & now.begun & now.unfinished
  undone = present & before.begun & ~now.begun
  finished = present & before.unfinished & ~now.unfinished
  if (undone | finished).count_ones() <= few_copies { return to_blend | undone | finished }
  copy_strips(undone, first, sources.from, edit out)
  copy_strips(finished, first, sources.to, edit out)
  to_blend
}

// Blending gives the same bytes as copying, and for a few strips is quicker than stopping to copy.
const few_copies = 8

// Each has a bit for the strips of a block in which some pixel may be in that state.
data Sides { begun: u64, unfinished: u64 }

const unknown = Sides { begun: u64.max_value(), unfinished: u64.max_value() }

inline fn sides(block: Block, front: Front, width: Width) -> Sides {
  // Softening rounds the phases below 10 down to nothing.
  Sides {
    begun: block.reaching_down_to(front - (10 * width).ceil_div(256)),
    unfinished: block.reaching_up_to(front - width + 1),
  }
}

inline fn copy_strips(strips: u64, first: Size, source: [u8], edit out: [u8]) {
  require out.size == source.size
  proved require first % block_size == 0
  claim every i in 0..out.size {
    out[i]
      == if has_bit(strips, i / strip_bytes - first / strip) { source[i] } else { (old out)[i] }
  }

  var left = strips
  while left != 0 {
    decreases left
    invariant every k in 0..64 {
      if has_bit(left, k) { has_bit(strips, k) }
    }

    invariant every i in 0..out.size {
      k = i / strip_bytes - first / strip
      out[i] == if has_bit(strips, k) and not has_bit(left, k) { source[i] } else { (old out)[i] }
    }

    at = (first + first_set_bit(left) * strip) * 4
    out[at..at + strip * 4].copy_from(source[at..at + strip * 4])
    left = clear_first_set_bit(left)
  }
}

// Writes each strip's first pixel, and returns how many there are. It goes eight strips at a time,
// with no branch to mispredict, and may leave other numbers after them.
inline fn list_strips(strips: u64, first: Size, edit starts: [u16]) -> Size {
  require starts.size == 64, first + block_size <= 1 << 16
  proved require first % strip == 0
  claim result <= 64
  claim every start in starts[..result] { is_start_of(strips, first, start) }
  claim every k in 0..64 {
    if has_bit(strips, k) { is_listed(starts[..result], first / strip + k) }
  }

  var count: Size = 0
  for byte in 0..8 {
    invariant count <= byte * 8

    bits = u8.wrap(strips >> (byte * 8))
    spec (listed, before) = (starts[..count], count)
    count += list_eight(bits, first + byte * 8 * strip, edit starts[count..count + 8])
    proof lists_join(listed, starts[before..count])
    prove every k in 0..8 { has_bit(bits, k) == has_bit(strips, byte * 8 + k) }
  }

  count
}

inline fn list_eight(strips: u8, first: Size, edit starts: [u16]) -> Size {
  require starts.size == 8, first + 8 * strip <= 1 << 16
  proved require first % strip == 0
  claim result <= 8
  claim every i in 0..result { is_start_of(strips, first, starts[i]) } by {
    offsets_list_strips(strips)
  }

  claim every k in 0..8 {
    if has_bit(strips, k) { is_listed(starts[..result], first / strip + k) }
  } by {
    prove if has_bit(strips, k) { starts[..result][bits_below(strips, k)] == first + k * strip }
  }

  for k in 0..8 { starts[k] = offsets[strips][k] +% u16(first) }
  strips.count_ones()
}

// For each set of eight strips, their first pixels.
const offsets = offset_table()

fn offset_table() -> [[u16; 8]; 256] {
  var table = [[u16(0); 8]; 256]
  for bits in 0..256 {
    var count = 0
    for bit in 0..8 {
      if (bits >> bit) & 1 == 1 {
        table[bits][count] = u16(bit * strip)
        count += 1
      }
    }
  }

  table
}

// A strip is fetched into the cache this many strips before it's blended.
const lookahead = 16

// Blends the strips at all but the last `lookahead` of these pixels.
simd fn blend(ramp: Ramp, starts: [u16], sources: Sources, edit out: [u8]) {
  require out.size == sources.from.size
  claim every at in 0..out.size {
    out[at] == sources.byte(ramp.edge, at)
      or out[at] == (old out)[at]
        and not is_listed(starts[..starts.size - lookahead], at / strip_bytes)
  }

  simd512.enable()
  Sources { levels, from, to, .. } = sources
  for at in starts[..lookahead] { prefetch(at, sources, out) }

  // Covers take long to work out, so each strip's are begun while the one before it is blended.
  var covers = ramp.covers(levels, starts[0])

  // These loops differ in one call, so that the tint is tested once and not for every strip. That's
  // for speed: a single loop runs about 1% more instructions with AVX2.
  if ramp.strength == 0 {
    for i in 0..starts.size - lookahead {
      invariant every k in 0..strip { covers[k] == plain.cover(ramp.edge, levels[starts[i] + k]) }
      invariant every at in 0..out.size {
        out[at] == sources.byte(ramp.edge, at)
          or out[at] == (old out)[at] and not is_listed(starts[..i], at / strip_bytes)
      }

      prefetch(starts[i + lookahead], sources, out)
      next = ramp.covers(levels, starts[i + 1])
      fade_strip(ramp, covers, from, to, starts[i], edit out)
      covers = next
    }
  } else {
    for i in 0..starts.size - lookahead {
      invariant every k in 0..strip { covers[k] == plain.cover(ramp.edge, levels[starts[i] + k]) }
      invariant every at in 0..out.size {
        out[at] == sources.byte(ramp.edge, at)
          or out[at] == (old out)[at] and not is_listed(starts[..i], at / strip_bytes)
      }

      prefetch(starts[i + lookahead], sources, out)
      next = ramp.covers(levels, starts[i + 1])
      tint_strip(ramp, covers, from, to, starts[i], edit out)
      covers = next
    }
  }
}

inline fn prefetch(at: Size, sources: Sources, out: [u8]) {
  sources.levels.prefetch(at)
  for half in 0..2 {
    sources.from.prefetch(at * 4 + half * 64)
    sources.to.prefetch(at * 4 + half * 64)
    out.prefetch(at * 4 + half * 64)
  }
}

// Pads the last few pixels out to a whole strip.
simd fn blend_leftovers(ramp: Ramp, sources: Sources, edit out: [u8]) {
  require out.size == sources.from.size
  claim every at in 0..out.size {
    out[at]
      == if at / strip_bytes < sources.levels.size / strip {
        (old out)[at]
      } else {
        sources.byte(ramp.edge, at)
      }
  }

  count = sources.levels.size % strip
  var levels = [u16(0); strip], blended = [u8(0); strip * 4]
  var from = [u8(0); strip * 4], to = [u8(0); strip * 4]
  levels[..count].copy_from(sources.levels.last_items(count))
  from[..count * 4].copy_from(sources.from.last_items(count * 4))
  to[..count * 4].copy_from(sources.to.last_items(count * 4))
  tint_strip(ramp, ramp.covers(levels, 0), from, to, 0, edit blended)
  out.last_items(count * 4).copy_from(blended[..count * 4])
}
