// Draws frames with SIMD. A mask's outline says which strips are on the edge and need blending,
// which are clear of it and can be copied, and which are right already.

part blending

import masks { clear_first_set_bit, first_set_bit }
import parallel
import cpu/simd512
import ./edge { Edge, Front, Width }
import ./mask { white }
import ./outline { Block, block_size, strip }
import ./plain

// What a frame is drawn from. `blocks` has to be the outline of `levels`.
pub data Sources { levels: [u16], blocks: [Block], from: [u8], to: [u8] }
  where from.size == levels.size * 4
    and to.size == from.size
    and blocks.size == levels.size.ceil_div(block_size)

// One core takes this many blocks at a time.
const batch = 16
const batch_size = batch * block_size

// If `out` already has this transition's frame for the front `shown`, then the strips that are on
// the same side of the edge in both frames aren't touched. That saves most of the memory traffic.
pub fn draw(edge: Edge, sources: Sources, edit out: [u8], shown: Front? = none) {
  require out.size == sources.from.size
  tested claim if sources.blocks == outline.of(sources.levels) {
    if shown is some(front) {
      if sources.give(Edge { ..edge, front }, old out) { sources.give(edge, out) }
    } else {
      sources.give(edge, out)
    }
  }

  claim never allocates

  ramp = Ramp.of(edge)
  for number in 0..sources.blocks.size.ceil_div(batch) {
    draw_batch(
      edge,
      ramp,
      sources.batch(number),
      edit out.chunk_up_to(number, batch_size * 4),
      shown,
    )
  }
}

// The same, on all cores. Starting their threads allocates.
pub fn draw_in_parallel(edge: Edge, sources: Sources, edit out: [u8], shown: Front?) {
  require out.size == sources.from.size
  tested claim same as draw

  ramp = Ramp.of(edge)
  parallel.each_index(sources.blocks.size.ceil_div(batch), number => {
    draw_batch(
      edge,
      ramp,
      sources.batch(number),
      edit out.chunk_up_to(number, batch_size * 4),
      shown,
    )
  })
}

spec fn Sources.give(self, edge: Edge, frame: [u8]) -> Bool {
  plain.is_frame(edge, @levels, @from, @to, frame)
}

inline fn Sources.batch(self, number: Size) -> Sources {
  Sources {
    levels: @levels.chunk_up_to(number, batch_size),
    blocks: @blocks.chunk_up_to(number, batch),
    from: @from.chunk_up_to(number, batch_size * 4),
    to: @to.chunk_up_to(number, batch_size * 4),
  }
}

simd fn draw_batch(edge: Edge, ramp: Ramp, sources: Sources, edit out: [u8], shown: Front?) {
  require sources.blocks.size <= batch, out.size == sources.from.size

  simd512.enable()
  var starts = [u16(0); batch * 64 + lookahead], count: Size = 0
  for number, block in sources.blocks {
    first = number * block_size
    whole_strips = (sources.levels.size - first) / strip
    present = if whole_strips < 64 { (u64(1) << whole_strips) - 1 } else { u64.max_value() }
    now = sides(block, edge.front, edge.width)
    before = if shown is some(front) { sides(block, front, edge.width) } else { unknown }

    each_strip(
      present & before.begun & ~now.begun,
      first,
      at => copy_strip(sources.from, at, edit out),
    )
    each_strip(
      present & before.unfinished & ~now.unfinished,
      first,
      at => copy_strip(sources.to, at, edit out),
    )
    each_strip(present & now.begun & now.unfinished, first, at => {
      starts[count] = u16(at)
      count += 1
    })
  }

  if count > 0 { blend(ramp, starts[..count + lookahead], sources, edit out) }
  if sources.levels.size % strip > 0 { blend_leftovers(ramp, sources, edit out) }
}

// Each has a bit for the strips of a block in which some pixel may be in that state.
data Sides { begun: u64, unfinished: u64 }

const unknown = Sides { begun: u64.max_value(), unfinished: u64.max_value() }

inline fn sides(block: Block, front: Front, width: Width) -> Sides {
  // Softening rounds the phases below 10 down to nothing.
  Sides {
    begun: block.reaching_down_to(front - (10 * width).ceil_div(256)),
    unfinished: block.reaching_up_to(front - width + 1),
  }
}

inline fn each_strip(strips: u64, first: Size, visit: fn(Size)) {
  var left = strips
  while left != 0 {
    decreases left

    visit(first + first_set_bit(left) * strip)
    left = clear_first_set_bit(left)
  }
}

inline fn copy_strip(source: [u8], at: Size, edit out: [u8]) {
  require (at + strip) * 4 <= source.size, out.size == source.size

  for k in 0..strip * 4 { out[at * 4 + k] = source[at * 4 + k] }
}

// A strip is fetched into the cache this many strips before it's blended.
const lookahead = 8

// Blends the strips at all but the last `lookahead` of these pixels.
simd fn blend(ramp: Ramp, starts: [u16], sources: Sources, edit out: [u8]) {
  require out.size == sources.from.size

  simd512.enable()
  Sources { levels, from, to, .. } = sources
  if ramp.strength == 0 {
    for i in 0..starts.size - lookahead {
      prefetch(starts[i + lookahead], sources, out)
      fade_strip(ramp.covers(levels, starts[i]), from, to, starts[i], edit out)
    }
  } else {
    for i in 0..starts.size - lookahead {
      prefetch(starts[i + lookahead], sources, out)
      tint_strip(ramp, ramp.covers(levels, starts[i]), from, to, starts[i], edit out)
    }
  }
}

inline fn prefetch(at: Size, sources: Sources, out: [u8]) {
  sources.levels.prefetch(at)
  for half in 0..2 {
    sources.from.prefetch(at * 4 + half * 64)
    sources.to.prefetch(at * 4 + half * 64)
    out.prefetch(at * 4 + half * 64)
  }
}

// Pads the last few pixels out to a whole strip.
simd fn blend_leftovers(ramp: Ramp, sources: Sources, edit out: [u8]) {
  require out.size == sources.from.size

  count = sources.levels.size % strip
  var levels = [u16(0); strip], blended = [u8(0); strip * 4]
  var from = [u8(0); strip * 4], to = [u8(0); strip * 4]
  levels[..count].copy_from(sources.levels.last_items(count))
  from[..count * 4].copy_from(sources.from.last_items(count * 4))
  to[..count * 4].copy_from(sources.to.last_items(count * 4))
  tint_strip(ramp, ramp.covers(levels, 0), from, to, 0, edit blended)
  out.last_items(count * 4).copy_from(blended[..count * 4])
}
