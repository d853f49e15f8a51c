// Draws frames with SIMD.

part blending

import cpu/simd512
import ./edge { Edge, Front }
import ./mask { white }
import ./plain

// This many pixels are tested together, and just copied if they are all clear of the edge.
const strip = 32

// If `out` already has this transition's frame for the front `shown`, then the strips that are on
// the same side of the edge in both frames aren't touched. That saves most of the memory traffic.
pub simd fn draw(
  edge: Edge,
  levels: [u16],
  from: [u8],
  to: [u8],
  edit out: [u8],
  shown: Front? = none,
) {
  require from.size == levels.size * 4, to.size == from.size, out.size == from.size
  tested claim if shown is some(front) {
    if plain.is_frame(Edge { ..edge, front }, levels, from, to, old out) {
      plain.is_frame(edge, levels, from, to, out)
    }
  } else {
    plain.is_frame(edge, levels, from, to, out)
  }

  claim never allocates

  begun_below = shown else white + 1
  finished_up_to = (shown else 0) - edge.width
  ramp = Ramp.of(edge)
  simd512.enable()

  var at: Size = 0
  while at + strip <= levels.size {
    (darkest, lightest) = extremes(levels, at)
    if darkest >= edge.front {
      if darkest < begun_below { copy_strip(from, at, edit out) }
    } else if lightest <= edge.front - edge.width {
      if lightest > finished_up_to { copy_strip(to, at, edit out) }
    } else if edge.strength == 0 {
      fade_strip(ramp.covers(levels, at), from, to, at, edit out)
    } else {
      tint_strip(ramp, ramp.covers(levels, at), from, to, at, edit out)
    }

    at += strip
  }

  if at < levels.size {
    draw_leftovers(ramp, levels[at..], from[at * 4..], to[at * 4..], edit out[at * 4..])
  }
}

// Pads the last few pixels out to a whole strip.
simd fn draw_leftovers(ramp: Ramp, levels: [u16], from: [u8], to: [u8], edit out: [u8]) {
  require levels.size < strip
  require from.size == levels.size * 4, to.size == from.size, out.size == from.size

  var grays = [u16(0); strip], blended = [u8(0); strip * 4]
  var before = [u8(0); strip * 4], after = [u8(0); strip * 4]
  grays[..levels.size].copy_from(levels)
  before[..out.size].copy_from(from)
  after[..out.size].copy_from(to)
  tint_strip(ramp, ramp.covers(grays, 0), before, after, 0, edit blended)
  out.copy_from(blended[..out.size])
}

inline fn extremes(levels: [u16], at: Size) -> (u16, u16) {
  require at + strip <= levels.size

  var darkest: u16 = white, lightest: u16 = 0
  for k in 0..strip {
    darkest = min(darkest, levels[at + k])
    lightest = max(lightest, levels[at + k])
  }

  (darkest, lightest)
}

inline fn copy_strip(source: [u8], at: Size, edit out: [u8]) {
  require (at + strip) * 4 <= source.size, out.size == source.size

  for k in 0..strip * 4 { out[at * 4 + k] = source[at * 4 + k] }
}
