// Why a strip that's clear of the edge can be copied or left alone, and why none is left unlisted.

part of kernel

// The plain version's byte at this place in the frame.
spec fn Sources.byte(self, edge: Edge, at: Int) -> u8 {
  require 0 <= at < @from.size

  plain.byte(edge, plain.cover(edge, @levels[at / 4]), at % 4, @from[at], @to[at])
}

// True if a byte is what `shown` says that it is.
spec fn Sources.is_as_shown(self, edge: Edge, shown: Front?, at: Int, byte: u8) -> Bool {
  require 0 <= at < @from.size

  if shown is some(front) { byte == @byte(Edge { ..edge, front }, at) } else { true }
}

proof fn sides_are_true(edge: Edge, sources: Sources, at: Size) {
  require sources.is_outlined(), at < sources.levels.size / strip * strip_bytes

  spec found = sides(sources.blocks[at / block_bytes], edge.front, edge.width)
  claim has_bit(found.begun, at / strip_bytes % 64) or sources.byte(edge, at) == sources.from[at]
  claim has_bit(found.unfinished, at / strip_bytes % 64) or sources.byte(edge, at) == sources.to[at]

  level = sources.levels[at / 4]
  clear_of_the_edge(edge, level, at % 4, sources.from[at], sources.to[at])
}

proof fn clear_of_the_edge(edge: Edge, level: u16, channel: plain.Channel, from: u8, to: u8) {
  spec byte = plain.byte(edge, plain.cover(edge, level), channel, from, to)
  claim if level > edge.front - (10 * edge.width).ceil_div(256) { byte == from }
  claim if level <= edge.front - edge.width { byte == to }

  prove if level > edge.front - (10 * edge.width).ceil_div(256) { plain.compare(edge, level) < 10 }
}

// True if the strip with this number is among these first pixels.
spec fn is_listed(starts: [u16], number: Int) -> Bool {
  any i in 0..starts.size { starts[i] == number * strip }
}

proof fn lists_join(a: [u16], b: [u16]) {
  claim every number in 0..1 << 16 {
    if is_listed(a, number) or is_listed(b, number) { is_listed(a + b, number) }
  }
}

// True if each of these strips has its first pixel in the row, after those of the ones before it.
spec fn lists_strips(row: [u16; 8], bits: u8) -> Bool {
  every bit in 0..8 {
    if has_bit(bits, bit) { row[bits_below(bits, bit)] == bit * strip }
  }
}

spec fn bits_below(bits: u8, bit: Int) -> Int {
  require 0 <= bit <= 8
  claim 0 <= result <= bit
  claim if bit == 8 { result == bits.count_ones() }
  claim if has_bit(bits, bit) { result < bits.count_ones() }

  u8(bits % (1 << bit)).count_ones()
}

proof fn offsets_list_strips(strips: u8) {
  // Each of the table's 256 rows is checked on its own.
  claim lists_strips(offsets[strips], strips) by { cases strips }
  claim every i in 0..strips.count_ones() { is_start_of(strips, 0, offsets[strips][i]) } by {
    cases strips
  }
}

// True if this is the first pixel of one of these strips, which are numbered from the pixel
// `first`.
spec fn is_start_of(strips: u64, first: Int, pixel: Int) -> Bool {
  pixel >= first and (pixel - first) % strip == 0 and has_bit(strips, (pixel - first) / strip)
}
