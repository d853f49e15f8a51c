// Shrinks a mask, by averaging all that each new pixel covers.
//
// Along each side, an old pixel is as many units long as there are new pixels, and a new pixel as
// many as there are old ones. Every overlap is then a whole number, so the sums are exact. A new
// pixel's area is the old mask's, which is at most 2^46, so its sum stays below 2^62.

part of mask

fn Mask.shrunk(self, extent: Extent) -> Mask {
  require extent.width <= @extent.width, extent.height <= @extent.height

  columns = List.filled_by(extent.width, x => Cover.at(x, extent.width, @extent.width))
  grays = in_bands(extent, (top, edit band) => {
    for y in 0..band.size / extent.width {
      sums = @column_sums(Cover.at(top + y, extent.height, @extent.height))
      average_columns(sums, columns, @extent.area(), edit band.chunk(y, extent.width))
    }
  })

  Mask.outlined(extent, grays)
}

// The rows or columns of the source that a new one covers. Those between the first and the last are
// covered whole.
data Cover { first: u32, last: u32, first_part: u32, last_part: u32, whole: u32 }

fn Cover.at(index: Size, count: Side, source_count: Side) -> Cover {
  (start, end) = (index * source_count, (index + 1) * source_count)
  (first, last) = (start / count, (end - 1) / count)
  Cover {
    first: u32(first),
    last: u32(last),
    first_part: u32((first + 1) * count - start),
    last_part: u32(end - last * count),
    whole: u32(count),
  }
}

inline fn Cover.part(self, at: Int) -> u32 {
  if at == @first { @first_part } else if at == @last { @last_part } else { @whole }
}

fn Mask.column_sums(self, rows: Cover) -> List<Int> {
  var sums = List.filled(@extent.width, 0)
  for y in Int(rows.first)..Int(rows.last) + 1 { add_row(@row(y), rows.part(y), edit sums) }

  sums
}

simd fn add_row(levels: [u16], part: u32, edit sums: [Int]) {
  require levels.size == sums.size

  for x in 0..sums.size { sums[x] += Int(levels[x]) * part }
}

fn average_columns(sums: [Int], columns: [Cover], area: Size, edit out: [u16]) {
  require columns.size == out.size

  for x, cover in columns {
    var sum = 0
    for at in Int(cover.first)..Int(cover.last) + 1 { sum += sums[at] * cover.part(at) }

    out[x] = u16((sum + area / 2) / area)
  }
}
