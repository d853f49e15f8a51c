// Why sorting and counting both find each pixel's rank, in src/ties.stet.

part of mask

proof fn sorting_keeps_the_keys(unsorted: [Ranked], sorted: [Ranked], keys: [Int]) {
  require is_permutation(sorted, unsorted), unsorted.size == keys.size
  require every at in 0..keys.size { unsorted[at].at == at and unsorted[at].key == keys[at] }
  claim every pixel in sorted { pixel.at < keys.size and pixel.key == keys[pixel.at] }
  claim every at in 0..keys.size {
    any i in 0..sorted.size { sorted[i].at == at }
  } by {
    prove sorted.has(unsorted[at])
  }

  claim every limit in 0..=1 << 32 {
    darker_than(keys, limit) == sorted.count(pixel => pixel.key < limit)
  } by {
    prove darker_than(keys, limit) == unsorted.count(pixel => pixel.key < limit)
  }
}

proof fn sorted_place_is_a_count(pixels: [Ranked], place: Int, limit: Int) {
  require pixels.sorted((a, b) => a.key < b.key), 0 <= place <= pixels.size
  require place == 0 or pixels[place - 1].key < limit
  require place == pixels.size or pixels[place].key >= limit
  claim pixels.count(pixel => pixel.key < limit) == place

  prove pixels[..place].count(pixel => pixel.key < limit) == place
  prove pixels[place..].count(pixel => pixel.key < limit) == 0
}
