// Resizes a mask, by shrinking it (shrinking.stet) and then stretching it (stretching.stet).

part of mask

// Fits an artist's mask to the screen. It's averaged along a side that shrinks, so that every pixel
// counts, and stretched along one that grows.
pub fn Mask.resized(self, extent: Extent) -> Mask {
  claim result.extent == extent
  claim if only_shrinks(@extent, extent) { result.is_average_of(self) }

  least = Extent {
    width: min(@extent.width, extent.width),
    height: min(@extent.height, extent.height),
  }

  if least == @extent { return @stretched(extent) }
  shrunk = @shrunk(least)
  if least == extent { shrunk } else { shrunk.stretched(extent) }
}

// True if a side shrinks, and neither grows.
spec fn only_shrinks(from: Extent, to: Extent) -> Bool {
  to != from and to.width <= from.width and to.height <= from.height
}
