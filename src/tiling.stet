// Cuts the work of making a mask into bands of rows for the cores, and those into square tiles.

part of mask

// Paper and ink are made in square tiles of this side.
const tile_side = 16

type Tile = [[u16; tile_side]; tile_side]

// The center of each of a tile's rows or columns.
const pixel_centers: [F64; tile_side] = [
  0.5, 1.5, 2.5, 3.5, 4.5, 5.5, 6.5, 7.5, 8.5, 9.5, 10.5, 11.5, 12.5, 13.5, 14.5, 15.5,
]

// Makes a mask's levels on all cores. `fill` gets some whole rows, and the number of the first.
fn in_bands(extent: Extent, fill: pure fn(Size, edit [u16])) -> List<u16> {
  claim result.size == extent.area()

  // Paper needs every band to start on a row of tiles.
  rows = 16_384.ceil_div(extent.width).round_up(tile_side)
  var grays = List.filled(extent.area(), u16(0))
  grays.parallel_chunks(
    rows * extent.width,
    (start, edit band) => fill(start / extent.width, edit band),
  )
  grays
}

// `fill` gets a tile's left and top. Tiles may hang over the picture's edge.
fn in_tiles(extent: Extent, fill: pure fn(Size, Size, edit Tile)) -> List<u16> {
  claim result.size == extent.area()

  in_bands(extent, (top, edit band) => {
    var tile = [[u16(0); tile_side]; tile_side]
    rows = band.size / extent.width
    for y in 0..rows by tile_side {
      for x in 0..extent.width by tile_side {
        fill(x, top + y, edit tile)
        for row in 0..min(tile_side, rows - y) {
          at = (y + row) * extent.width + x
          if x + tile_side <= extent.width {
            band[at..at + tile_side].copy_from(tile[row])
          } else {
            band[at..at + extent.width - x].copy_from(tile[row][..extent.width - x])
          }
        }
      }
    }
  })
}
