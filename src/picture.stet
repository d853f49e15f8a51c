// Pictures, their sizes, and what can be wrong with either.

pub module  // Wrappers for other languages need this. See AGENTS.md.

// A width or a height, in pixels. With this limit, the bytes of any picture can be counted in a
// list's size, which is at most 2^48.
pub type Side = Int where 1 <= it <= 1 << 23

// The size of a picture or a mask, in pixels.
pub data Extent { width: Side, height: Side }

Extent is Shown {
  fn text(self) -> Text { "{@width}x{@height}" }
}

// Why a call was refused.
pub type Problem =
  | impossible_extent(width: Int, height: Int)
  | wrong_length(expected: Int, found: Int)
  | different_extents(expected: Extent, found: Extent)

Problem is Shown {
  fn text(self) -> Text {
    match self {
      :impossible_extent(width, height) => "no picture can be {width}x{height}"
      :wrong_length(expected, found) => "expected {expected} values for the pixels, but got {found}"
      :different_extents(expected, found) => "expected a size of {expected}, but got {found}"
    }
  }
}

// Checks a width and a height that came from outside, such as from a file's header.
pub fn Extent.new(width: Int, height: Int) -> Extent fails Problem {
  if Side.of(width) is none or Side.of(height) is none { fail :impossible_extent(width, height) }
  Extent { width, height }
}

// The number of pixels.
pub fn Extent.area(self) -> Size { @width * @height }

internal fn Extent.check_same(self, other: Extent) fails Problem {
  if other != self { fail :different_extents(self, other) }
}

// An opaque color.
pub data Color { red: u8, green: u8, blue: u8 }

// The four bytes of a pixel of this color.
pub fn Color.rgba(self) -> [u8; 4] { [@red, @green, @blue, 255] }

// A scene or a frame. Copies of a Picture share their pixels, so it's cheap to keep and pass on.
pub type Picture { pub readonly extent: Extent, bytes: Frozen<List<u8>> }
  where bytes.value.size == extent.area() * 4

pub Picture is Equal

// Takes four bytes for each pixel (red, green, blue and alpha), in rows from the top left.
pub fn Picture.of_rgba(extent: Extent, take rgba: List<u8>) -> Picture fails Problem {
  claim succeeds == (old rgba.size == extent.width * extent.height * 4)
  claim if succeeds { result.extent == extent and result.rgba() == old rgba }

  if rgba.size != extent.area() * 4 { fail :wrong_length(extent.area() * 4, rgba.size) }
  Picture { extent, bytes: Frozen.of(rgba) }
}

// A picture of one color, such as the black between chapters.
pub fn Picture.filled(extent: Extent, color: Color) -> Picture {
  pixel = color.rgba()
  Picture { extent, bytes: Frozen.of(List.filled_by(extent.area() * 4, at => pixel[at % 4])) }
}

// The four bytes of each pixel (red, green, blue and alpha), in rows from the top left.
pub fn Picture.rgba(self) -> [u8] { @bytes.value }

internal inline fn Picture.painted(extent: Extent, brush: pure fn(edit [u8])) -> Picture {
  var bytes = List.filled(extent.area() * 4, u8(0))
  brush(edit bytes)
  Picture { extent, bytes: Frozen.of(bytes) }
}

// Changes the pixels in place, after copying them if another Picture shares them.
internal inline fn Picture.paint(edit self, brush: pure fn(edit [u8])) {
  @bytes.edit_value((edit bytes) => brush(edit bytes))
}
