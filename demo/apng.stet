// Writes frames as an uncompressed animated PNG, which any web browser plays.

import crc
import transitions { Picture }

// How long the first and last frames stay up.
const pause = 600ms

pub fn encode(frames: [Picture], delay: Duration) -> List<u8> {
  require frames.size > 0

  size = concat([be32(frames[0].extent.width), be32(frames[0].extent.height)])
  var file: List<u8> = [0x89, 'P', 'N', 'G', '\r', '\n', 0x1a, '\n']
  add_chunk(edit file, "IHDR", concat([size, [8, 6, 0, 0, 0]]))       // 8-bit RGBA
  add_chunk(edit file, "acTL", concat([be32(frames.size), be32(0)]))  // It loops forever.
  for index, frame in frames {
    shown = if index == 0 or index == frames.size - 1 { pause } else { delay }
    seconds = concat([u16(shown.ms()).be_bytes(), u16(1000).be_bytes()])
    sequence = be32(max(2 * index - 1, 0))
    add_chunk(edit file, "fcTL", concat([sequence, size, be32(0), be32(0), seconds, [0, 0]]))
    if index == 0 {
      add_chunk(edit file, "IDAT", zlib(scanlines(frame)))
    } else {
      add_chunk(edit file, "fdAT", concat([be32(2 * index), zlib(scanlines(frame))]))
    }
  }

  add_chunk(edit file, "IEND", [])
  file
}

fn be32(number: Int) -> [u8; 4] { u32(number).be_bytes() }

fn add_chunk(edit file: List<u8>, kind: Str, body: [u8]) {
  file.put_be32(u32(body.size))
  file.extend(kind)
  file.extend(body)
  file.put_be32(crc.crc32(crc.crc32(0, kind), body))
}

fn scanlines(frame: Picture) -> List<u8> {
  var lines = List<u8>()
  for row in frame.rgba().chunks(frame.extent.width * 4) {
    lines.push(0)  // No filter
    lines.extend(row)
  }

  lines
}

// Stored blocks, and then an Adler-32 checksum.
fn zlib(bytes: [u8]) -> List<u8> {
  var stream: List<u8> = [0x78, 0x01], left = bytes.size
  for block in bytes.chunks(65_535) {
    left -= block.size
    stream.push(if left == 0 { 1 } else { 0 })
    stream.put_le16(u16(block.size))
    stream.put_le16(~u16(block.size))
    stream.extend(block)
  }

  var low = 1, high = 0
  for byte in bytes {
    low = (low + byte) % 65_521
    high = (high + low) % 65_521
  }

  stream.put_be32(u32(high * 65_536 + low))
  stream
}
