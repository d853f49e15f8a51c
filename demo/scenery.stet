// Stand-ins for an artist's work: the same hills at three times of day.

import shading { Rgb, noise, smoothstep, srgb, vec2 }
import transitions { Extent, Picture }

pub table Hour | sky: u32 | haze: u32 | land: u32 | light: u32 | light_x: F32 | light_y: F32 {
  noon         | 0x4f9fe0 | 0xd8eef2  | 0x2f6b3c  | 0xfffbe0   | 0.45         | 0.2
  dusk         | 0x5a3a80 | 0xffa060  | 0x351838  | 0xffe2a8   | 1.25         | 0.42
  night        | 0x060a22 | 0x2c4078  | 0x04060f  | 0xe4ecff   | 0.9          | 0.24
}

pub fn paint(extent: Extent, hour: Hour) -> Picture {
  var rgba = List<u8>()
  height = F32(extent.height)
  for y in 0..extent.height {
    for x in 0..extent.width {
      rgba.put_le32(color_at(hour, F32(x) / height, F32(y) / height).opaque().to_packed())
    }
  }

  Picture.of_rgba(extent, rgba)
}

fn color_at(hour: Hour, x: F32, y: F32) -> Rgb {
  from_light = (vec2(x, y) - vec2(hour.light_x, hour.light_y)).length()
  glow = max(smoothstep(0.075, 0.068, from_light), 0.5 * (-14.0 * from_light).exp())
  var color =
    srgb(hour.sky).mix(srgb(hour.haze), smoothstep(0, 0.65, y)).mix(srgb(hour.light), glow)
  for layer in 0..4 {
    near = F32(layer)
    bumps = 0.2 * noise(vec2(x * 2.5, near * 9.0)) + 0.04 * noise(vec2(x * 11.0, near * 5.0))
    ridge = 0.4 + 0.12 * near + bumps
    hill = srgb(hour.land).mix(srgb(hour.haze), 0.05 * (3.0 - near) * (3.0 - near))
    color = color.mix(hill, smoothstep(ridge, ridge + 0.006, y))
  }

  color
}
