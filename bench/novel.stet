// A visual novel that plays three chapters at 1920x1080, timed part by part.
//
// It reads one pixel from each row of every frame. With --check it reads all of every frame and
// mask, so that the checksum can be compared between two builds.

import random
import transitions { Color, Extent, Mask, Picture, Player, Style, Tint }

const screen = Extent { width: 1920, height: 1080 }
const artboard = Extent { width: 1280, height: 720 }
const tick = 16_667us
const indigo = Color { red: 16, green: 12, blue: 40 }

type Report { reads_all: Bool, checksum: u64 = 0, times: Map<Text, Duration> = Map() }

fn Report.time<T: Owned, E>(edit self, job: Str, work: fn() -> T fails E) -> T fails E {
  start = Clock.monotonic()
  result = work()
  @times.get_or_insert(job, 0s) += Clock.monotonic() - start
  result
}

fn Report.add(edit self, value: u64) { @checksum = (@checksum.rotate_left(5) ^ value) *% 1_000_003 }

fn Report.read_frame(edit self, rgba: [u8], number: Size) {
  if @reads_all {
    for at in 0..rgba.size by 8 { @add(rgba.load_le64(at)) }
  } else {
    column = number * 37 % screen.width
    for y in 0..screen.height { @add(rgba.load_le32((y * screen.width + column) * 4)) }
  }
}

// Stands in for decoding a picture.
fn decode_scene(seed: Int) -> Picture {
  var rng = random.new(seed), rgba = List<u8>()
  pattern = rng.bytes(screen.width * 8)
  rgba.reserve_exact(screen.area() * 4)
  for _ in 0..screen.height {
    start = rng.below(screen.width) * 4
    rgba.extend(pattern[start..start + screen.width * 4])
  }

  Picture.of_rgba(screen, rgba)
}

// Stands in for decoding an artist's cloudy mask, whose grays are `step` apart.
fn decode_clouds(seed: Int, step: u8) -> List<u8> {
  waves = List.filled_by(4096, at => {
    angle = F64(at + seed * 997)
    wave = (angle / 97.0).sin() + 0.5 * (angle / 31.0).sin() + 0.2 * (angle / 7.0).sin()
    u8((42.5 + 25.0 * wave).to_int_clamped(0, 85))
  })

  tones = List.filled_by(256, gray => u8(gray) / step * step)
  var grays = List.filled(artboard.area(), u8(0))
  for y in 0..artboard.height {
    for x in 0..artboard.width {
      gray = waves[x + y / 2] + waves[2000 + y - x / 3] + waves[3000 + y + x / 5]
      grays[y * artboard.width + x] = tones[gray]
    }
  }

  grays
}

fn make_masks(chapter: Int, edit report: Report) -> List<Mask> {
  clouds = report.time("decoding", () => decode_clouds(chapter, 1))
  tones = report.time("decoding", () => decode_clouds(chapter + 3, 16))
  [
    report.time("clouds", () => Mask.of_gray8(artboard, clouds).resized(screen).rebalanced()),
    report.time("flat tones", () => {
      Mask.of_gray8(artboard, tones).resized(screen).rebalanced_by(Mask.paper(screen, chapter))
    }),
    report.time("inks", () => Mask.ink(screen, chapter, 5)),
    report.time("inks", () => Mask.ink(screen, chapter + 3, 12)),
    report.time("sweep", () => Mask.sweep(screen, 20.0)),
    report.time("iris", () => Mask.circle_at(screen, 1300, 400).inverted().rebalanced()),
    report.time("blinds", () => Mask.blinds(screen, 12)),
    report.time("ragged sweep", () => {
      Mask.sweep(screen, 300.0).mixed(Mask.paper(screen, chapter + 6), 0.4).rebalanced()
    }),
  ]
}

fn play_chapter(chapter: Int, edit report: Report) {
  scenes = report.time("decoding", () => List.filled_by(6, at => decode_scene(chapter * 6 + at)))
  masks = make_masks(chapter, edit report)
  if report.reads_all {
    for mask in masks {
      for level in mask.levels() { report.add(level) }
    }
  }

  var rng = random.new(chapter), player = Player(scenes[0])
  for change in 0..60 {
    tint = if (change + change / 8) % 2 == 0 { Tint { color: indigo, strength: 0.8 } } else { none }
    style = Style { softness: F64(change % 7) / 10.0, tint }
    scene = scenes[(change + 1) % 6]
    report.time("playing", () => player.go_to(scene, masks[change % 8], 1s, style))

    click = 15 + rng.below(30)
    var frames = 0
    while player.is_playing() {
      if frames == click {
        if change % 3 == 1 { break }
        if change % 30 is 3 | 12 | 23 { player.reverse() }
        if change % 30 is 6 | 17 | 27 { report.time("playing", () => player.skip()) }
      }

      report.time("playing", () => player.advance(tick))
      start = Clock.monotonic()
      report.read_frame(player.frame.rgba(), frames)
      report.times.get_or_insert("reading", 0s) += Clock.monotonic() - start
      frames += 1
    }
  }
}

fn main() {
  var report = Report { reads_all: Env.args().any(arg => arg == "--check") }
  for chapter in 0..3 { play_chapter(chapter, edit report) }

  for job, time in report.times { Console.print("{job.pad_end(16)}{time}") }
  Console.print("checksum {report.checksum}")
}
