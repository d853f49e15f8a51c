// Compares each kind of mask with its plain version, at sizes that are shared between cores. The
// sides are odd, so that rows, vectors and bands don't line up.

import random
import transitions { Extent, Mask }
import ../src/checks { check }
import ../src/plain_masks as plain

fn compare(kind: Str, mask: Mask, expected: [u16]) {
  check("{kind} at {mask.extent}", mask.levels() == expected)
}

fn main() {
  var rng = random.new(1)

  // Paper's finest layer gets a lattice from 1,265 pixels, and whole tiles from 2,711.
  for width in [1264, 1265, 2710, 2711] {
    compare("paper", Mask.paper(Extent(width, 600), width), plain.paper(Extent(width, 600), width))
  }

  grain = Mask.paper(Extent(1921, 1081))
  for extent in [Extent(1920, 1080), Extent(683, 385), Extent(3, 1)] {
    compare("shrunk", grain.resized(extent), plain.resized(grain.levels(), grain.extent, extent))
  }

  for extent in [Extent(1921, 1081), Extent(701, 1003), Extent(100_003, 3), Extent(1, 300_007)] {
    seed = rng.below(1000)
    paper = Mask.paper(extent, seed)
    compare("paper", paper, plain.paper(extent, seed))
    compare("ink", Mask.ink(extent, seed, 12), plain.ink(extent, seed, 12))
    compare("blinds", Mask.blinds(extent, 12, 200.0), plain.blinds(extent, 12, 200.0))
    iris = Mask.circle_at(extent, 1300, 400)
    compare("iris", iris, plain.circle(extent, 1300.5, 400.5))
    compare("inverted", iris.inverted(), iris.levels().map(level => 65_535 - level))
    compare("mixed", iris.mixed(paper, 0.4), plain.mixed(iris.levels(), paper.levels(), 0.4))
    compare("rebalanced", paper.rebalanced(), plain.rebalanced_by(paper.levels(), paper.levels()))

    artboard = Extent(1280, 720)
    grays = Mask.paper(artboard, seed).levels().map(level => u8(level >> 12) * 17)
    tones = Mask.of_gray8(artboard, grays)
    flat = tones.resized(extent)
    compare("resized", flat, plain.resized(tones.levels(), artboard, extent))
    compare(
      "flat tones",
      flat.rebalanced_by(paper),
      plain.rebalanced_by(flat.levels(), paper.levels()),
    )
    compare(
      "few ties",
      paper.rebalanced_by(iris),
      plain.rebalanced_by(paper.levels(), iris.levels()),
    )
  }
}
