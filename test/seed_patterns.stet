// An artist who has picked a seed expects the same picture again. These are checksums of one seed's
// paper and ink on common screens, which must never change.

import transitions { Extent, Mask }
import ../src/checks { check, checksum }

fn check_screen(extent: Extent, paper: u32, ink: u32) {
  check("paper at {extent}", checksum(Mask.paper(extent, 7)) == paper)
  check("ink at {extent}", checksum(Mask.ink(extent, 7)) == ink)
}

fn main() {
  check_screen(Extent(1280, 720), 0x7a06_055d, 0xbe72_e8a8)
  check_screen(Extent(1920, 1080), 0x736f_2f48, 0xaacd_9da4)
  check_screen(Extent(1080, 1920), 0x6c12_1e16, 0xc7c8_c394)
  check_screen(Extent(3840, 2160), 0xb869_c888, 0x6190_f7d9)
}
