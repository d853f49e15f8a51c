import random

test "no strip that holds a level is missed, and none is far off" (seed: u32, limit: i32) {
  var rng = random.new(seed)
  near = Int(limit) % 66_000
  levels = List.filled_by(
    block_size + 3 * strip + 5,
    _ => u16((near + rng.below(900) - 450).clamp(0, white)),
  )
  blocks = of(levels)
  wanted = near + rng.below(1600) - 800
  for number in 0..levels.size / strip {
    grays = levels.chunk(number, strip)
    bit = u64(1) << (number % 64)
    is_dark = blocks[number / 64].reaching_down_to(wanted) & bit != 0
    is_light = blocks[number / 64].reaching_up_to(wanted) & bit != 0
    expect grays.any(level => level <= wanted + 255) or not is_dark
    expect grays.all(level => level > wanted) or is_dark
    expect grays.any(level => level >= wanted - 255) or not is_light
    expect grays.all(level => level < wanted) or is_light
  }
}
