import random

test "a patch gives back what was packed into it" (seed: u64) {
  var rng = random.new(seed)
  garden = Course.random(edit rng)
  for at, column in garden.columns {
    for lane in 0..lane_count {
      (patch, scent) = (Patch.at(garden, at, lane), garden.scent(at, lane))
      expect patch.slope() == column.slope and patch.damp() == column.damp[lane]
      expect patch.damp_left() == if lane == 0 { 0 } else { column.damp[lane - 1] }
      expect patch.damp_right() == if lane == 6 { 0 } else { column.damp[lane + 1] }
      expect patch.lettuce_offset() == scent.offset and patch.scent() == scent.strength
      expect patch.has_lettuce() == (column.lettuce == lane)
      expect patch.glide() == 7 + 2 * (column.damp[lane] - column.slope)
    }
  }
}
