import random

test "a patch gives back what was packed into it" (seed: u64) {
  var rng = random.new(seed)
  garden = Course.random(edit rng)
  for at, column in garden.columns {
    for lane in 0..lane_count {
      (patch, scent, energy) =
        (Patch.at(garden, at, lane), garden.scent(at, lane), i16(rng.below(401)))
      status = with_energy(patch.site(), energy)
      expect Sense.all.map(sense => Int(reading(sense, patch.ground(), status))) == [
        column.slope,
        column.damp[lane],
        if lane == 0 { 0 } else { column.damp[lane - 1] },
        if lane == 6 { 0 } else { column.damp[lane + 1] },
        scent.offset,
        scent.strength,
        energy / 4,
        lane,
      ]
      expect energy_in(status) == energy
      expect has_lettuce(patch.site()) == (column.lettuce == lane)
      expect glide(patch.site()) == 7 + 2 * (column.damp[lane] - column.slope)
    }
  }
}
