// A course is a strip of garden, divided into patches. Snails crawl along its columns, and steer
// across its lanes. Lane 0 is on a snail's left.
import random { Rng }

pub const lane_count = 7
pub const column_count = 64
pub const max_damp = 7
pub const max_slope = 3

// A snail can smell lettuce that's up to this many columns ahead.
pub const scent_range = 6

// Uphill is positive.
pub type Slope = Int where -max_slope <= it <= max_slope
pub type Damp = Int where 0 <= it <= max_damp
pub type Lane = Int where 0 <= it < lane_count

// A column has at most one lettuce.
pub data Column { slope: Slope, damp: [Damp; lane_count], lettuce: Lane? }

pub data Course { columns: [Column; column_count] }

// What a snail smells: how many lanes to its right the lettuce is, and how strong the scent is.
pub data Scent { offset: Int, strength: Int }

// A damp streak wanders along the course, and now and then dries up and starts again elsewhere.
// Lettuce grows in any lane, so a snail often has to choose between the two.
pub fn Course.random(edit rng: Rng) -> Course {
  var columns = [Column { slope: 0, damp: [0; lane_count], lettuce: none }; column_count]
  var streak = lane_count / 2, slope = 0
  for edit column in columns {
    if rng.below(12) == 0 {
      streak = rng.below(lane_count)
    } else if rng.below(2) == 0 {
      streak = (streak + rng.between(-1, 1)).clamp(0, lane_count - 1)
    }

    for lane in 0..lane_count {
      column.damp[lane] = max(max_damp - 2 * (lane - streak).abs() - rng.below(2), 0)
    }

    slope = (slope + rng.between(-1, 1)).clamp(-max_slope, max_slope)
    column.slope = slope
    if rng.below(7) == 0 { column.lettuce = rng.below(lane_count) }
  }

  Course { columns }
}

// Smells the nearest lettuce in a later column. Both numbers are 0 if there's none in range.
pub fn Course.scent(self, column: Size, lane: Lane) -> Scent {
  claim -lane_count < result.offset < lane_count and 0 <= result.strength <= scent_range

  // The lettuce is where the scent says, and there's none that's nearer.
  spec nearest = column + scent_range + 1 - result.strength
  claim if result.strength > 0 {
    nearest < column_count and @columns[nearest].lettuce == lane + result.offset
  } else {
    result.offset == 0
  }

  claim every at in column + 1..min(nearest, column_count) { @columns[at].lettuce is none }

  for distance in 1..=scent_range {
    if @columns.get(column + distance) is some(ahead) and ahead.lettuce is some(lettuce) {
      return Scent { offset: lettuce - lane, strength: scent_range + 1 - distance }
    }
  }

  Scent { offset: 0, strength: 0 }
}
