// All that a snail can find on one patch of a course, worked out ahead of the races. It's packed
// into one word, so that a single gather fetches it for many heats, and vector shifts unpack it.
import ./course { Course, Lane, column_count, lane_count, max_slope }
import ./instruction { Sense }
import ./meaning { Senses }
import ./racing { Crawler }
import ./rules { energy_per_percent }

// Its fields are shifted so that they're never negative. From the lowest bit up, they are the
// slope, the three damps and the lettuce's offset, which fill one half, and then the scent, the
// lane, whether there's lettuce, and the glide.
pub type Patch = distinct u32

pub const blank = Patch(0)

// Beyond the outer lanes is a wall, which feels dry.
pub fn Patch.at(course: Course, column: Size, lane: Lane) -> Patch {
  require column < column_count
  claim result.describes(course, column, lane)
  claim never panics

  ground = course.columns[column]
  scent = course.scent(column, lane)
  low = low_fields(
    ground.slope + max_slope,
    ground.damp[lane],
    ground.damp.get(lane - 1) else 0,
    ground.damp.get(lane + 1) else 0,
    scent.offset + lane_count,
  )
  glide_steps = 1 + 2 * (ground.damp[lane] + max_slope - ground.slope)
  high = high_fields(scent.strength, lane, ground.lettuce == lane, glide_steps)
  joined(low, high)
}

type Bits3 = Int where 0 <= it < 8
type Bits4 = Int where 0 <= it < 16
type Bits5 = Int where 0 <= it < 32

fn low_fields(slope: Bits3, damp: Bits3, left: Bits3, right: Bits3, offset: Bits4) -> u16 {
  claim result & 7 == slope and (result >> 3) & 7 == damp and (result >> 6) & 7 == left
  claim (result >> 9) & 7 == right and result >> 12 == offset

  u16(slope + (damp << 3) + (left << 6) + (right << 9) + (offset << 12))
}

fn high_fields(scent: Bits3, lane: Bits3, is_lettuce: Bool, steps: Bits5) -> u16 {
  claim result & 7 == scent and (result >> 3) & 7 == lane
  claim has_lettuce(result) == is_lettuce and glide(result) == steps

  u16(scent + (lane << 3) + (Int(is_lettuce) << 6) + (steps << 11))
}

fn joined(low: u16, high: u16) -> Patch {
  claim result.low_half() == low and result.high_half() == high

  Patch(u32(low) | u32(high) << 16)
}

pub spec fn Patch.describes(self, course: Course, column: Int, lane: Lane) -> Bool {
  require 0 <= column < column_count

  ground = course.columns[column]
  scent = course.scent(column, lane)
  (low, high) = (@low_half(), @high_half())
  reading(:slope, low, high) == ground.slope
    and reading(:damp, low, high) == ground.damp[lane]
    and reading(:damp_left, low, high) == (ground.damp.get(lane - 1) else 0)
    and reading(:damp_right, low, high) == (ground.damp.get(lane + 1) else 0)
    and reading(:lettuce, low, high) == scent.offset
    and reading(:scent, low, high) == scent.strength
    and reading(:lane, low, high) == lane
    and has_lettuce(high) == (ground.lettuce == lane)
    and glide(high) == racing.glide(course, column, lane)
}

// Narrowing first puts twice as many heats in each vector instruction.
pub inline fn Patch.low_half(self) -> u16 { u16.wrap(u32(self)) }

pub inline fn Patch.high_half(self) -> u16 { u16.wrap(u32(self) >> 16) }

pub inline fn has_lettuce(high_half: u16) -> Bool { high_half & 64 != 0 }

// How many steps a snail goes for each unit of its pace: from 1, up a dry hill, to 27, down a wet
// one.
pub inline fn glide(high_half: u16) -> i16 { i16(high_half >> 11) }

// All that a snail senses fits in two numbers: the low half, and this one.
pub inline fn with_energy(high_half: u16, energy: i16) -> u16 {
  (high_half & 63) | u16.wrap(energy) <<% 6
}

pub inline fn energy_in(status: u16) -> i16 { i16(status >> 6) }

// The status is a high half that has been given the energy.
pub inline fn reading(sense: Sense, low_half: u16, status: u16) -> i16 {
  match sense {
    :slope => i16(low_half & 7) - max_slope
    :damp => i16((low_half >> 3) & 7)
    :damp_left => i16((low_half >> 6) & 7)
    :damp_right => i16((low_half >> 9) & 7)
    :lettuce => i16(low_half >> 12) - lane_count
    :scent => i16(status & 7)
    :lane => i16((status >> 3) & 7)
    :energy => i16(status / (64 * energy_per_percent))
  }
}

pub spec fn readings(low_half: u16, status: u16) -> Senses {
  [
    reading(:slope, low_half, status),
    reading(:damp, low_half, status),
    reading(:damp_left, low_half, status),
    reading(:damp_right, low_half, status),
    reading(:lettuce, low_half, status),
    reading(:scent, low_half, status),
    reading(:energy, low_half, status),
    reading(:lane, low_half, status),
  ]
}

// A patch and the energy give a snail just the senses that the rules do.
pub proof fn readings_are_right(patch: Patch, course: Course, snail: Crawler) {
  require patch.describes(course, snail.column(), snail.lane)

  spec status = with_energy(patch.high_half(), i16(snail.energy))
  claim readings(patch.low_half(), status) == snail.senses(course)
  claim energy_in(status) == snail.energy
}

// Calls `f` for each sense, in a way that lets each call be compiled for its own sense.
pub inline fn for_each_sense(f: fn(Sense)) {
  f(:slope)
  f(:damp)
  f(:damp_left)
  f(:damp_right)
  f(:lettuce)
  f(:scent)
  f(:energy)
  f(:lane)
}
