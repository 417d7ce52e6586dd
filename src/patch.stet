// All that a snail can find on one patch of a course, worked out ahead of the races. It's packed
// into one word, so that a single gather fetches it for many heats, and vector shifts unpack it.
import ./course { Course, Lane, column_count, lane_count, max_slope }

// It has eight fields of four bits, each shifted so that it's never negative.
pub type Patch = distinct u32

pub const blank = Patch(0)

// Beyond the outer lanes is a wall, which feels dry.
pub fn Patch.at(course: Course, column: Size, lane: Lane) -> Patch {
  require column < column_count

  ground = course.columns[column]
  scent = course.scent(column, lane)
  fields = [
    ground.slope + max_slope,
    ground.damp[lane],
    ground.damp.get(lane - 1) else 0,
    ground.damp.get(lane + 1) else 0,
    scent.offset + lane_count,
    scent.strength,
    Int(ground.lettuce == lane),
    ground.damp[lane] + max_slope - ground.slope,
  ]

  var word: u32 = 0
  for at, field in fields { word |= u32(field) << (4 * at) }
  Patch(word)
}

pub inline fn Patch.slope(self) -> i16 { @field(0) - max_slope }

pub inline fn Patch.damp(self) -> i16 { @field(1) }

pub inline fn Patch.damp_left(self) -> i16 { @field(2) }

pub inline fn Patch.damp_right(self) -> i16 { @field(3) }

pub inline fn Patch.lettuce_offset(self) -> i16 { @field(4) - lane_count }

pub inline fn Patch.scent(self) -> i16 { @field(5) }

pub inline fn Patch.has_lettuce(self) -> Bool { @field(6) != 0 }

// How many steps a snail goes for each unit of its pace: from 1, up a dry hill, to 27, down a wet
// one.
pub inline fn Patch.glide(self) -> i16 { 1 + 2 * @field(7) }

inline fn Patch.field(self, at: Size) -> i16 {
  require at < 8

  // Narrowing first puts twice as many heats in each vector shift.
  half = u16.wrap(u32(self) >> (at / 4 * 16))
  i16((half >> (at % 4 * 4)) & 15)
}
