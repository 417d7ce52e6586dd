// All that a snail can find on one patch of a course, worked out ahead of the races. It's packed
// into one word, so that a single gather fetches it for many heats, and vector shifts unpack it.
import ./course { Course, Lane, column_count, lane_count, max_slope }
import ./instruction { Sense }
import ./meaning { Senses }
import ./racing { Crawler }
import ./rules { energy_per_percent }

// It has two halves, whose fields are shifted so that they're never negative. From the lowest bit
// up, the *ground* has the slope, the three damps and the lettuce's offset. Then the *site* has the
// scent, the lane, whether there's lettuce, and the glide.
pub type Patch = distinct u32

pub const blank = Patch(0)

// Beyond the outer lanes is a wall, which feels dry.
pub fn Patch.at(course: Course, column: Size, lane: Lane) -> Patch {
  require column < column_count
  claim result.describes(course, column, lane)
  claim never panics

  here = course.columns[column]
  scent = course.scent(column, lane)
  ground = packed_ground(
    here.slope + max_slope,
    here.damp[lane],
    here.damp.get(lane - 1) else 0,
    here.damp.get(lane + 1) else 0,
    scent.offset + lane_count,
  )
  glide_steps = 1 + 2 * (here.damp[lane] + max_slope - here.slope)
  site = packed_site(scent.strength, lane, here.lettuce == lane, glide_steps)
  joined(ground, site)
}

type Bits3 = Int where 0 <= it < 8
type Bits4 = Int where 0 <= it < 16
type Bits5 = Int where 0 <= it < 32

fn packed_ground(slope: Bits3, damp: Bits3, left: Bits3, right: Bits3, offset: Bits4) -> u16 {
  claim result & 7 == slope and (result >> 3) & 7 == damp and (result >> 6) & 7 == left
  claim (result >> 9) & 7 == right and result >> 12 == offset

  u16(slope + (damp << 3) + (left << 6) + (right << 9) + (offset << 12))
}

fn packed_site(scent: Bits3, lane: Bits3, is_lettuce: Bool, steps: Bits5) -> u16 {
  claim result & 7 == scent and (result >> 3) & 7 == lane
  claim has_lettuce(result) == is_lettuce and glide(result) == steps

  u16(scent + (lane << 3) + (Int(is_lettuce) << 6) + (steps << 11))
}

fn joined(ground: u16, site: u16) -> Patch {
  claim result.ground() == ground and result.site() == site

  Patch(u32(ground) | u32(site) << 16)
}

pub spec fn Patch.describes(self, course: Course, column: Int, lane: Lane) -> Bool {
  require 0 <= column < column_count

  here = course.columns[column]
  scent = course.scent(column, lane)
  (ground, site) = (@ground(), @site())
  reading(:slope, ground, site) == here.slope
    and reading(:damp, ground, site) == here.damp[lane]
    and reading(:damp_left, ground, site) == (here.damp.get(lane - 1) else 0)
    and reading(:damp_right, ground, site) == (here.damp.get(lane + 1) else 0)
    and reading(:lettuce, ground, site) == scent.offset
    and reading(:scent, ground, site) == scent.strength
    and reading(:lane, ground, site) == lane
    and has_lettuce(site) == (here.lettuce == lane)
    and glide(site) == racing.glide(course, column, lane)
}

// Narrowing first puts twice as many heats in each vector instruction.
pub inline fn Patch.ground(self) -> u16 { u16.wrap(u32(self)) }

pub inline fn Patch.site(self) -> u16 { u16.wrap(u32(self) >> 16) }

pub inline fn has_lettuce(site: u16) -> Bool { site & 64 != 0 }

// How many steps a snail goes for each unit of its pace: from 1, up a dry hill, to 27, down a wet
// one.
pub inline fn glide(site: u16) -> i16 { i16(site >> 11) }

// Returns a snail's *status*, which isn't part of a patch. It keeps the site's scent and lane where
// they are, and has the energy in place of the rest. So a ground and a status hold all the senses.
pub inline fn with_energy(site: u16, energy: i16) -> u16 { (site & 63) | u16.wrap(energy) <<% 6 }

pub inline fn energy_in(status: u16) -> i16 { i16(status >> 6) }

// For any sense but the energy, a site will do as the status.
pub inline fn reading(sense: Sense, ground: u16, status: u16) -> i16 {
  match sense {
    :slope => i16(ground & 7) - max_slope
    :damp => i16((ground >> 3) & 7)
    :damp_left => i16((ground >> 6) & 7)
    :damp_right => i16((ground >> 9) & 7)
    :lettuce => i16(ground >> 12) - lane_count
    :scent => i16(status & 7)
    :lane => i16((status >> 3) & 7)
    :energy => i16(status / (64 * energy_per_percent))
  }
}

pub spec fn readings(ground: u16, status: u16) -> Senses {
  [
    reading(:slope, ground, status),
    reading(:damp, ground, status),
    reading(:damp_left, ground, status),
    reading(:damp_right, ground, status),
    reading(:lettuce, ground, status),
    reading(:scent, ground, status),
    reading(:energy, ground, status),
    reading(:lane, ground, status),
  ]
}

// A patch and the energy give a snail just the senses that the rules do.
pub proof fn readings_are_right(patch: Patch, course: Course, snail: Crawler) {
  require patch.describes(course, snail.column(), snail.lane)

  spec status = with_energy(patch.site(), i16(snail.energy))
  claim readings(patch.ground(), status) == snail.senses(course)
  claim energy_in(status) == snail.energy
}

// Calls `f` for each sense, in a way that lets each call be compiled for its own sense.
pub inline fn for_each_sense(f: fn(Sense)) {
  f(:slope)
  f(:damp)
  f(:damp_left)
  f(:damp_right)
  f(:lettuce)
  f(:scent)
  f(:energy)
  f(:lane)
}
