// The rules of crawling. A snail races alone against the clock, in one heat on each course, and the
// heats run side by side.
import ./course { Course, Lane, column_count, lane_count }
import ./instruction { Instruction }
import ./machine { Machine, Row, heat_count }

// Distance is counted in steps. No move is as long as a patch, so a snail visits every column.
const steps_per_patch = 256
const finish_line = column_count * steps_per_patch
const max_pace = 9

// A move costs the square of its pace, so a snail can keep up a pace of 4 without eating.
const full_energy = 400
const energy_per_tick = 16
const energy_per_lettuce = 160

// A snail that runs out of time is charged for the distance that's left, so that the nearest wins.
pub const time_limit = 400
const steps_per_penalty_tick = 64

// All that a snail can find on one patch, worked out ahead of the races.
data Patch {
  slope: i8 = 0,
  damp: i8 = 0,
  damp_left: i8 = 0,
  damp_right: i8 = 0,
  lettuce: i8 = 0,
  scent: i8 = 0,
  has_lettuce: Bool = false,
}

// Each heat has an extra column of blank patches, where a snail waits once it has finished.
const patches_per_heat = (column_count + 1) * lane_count

pub type Track { pub readonly courses: List<Course>, patches: List<Patch> }
  where courses.size == heat_count, patches.size == heat_count * patches_per_heat

pub fn Track.new(take courses: List<Course>) -> Track {
  require courses.size == heat_count

  var patches = List<Patch>()
  for course in courses {
    for column in 0..column_count {
      for lane in 0..lane_count { patches.push(patch_at(course, column, lane)) }
    }

    patches.grow_by(lane_count, Patch {})
  }

  Track { courses, patches }
}

// Beyond the outer lanes is a wall, which feels dry.
fn patch_at(course: Course, column: Size, lane: Lane) -> Patch {
  ground = course.columns[column]
  scent = course.scent(column, lane)
  Patch {
    slope: i8(ground.slope),
    damp: i8(ground.damp[lane]),
    damp_left: i8(ground.damp.get(lane - 1) else 0),
    damp_right: i8(ground.damp.get(lane + 1) else 0),
    lettuce: i8(scent.offset),
    scent: i8(scent.strength),
    has_lettuce: ground.lettuce == lane,
  }
}

// Returns the total of the snail's times in all the heats, in ticks.
pub simd fn Track.time(self, code: [Instruction]) -> Int {
  var race = Race.new()
  for _ in 0..time_limit {
    race.tick(self, code)
    if race.is_over() { break }
  }

  var total = 0
  for heat in 0..heat_count {
    total += race.ticks[heat]
      + (finish_line - Int(race.position[heat])).ceil_div(steps_per_penalty_tick)
  }

  total
}

pub data Place { column: Int, lane: Int }

// Runs the race again, and returns where the snail was at the start of each tick of one heat.
pub fn Track.trail(self, code: [Instruction], heat: Size) -> List<Place> {
  require heat < heat_count

  var race = Race.new(), trail = List<Place>()
  while trail.size < time_limit and race.position[heat] < finish_line {
    trail.push(Place { column: race.position[heat] / steps_per_patch, lane: race.lane[heat] })
    race.tick(self, code)
  }

  trail
}

const zeros: Row = [0; heat_count]

type Race {
  brain: Machine,
  position: Row = zeros,
  lane: Row = [lane_count / 2; heat_count],
  energy: Row = [full_energy; heat_count],
  // A snail never goes backward, so this one column says which lettuce it has already eaten.
  last_meal: Row = [-1; heat_count],
  ticks: Row = zeros,
}

fn Race.new() -> Race { Race { brain: Machine.new() } }

inline fn Race.is_over(self) -> Bool { @position == [finish_line; heat_count] }

inline fn Race.tick(edit self, track: Track, code: [Instruction]) {
  var slope = zeros, damp = zeros, damp_left = zeros, damp_right = zeros
  var lettuce = zeros, scent = zeros, energy = zeros
  for heat in 0..heat_count {
    column = @position[heat] / steps_per_patch
    patch = track.patches[heat * patches_per_heat + column * lane_count + @lane[heat]]
    if patch.has_lettuce and @last_meal[heat] != column {
      @last_meal[heat] = column
      @energy[heat] = min(@energy[heat] + energy_per_lettuce, full_energy)
    }

    (slope[heat], damp[heat]) = (patch.slope, patch.damp)
    (damp_left[heat], damp_right[heat]) = (patch.damp_left, patch.damp_right)
    (lettuce[heat], scent[heat]) = (patch.lettuce, patch.scent)
    energy[heat] = @energy[heat] / (full_energy / 100)
  }

  @brain.feel(:slope, slope)
  @brain.feel(:damp, damp)
  @brain.feel(:damp_left, damp_left)
  @brain.feel(:damp_right, damp_right)
  @brain.feel(:lettuce, lettuce)
  @brain.feel(:scent, scent)
  @brain.feel(:energy, energy)
  @brain.feel(:lane, @lane)
  @brain.tick(code)

  (paces, turns) = (@brain.pace(), @brain.turn())
  for heat in 0..heat_count {
    if @position[heat] == finish_line { continue }

    // A snail that asks for more than it has the energy for stalls.
    wanted = paces[heat].clamp(0, max_pace)
    pace = if wanted * wanted <= @energy[heat] { wanted } else { 0 }
    turn = if pace > 0 { turns[heat].sign() } else { 0 }
    steps = pace * (7 + 2 * (damp[heat] - slope[heat]))

    // Turning costs a quarter of a move, even if the wall is in the way.
    @position[heat] =
      min(@position[heat] + if turn == 0 { steps } else { steps - steps / 4 }, finish_line)
    @lane[heat] = (@lane[heat] + turn).clamp(0, lane_count - 1)
    @energy[heat] = min(@energy[heat] - pace * pace + energy_per_tick, full_energy)
    @ticks[heat] += 1
  }
}
