// The rules of crawling. A snail races alone against the clock, in one heat on each course, and the
// heats run side by side.
import parallel
import cpu/simd
import cpu/simd512
import ./compiler
import ./course { Course, Lane, column_count, lane_count, max_damp, max_slope, scent_range }
import ./instruction { Instruction, sense_count }
import ./machine { Machine, Registers, Row, heat_count, row }
import ./par { Par }
import ./patch { Patch }
import ./program { Program }
import ./rules {
  energy_per_lettuce, energy_per_percent, energy_per_tick, finish_line, full_energy, max_pace,
  steps_per_patch, steps_per_penalty_tick, time_limit,
}
import ./span { Span }

// What each sense can read while a snail is on its course.
const sense_spans: [Span; sense_count] = [
  Span { low: -max_slope, high: max_slope },
  Span { low: 0, high: max_damp },
  Span { low: 0, high: max_damp },
  Span { low: 0, high: max_damp },
  Span { low: 1 - lane_count, high: lane_count - 1 },
  Span { low: 0, high: scent_range },
  Span { low: energy_per_tick / energy_per_percent, high: 100 },
  Span { low: 0, high: lane_count - 1 },
]

pub fn compile(code: [Instruction]) -> Program { compiler.compile(code, sense_spans) }

// Each heat has an extra column of blank patches, where a snail waits once it has finished.
const patches_per_heat = (column_count + 1) * lane_count

pub type Track { pub readonly courses: List<Course>, patches: List<Patch> }
  where courses.size == heat_count, patches.size == heat_count * patches_per_heat

pub fn Track.new(take courses: List<Course>) -> Track {
  require courses.size == heat_count

  var patches = List<Patch>()
  for course in courses {
    for column in 0..column_count {
      for lane in 0..lane_count { patches.push(Patch.at(course, column, lane)) }
    }

    patches.grow_by(lane_count, patch.blank)
  }

  Track { courses, patches }
}

// Works out the courses' pars, which let a slow snail be called off much sooner.
pub fn Track.pars(self) -> List<Par> { parallel.map(@courses, course => Par.of(course)) }

// A race can only be called off between legs of this many ticks.
const leg_ticks = 8

// A race that may have been called off, and can be taken up again.
pub type Race {
  heats: Heats = Heats {},
  registers: Registers = machine.blank_registers,
  // The total of the snail's times in all the heats, in ticks. Until the race is over, this is the
  // least that it can come to.
  pub readonly time: Int = 0,
}

pub fn Race.new() -> Race { Race {} }

pub inline fn Race.is_over(self) -> Bool { @heats.are_over() }

// Carries on until the race is over, or its time is sure to be above the cutoff. There's a par for
// each heat, or for none.
pub simd fn Race.run(edit self, track: Track, pars: [Par], program: Program, cutoff: Int) {
  tested claim @is_over() or @time > cutoff
  tested claim never panics

  simd.enable_gathers()
  simd512.enable()
  var heats = @heats, brain = Machine.new()
  brain.load(program, @registers)
  while @time <= cutoff and not heats.are_over() {
    for _ in 0..leg_ticks { heats.tick(track, edit brain, program) }
    @time = heats.least_time(pars)
  }

  (@heats, @registers) = (heats, brain.registers())
}

// Returns the total of the snail's times in all the heats, in ticks.
pub fn Track.time(self, program: Program) -> Int {
  var race = Race.new()
  race.run(self, [], program, Int.max_value())
  race.time
}

pub data Place { column: Int, lane: Int }

// Runs the race again, and returns where the snail was at the start of each tick of one heat.
pub fn Track.trail(self, program: Program, heat: Size) -> List<Place> {
  require heat < heat_count

  var heats = Heats {}, brain = Machine.new(), trail = List<Place>()
  brain.load(program, machine.blank_registers)
  while trail.size < time_limit and heats.position[heat] < finish_line {
    trail.push(Place { column: heats.column(heat), lane: heats.lane[heat] })
    heats.tick(self, edit brain, program)
  }

  trail
}

// These ranges let the loops below run with no guards, and so as vectors.
type Position = i16 where 0 <= it <= finish_line
type RaceLane = i16 where 0 <= it < lane_count
type Energy = i16 where 0 <= it <= full_energy
type Ticks = i16 where 0 <= it <= time_limit

// Where the snail is in each heat.
type Heats {
  position: [Position; heat_count] = [0; heat_count],
  lane: [RaceLane; heat_count] = [lane_count / 2; heat_count],
  energy: [Energy; heat_count] = [full_energy; heat_count],
  // A snail never goes backward, so this one column says which lettuce it has already eaten.
  last_meal: Row = [-1; heat_count],
  ticks: [Ticks; heat_count] = [0; heat_count],
  clock: Ticks = 0,
}

inline fn Heats.are_over(self) -> Bool {
  @clock == time_limit or @position == [finish_line; heat_count]
}

inline fn Heats.column(self, heat: Size) -> i16 { @position[heat] / steps_per_patch }

// This is exact once the heats are over.
inline fn Heats.least_time(self, pars: [Par]) -> Int {
  var total = 0
  for heat in 0..heat_count { total += @ticks[heat] }
  if @clock == time_limit {
    for position in @position {
      total += (finish_line - Int(position)).ceil_div(steps_per_penalty_tick)
    }

    return total
  }

  for heat, par in pars {
    if @position[heat] < finish_line {
      total += par.ticks_left(@position[heat], @lane[heat], @energy[heat])
    }
  }

  total
}

inline fn Heats.tick(edit self, track: Track, edit brain: Machine, program: Program) {
  var here = [patch.blank; heat_count]
  for heat in 0..heat_count {
    here[heat] =
      track.patches[i32(heat * patches_per_heat) + i32(@column(heat) * lane_count + @lane[heat])]
  }

  @clock += 1
  @eat(here)
  brain.feel(:slope, row(heat => here[heat].slope()))
  brain.feel(:damp, row(heat => here[heat].damp()))
  brain.feel(:damp_left, row(heat => here[heat].damp_left()))
  brain.feel(:damp_right, row(heat => here[heat].damp_right()))
  brain.feel(:lettuce, row(heat => here[heat].lettuce_offset()))
  brain.feel(:scent, row(heat => here[heat].scent()))
  brain.feel(:energy, row(heat => @energy[heat] / energy_per_percent))
  brain.feel(:lane, row(heat => @lane[heat]))
  (paces, turns) = brain.tick(program)
  @crawl(here, paces, turns)
}

inline fn Heats.eat(edit self, here: [Patch; heat_count]) {
  for heat in 0..heat_count {
    eats = here[heat].has_lettuce() & (@last_meal[heat] != @column(heat))
    @last_meal[heat] = if eats { @column(heat) } else { @last_meal[heat] }
    @energy[heat] = min(@energy[heat] + if eats { energy_per_lettuce } else { 0 }, full_energy)
  }
}

inline fn Heats.crawl(edit self, here: [Patch; heat_count], paces: Row, turns: Row) {
  for heat in 0..heat_count {
    @ticks[heat] = if @position[heat] < finish_line { @clock } else { @ticks[heat] }

    // A snail that asks for more than it has the energy for stalls.
    wanted = paces[heat].clamp(0, max_pace)
    pace = if wanted * wanted <= @energy[heat] { wanted } else { 0 }
    turn = if pace > 0 { turns[heat].sign() } else { 0 }
    steps = pace * here[heat].glide()

    // Turning costs a quarter of a move, even if the wall is in the way.
    @position[heat] =
      min(@position[heat] + if turn == 0 { steps } else { steps - steps / 4 }, finish_line)
    @lane[heat] = (@lane[heat] + turn).clamp(0, lane_count - 1)
    @energy[heat] = min(@energy[heat] - pace * pace + energy_per_tick, full_energy)
  }
}
