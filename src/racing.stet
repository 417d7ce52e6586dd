// What a race means: README.md's rules, for one heat, a tick at a time and with no shortcuts. This
// is never built. Every recorded time is proved against it.
import ./course { Course, Lane, lane_count }
import ./instruction { Instruction }
import ./meaning { Senses }
import ./program { Program }
import ./rules {
  energy_per_lettuce, energy_per_percent, energy_per_tick, finish_line, full_energy, max_pace,
  steps_per_patch, steps_per_penalty_tick, time_limit,
}

pub spec type Brain = whole([Instruction]) | compiled(Program)

// The pace and the turn that it asks for, in the last of these ticks.
pub spec fn Brain.move(self, sensed: [Senses]) -> (i16, i16) {
  match self {
    :whole(genome) => meaning.move(genome, meaning.fresh(), sensed)
    :compiled(program) => program.last_move(sensed)
  }
}

pub type Position = Int where 0 <= it < finish_line
pub type Energy = Int where 0 <= it <= full_energy

// A snail that's on its course. It never goes back, so only this column's lettuce can be both eaten
// and still in its way.
pub spec data Crawler { position: Position, lane: Lane, energy: Energy, has_eaten: Bool }

pub spec fn Crawler.column(self) -> Int { @position / steps_per_patch }

pub spec fn Crawler.fed(self, course: Course) -> Crawler {
  if @has_eaten or course.columns[@column()].lettuce != @lane { return self }
  Crawler { ..self, energy: min(@energy + energy_per_lettuce, full_energy), has_eaten: true }
}

pub spec fn Crawler.senses(self, course: Course) -> Senses {
  ground = course.columns[@column()]
  scent = course.scent(@column(), @lane)
  [
    i16(ground.slope),
    i16(ground.damp[@lane]),
    i16(if @lane == 0 { 0 } else { ground.damp[@lane - 1] }),
    i16(if @lane == lane_count - 1 { 0 } else { ground.damp[@lane + 1] }),
    i16(scent.offset),
    i16(scent.strength),
    i16(@energy / energy_per_percent),
    i16(@lane),
  ]
}

// The pace and the turn that a snail really makes, when it asks for these.
pub spec fn allowed(wanted: (i16, i16), energy: Int) -> (Int, Int) {
  pace = Int(min(wanted.0, max_pace))
  if pace > 0 and pace * pace <= energy { (pace, Int(wanted.1).sign()) } else { (0, 0) }
}

pub spec fn glide(course: Course, column: Int, lane: Lane) -> Int {
  require 0 <= column < course.columns.size

  7 + 2 * course.columns[column].damp[lane] - 2 * course.columns[column].slope
}

// A turn loses a quarter of the steps.
pub spec fn steps(pace: Int, turn: Int, glide: Int) -> Int {
  straight = max(pace * glide, 0)
  if turn == 0 { straight } else { straight - straight / 4 }
}

// Returns none if the move takes it over the finish line.
pub spec fn Crawler.moved(self, course: Course, pace: Int, turn: Int) -> Crawler? {
  position = @position + steps(pace, turn, glide(course, @column(), @lane))
  if position >= finish_line { return none }
  Crawler {
    position,
    lane: max(0, min(@lane + turn, lane_count - 1)),
    energy: max(0, min(@energy - pace * pace + energy_per_tick, full_energy)),
    has_eaten: @has_eaten and position / steps_per_patch == @column(),
  }
}

// The snail, or none once it has finished, and what it sensed in each tick that it took.
pub spec data Heat { snail: Crawler?, sensed: [Senses] }

pub spec fn heat(course: Course, brain: Brain, clock: Int) -> Heat {
  opaque

  decreases clock

  if clock <= 0 {
    start = Crawler { position: 0, lane: lane_count / 2, energy: full_energy, has_eaten: false }
    return Heat { snail: start, sensed: [] }
  }

  before = heat(course, brain, clock - 1)
  hungry = before.snail else return before
  snail = hungry.fed(course)
  sensed = before.sensed + [snail.senses(course)]
  (pace, turn) = allowed(brain.move(sensed), snail.energy)
  Heat { snail: snail.moved(course, pace, turn), sensed }
}

pub spec fn penalty(position: Int) -> Int {
  (finish_line - position + steps_per_penalty_tick - 1) / steps_per_penalty_tick
}

pub spec fn heat_time(course: Course, brain: Brain) -> Int {
  end = heat(course, brain, time_limit)
  end.sensed.size + if end.snail is some(snail) { penalty(snail.position) } else { 0 }
}

// The total that decides tournaments and titles.
pub spec fn time(courses: [Course], brain: Brain) -> Int {
  courses.sum(course => heat_time(course, brain))
}

// A snail takes a tick for each one on the clock, and always has a tick's worth of energy.
pub proof fn heat_bounds(course: Course, brain: Brain, clock: Int) {
  require clock >= 0
  decreases clock

  spec now = heat(course, brain, clock)
  claim now.sensed.size <= clock
  claim if now.snail is some(snail) { now.sensed.size == clock and snail.energy >= energy_per_tick }

  if clock > 0 { heat_bounds(course, brain, clock - 1) }
}

// A heat's time is settled once the snail has finished, and until then it's more than the clock.
pub proof fn time_from(course: Course, brain: Brain, clock: Int) {
  require 0 <= clock <= time_limit
  decreases time_limit - clock

  spec now = heat(course, brain, clock)
  claim if now.snail is none {
    heat_time(course, brain) == now.sensed.size
  } else {
    heat_time(course, brain) > clock
  }

  heat_bounds(course, brain, clock)
  if clock < time_limit { time_from(course, brain, clock + 1) }
}

pub const longest_heat = time_limit + finish_line / steps_per_penalty_tick

pub proof fn time_bounds(courses: [Course], brain: Brain) {
  claim 0 <= time(courses, brain) <= courses.size * longest_heat

  prove every course in courses { 0 <= heat_time(course, brain) <= longest_heat } by {
    heat_bounds(course, brain, time_limit)
  }
}

pub proof fn stays_finished(course: Course, brain: Brain, clock: Int, later: Int) {
  require 0 <= clock <= later
  decreases later
  claim if heat(course, brain, clock).snail is none {
    heat(course, brain, later) == heat(course, brain, clock)
  }

  if clock < later { stays_finished(course, brain, clock, later - 1) }
}
