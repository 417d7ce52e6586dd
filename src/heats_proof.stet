// Why the heats follow the rules in racing.stet.
part of heats

proof fn same_heat(course: Course, program: Program, code: [Instruction], clock: Int) {
  require program.acts_like(code, sense_spans), 0 <= clock <= time_limit
  decreases clock
  claim racing.heat(course, :compiled(program), clock) == racing.heat(course, :whole(code), clock)

  unfold racing.heat(course, :compiled(program), clock)
  if clock > 0 {
    same_heat(course, program, code, clock - 1)
    senses_stay_within_spans(course, :whole(code), clock)
    racing.heat_bounds(course, :whole(code), clock)
  }
}

pub spec fn Heats.snail(self, heat: Int) -> Crawler? {
  if not (0 <= heat < heat_count) or @position[heat] == finish_line { return none }
  Crawler {
    position: @position[heat],
    lane: @lane[heat],
    energy: @energy[heat],
    has_eaten: @last_meal[heat] == @position[heat] / steps_per_patch,
  }
}

pub spec fn Heats.ticks_taken(self) -> Int { @ticks.sum() }

spec fn is_state(state: i16) -> Bool {
  state & energy_mask <= full_energy and (state >> energy_bits) & lane_mask < lane_count
}

pub spec fn Snapshot.snail(self, heat: Int) -> Crawler? {
  if not (0 <= heat < heat_count) or @position[heat] == finish_line { return none }
  if not is_state(@state[heat]) { return none }
  Crawler {
    position: @position[heat],
    lane: (@state[heat] >> energy_bits) & lane_mask,
    energy: @state[heat] & energy_mask,
    has_eaten: @state[heat] >= eaten_flag,
  }
}

pub spec fn Snapshot.ticks_taken(self) -> Int { @ticks }

spec fn Heats.has_eaten(self, before: Heats, site: u16, heat: Int) -> Bool {
  require 0 <= heat < heat_count

  column = before.position[heat] / steps_per_patch
  eats = patch.has_lettuce(site) and before.last_meal[heat] != column
  energy = min(before.energy[heat] + if eats { energy_per_lettuce } else { 0 }, full_energy)
  @last_meal[heat] == (if eats { column } else { before.last_meal[heat] })
    and @energy[heat] == if before.position[heat] < finish_line { energy } else { 0 }
}

spec fn Heats.has_crawled(
  self,
  before: Heats,
  site: u16,
  pace: Pace,
  turn: Turn,
  heat: Int,
) -> Bool {
  require 0 <= heat < heat_count

  position = before.position[heat] + racing.steps(pace, turn, patch.glide(site))
  energy = before.energy[heat] - pace * pace + energy_per_tick
  ticks = before.ticks[heat] + Int(before.position[heat] < finish_line)
  @position[heat] == min(position, finish_line)
    and @lane[heat] == max(0, min(before.lane[heat] + turn, lane_count - 1))
    and @energy[heat] == max(0, min(energy, full_energy))
    and @ticks[heat] == min(ticks, i16.max_value())
}

// In this heat, the tick has what the rules let the snail sense, and its move has their outcome.
spec fn Heats.follows(self, before: Heats, course: Course, tick: Tick, heat: Int) -> Bool {
  require 0 <= heat < heat_count

  hungry =
    before.snail(heat) else return @snail(heat) is none and @ticks[heat] == before.ticks[heat]

  snail = hungry.fed(course)
  patch.readings(tick.grounds[heat], tick.statuses[heat]) == snail.senses(course)
    and patch.energy_in(tick.statuses[heat]) == snail.energy
    and @snail(heat) == snail.moved(course, tick.paces[heat], tick.turns[heat])
    and @ticks[heat] == min(before.ticks[heat] + 1, i16.max_value())
}

pub spec fn Heats.follow(self, before: Heats, courses: [Course], tick: Tick) -> Bool {
  courses.size == heat_count
    and every heat in 0..heat_count { @follows(before, courses[heat], tick, heat) }
}

proof fn follows_rules(
  before: Heats,
  fed: Heats,
  after: Heats,
  course: Course,
  here: Patch,
  tick: Tick,
  heat: Int,
) {
  require 0 <= heat < heat_count
  require if before.snail(heat) is some(snail) {
    here.describes(course, snail.column(), snail.lane)
  }

  require fed.has_eaten(before, here.site(), heat)
  require fed.position == before.position, fed.lane == before.lane, fed.ticks == before.ticks
  require tick.grounds[heat] == here.ground()
  require tick.statuses[heat] == patch.with_energy(here.site(), fed.energy[heat])
  require after.has_crawled(fed, here.site(), tick.paces[heat], tick.turns[heat], heat)
  require after.last_meal == fed.last_meal
  claim after.follows(before, course, tick, heat)

  if before.snail(heat) is some(hungry) {
    snail = hungry.fed(course)
    patch.readings_are_right(here, course, snail)
  }
}

// The move that a program makes in a situation, if it has these registers.
pub spec fn move_in(program: Program, memory: Memory, ground: u16, status: u16) -> (Pace, Turn) {
  (wanted_pace, wanted_turn) = program.move(memory, patch.readings(ground, status))
  pace = actual_pace(wanted_pace, patch.energy_in(status))
  (pace, actual_turn(wanted_turn, pace))
}

pub spec fn Tick.has_move_of(self, program: Program, memory: Memory, heat: Int) -> Bool {
  require 0 <= heat < heat_count

  (@paces[heat], @turns[heat]) == move_in(program, memory, @grounds[heat], @statuses[heat])
}

// The tick has the program's moves, and the machine has gone on to its next registers.
pub spec fn Tick.was_decided(self, program: Program, before: Machine, after: Machine) -> Bool {
  every heat in 0..heat_count {
    senses = patch.readings(@grounds[heat], @statuses[heat])
    @has_move_of(program, before.memory(heat), heat)
      and after.memory(heat) == program.next_memory(before.memory(heat), senses)
  }
}
