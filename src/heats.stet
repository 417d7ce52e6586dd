// The rules of crawling. A snail races alone against the clock, in one heat on each course, and the
// heats run side by side.
part heats_proof, times_proof

import ./course { Course, lane_count, max_damp, max_slope, scent_range }
import ./hashing
import ./instruction { Instruction, Sense, sense_count }
import ./machine { Machine, Row, heat_count, row }
import ./par { Par }
import ./patch { Patch }
import ./program { Memory, Program, blank_memory }
import ./racing { Brain, Crawler }
import ./rules {
  energy_per_lettuce, energy_per_percent, energy_per_tick, finish_line, full_energy, max_pace,
  steps_per_patch, steps_per_penalty_tick, time_limit,
}
import ./span { Span }
import ./track { Track, TrackColumn, TrackLane }

// What each sense can read while a snail is on its course.
pub const sense_spans: [Span; sense_count] = [
  Span { low: -max_slope, high: max_slope },
  Span { low: 0, high: max_damp },
  Span { low: 0, high: max_damp },
  Span { low: 0, high: max_damp },
  Span { low: 1 - lane_count, high: lane_count - 1 },
  Span { low: 0, high: scent_range },
  Span { low: energy_per_tick / energy_per_percent, high: 100 },
  Span { low: 0, high: lane_count - 1 },
]

// A compiled program is only right for senses within those spans, so none may ever be outside them.
pub proof fn senses_stay_within_spans(course: Course, brain: Brain, clock: Int) {
  require clock >= 0
  decreases clock
  claim every senses in racing.heat(course, brain, clock).sensed {
    span.are_within(senses, sense_spans)
  }

  if clock > 0 { senses_stay_within_spans(course, brain, clock - 1) }
}

// So a program gets the time of the code that it acts like, on any courses.
pub proof fn same_time(courses: [Course], program: Program, code: [Instruction]) {
  require program.acts_like(code, sense_spans)
  claim racing.time(courses, :compiled(program)) == racing.time(courses, :whole(code))

  prove every course in courses {
    racing.heat_time(course, :compiled(program)) == racing.heat_time(course, :whole(code))
  } by {
    same_heat(course, program, code, time_limit)
  }
}

// These ranges let the loops below run with no guards, and so as vectors.
type Position = i16 where 0 <= it <= finish_line
pub type Energy = i16 where 0 <= it <= full_energy
pub type Pace = i16 where 0 <= it <= max_pace
pub type Turn = i16 where -1 <= it <= 1

// What the snail sensed in one tick of each heat, in the form that `patch.reading` takes, and what
// it did.
pub data Tick {
  grounds: [u16; heat_count] = [0; heat_count],
  statuses: [u16; heat_count] = [0; heat_count],
  paces: [Pace; heat_count] = [0; heat_count],
  turns: [Turn; heat_count] = [0; heat_count],
}

// A snail that asks for more than it has the energy for stalls.
pub inline fn actual_pace(output: i16, energy: i16) -> Pace {
  wanted = output.clamp(0, max_pace)
  if wanted * wanted <= energy { wanted } else { 0 }
}

pub inline fn actual_turn(output: i16, pace: Pace) -> Turn {
  if pace > 0 { output.clamp(-1, 1) } else { 0 }
}

// Where the snail is in each heat.
pub type Heats {
  pub readonly position: [Position; heat_count] = [0; heat_count],
  pub readonly lane: [TrackLane; heat_count] = [lane_count / 2; heat_count],
  pub readonly energy: [Energy; heat_count] = [full_energy; heat_count],
  // A snail never goes backward, so this one column says which lettuce it has already eaten.
  last_meal: Row = [-1; heat_count],
  // Only the total of these matters.
  ticks: Row = [0; heat_count],
}
  claim every heat in 0..heat_count {
    @last_meal[heat] <= @position[heat] / steps_per_patch and @ticks[heat] >= 0
  }

pub inline fn Heats.new() -> Heats { Heats {} }

// A snapshot packs a snail's state into 16 bits. From the lowest bit up, it has the energy, the
// lane, and whether this column's lettuce is eaten.
const energy_bits = 9
const lane_bits = 3
const energy_mask = (1 << energy_bits) - 1
const lane_mask = (1 << lane_bits) - 1
const eaten_flag = 1 << (energy_bits + lane_bits)  // It's the top field, so `>=` can test it.

// The heats in less than half the space, for keeping. Of their ticks, it only has the total.
pub type Snapshot {
  position: [Position; heat_count] = [0; heat_count],
  state: Row = [full_energy | (lane_count / 2) << energy_bits; heat_count],
  ticks: i16 = 0,
}
  claim @ticks >= 0 and every heat in 0..heat_count { is_state(@state[heat]) }

pub inline fn Snapshot.at_start() -> Snapshot { Snapshot {} }

pub inline fn Heats.snapshot(self) -> Snapshot {
  claim every heat in 0..heat_count { result.snail(heat) == @snail(heat) }
  claim result.ticks_taken() == min(@ticks_taken(), i16.max_value())
  claim never panics

  columns = @columns()
  var ticks: i16 = 0
  for heat in 0..heat_count {
    invariant ticks >= 0 and ticks == min(@ticks[..heat].sum(), i16.max_value())

    ticks = ticks.saturating_add(@ticks[heat])
  }

  state = row(heat => packed(@energy[heat], @lane[heat], @last_meal[heat] == columns[heat]))
  Snapshot { position: @position, state, ticks }
}

inline fn packed(energy: Energy, lane: TrackLane, has_eaten: Bool) -> i16 {
  claim is_state(result)
    and result & energy_mask == energy
    and (result >> energy_bits) & lane_mask == lane
  claim (result >= eaten_flag) == has_eaten

  energy | lane << energy_bits | if has_eaten { eaten_flag } else { 0 }
}

pub inline fn Snapshot.restored(self) -> Heats {
  claim every heat in 0..heat_count { result.snail(heat) == @snail(heat) }
  claim result.ticks_taken() == @ticks_taken()
  claim never panics

  var heats = Heats { position: @position }
  for heat in 0..heat_count {
    heats.energy[heat] = Energy(@state[heat] & energy_mask)
    heats.lane[heat] = TrackLane((@state[heat] >> energy_bits) & lane_mask)
    heats.last_meal[heat] = if @state[heat] >= eaten_flag {
      @position[heat] / steps_per_patch
    } else {
      -1
    }
  }

  heats.ticks[0] = @ticks
  heats
}

// Each heat has an odd multiplier of its own, so that the same place counts differently in each.
pub inline fn Snapshot.hash(self) -> u64 {
  var sum: u32 = 0
  for heat in 0..heat_count {
    sum = sum +% (u32(@position[heat]) << 16 | u32(u16.wrap(@state[heat]))) *% (
      hashing.golden_multiplier_32 *% u32(2 * heat + 1)
    )
  }

  u64(sum) << 16 | u64(u16.wrap(@ticks))
}

pub inline fn Heats.have_finished(self) -> Bool { @position == [finish_line; heat_count] }

pub inline fn Heats.columns(self) -> [TrackColumn; heat_count] {
  var columns: [TrackColumn; heat_count] = [0; heat_count]
  for heat in 0..heat_count { columns[heat] = @position[heat] / steps_per_patch }
  columns
}

// Call it from a `simd fn` that enables gathers, with the program loaded.
pub inline fn Heats.tick(edit self, track: Track, edit brain: Machine, program: Program) -> Tick {
  proved require brain.has_loaded(program)
  claim @follow(old self, track.courses, result)
  claim result.was_decided(program, old brain, brain) and brain.has_loaded(program)
  claim never panics
  claim terminates

  columns = @columns()
  here = track.patches_at(columns, @lane)
  var grounds = [u16(0); heat_count], sites = [u16(0); heat_count], statuses = [u16(0); heat_count]
  for heat in 0..heat_count { grounds[heat] = here[heat].ground() }
  for heat in 0..heat_count { sites[heat] = here[heat].site() }
  @eat(columns, sites)
  for heat in 0..heat_count {
    statuses[heat] = patch.with_energy(sites[heat], @energy[heat])
  }

  prove every heat in 0..heat_count { patch.energy_in(statuses[heat]) == @energy[heat] }
  feel(edit brain, grounds, statuses, proof_only(program))
  (wanted_paces, wanted_turns) = brain.tick(program)
  var paces: [Pace; heat_count] = [0; heat_count], turns: [Turn; heat_count] = [0; heat_count]
  for heat in 0..heat_count {
    invariant every done in 0..heat {
      paces[done] == actual_pace(wanted_paces[done], @energy[done])
        and turns[done] == actual_turn(wanted_turns[done], paces[done])
    }

    paces[heat] = actual_pace(wanted_paces[heat], @energy[heat])
    turns[heat] = actual_turn(wanted_turns[heat], paces[heat])
  }

  spec fed = self
  @crawl(sites, paces, turns)
  tick = Tick { grounds, statuses, paces, turns }
  prove every heat in 0..heat_count { @follows(old self, track.courses[heat], tick, heat) } by {
    follows_rules(old self, fed, self, track.courses[heat], here[heat], tick, heat)
  }

  tick
}

inline fn feel(
  edit brain: Machine,
  grounds: [u16; heat_count],
  statuses: [u16; heat_count],
  program: ProofOnly<Program>,
) {
  claim every heat in 0..heat_count {
    brain.senses(heat) == patch.readings(grounds[heat], statuses[heat])
      and brain.memory(heat) == (old brain).memory(heat)
  }

  claim if (old brain).has_loaded(program) { brain.has_loaded(program) }

  patch.for_each_sense(sense => {
    brain.feel(sense, row(heat => patch.reading(sense, grounds[heat], statuses[heat])))
  })
}

// A snail that has finished is left with no energy, and so makes no more moves.
inline fn Heats.eat(edit self, columns: [TrackColumn; heat_count], sites: [u16; heat_count]) {
  proved require every heat in 0..heat_count { columns[heat] == @position[heat] / steps_per_patch }
  claim every heat in 0..heat_count { @has_eaten(old self, sites[heat], heat) }
  claim @position == old @position and @lane == old @lane and @ticks == old @ticks

  for heat in 0..heat_count {
    eats = patch.has_lettuce(sites[heat]) & (@last_meal[heat] != columns[heat])
    @last_meal[heat] = if eats { columns[heat] } else { @last_meal[heat] }
    most = if @position[heat] < finish_line { i16(full_energy) } else { 0 }
    @energy[heat] = min(@energy[heat] + if eats { energy_per_lettuce } else { 0 }, most)
  }
}

inline fn Heats.crawl(
  edit self,
  sites: [u16; heat_count],
  paces: [Pace; heat_count],
  turns: [Turn; heat_count],
) {
  claim every heat in 0..heat_count {
    @has_crawled(old self, sites[heat], paces[heat], turns[heat], heat)
  }

  claim @last_meal == old @last_meal

  for heat in 0..heat_count {
    (pace, turn) = (paces[heat], turns[heat])
    @ticks[heat] = @ticks[heat].saturating_add(if @position[heat] < finish_line { 1 } else { 0 })

    // Turning costs a quarter of a move, even if the wall is in the way.
    steps = pace * patch.glide(sites[heat])
    @position[heat] =
      min(@position[heat] + if turn == 0 { steps } else { steps - (steps >> 2) }, finish_line)
    @lane[heat] = (@lane[heat] + turn).clamp(0, lane_count - 1)
    @energy[heat] = (@energy[heat] - pace * pace + energy_per_tick).clamp(0, full_energy)
  }
}

// Returns the least that the heats' times can add up to, which is exact once they're over. There's
// a par for each heat, or for none.
pub inline fn Heats.least_time(self, clock: Int, pars: [Par]) -> Int {
  proved require pars.size == 0 or pars.size == heat_count
  claim result == @ticks_taken() + @least_left(clock, pars, heat_count)
  claim never panics

  var total = 0
  for heat in 0..heat_count { total += @ticks[heat] }

  if clock == time_limit {
    for position in @position {
      total += (finish_line - Int(position)).ceil_div(steps_per_penalty_tick)
    }

    return total
  }

  for heat, par in pars {
    if @position[heat] < finish_line {
      total += par.ticks_left(@position[heat], @lane[heat], @energy[heat])
    }
  }

  total
}
