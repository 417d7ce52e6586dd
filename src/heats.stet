// The rules of crawling. A snail races alone against the clock, in one heat on each course, and the
// heats run side by side.
import ./course { lane_count, max_damp, max_slope, scent_range }
import ./instruction { Sense, sense_count }
import ./machine { Row, heat_count, row }
import ./par { Par }
import ./patch { Patch }
import ./rules {
  energy_per_lettuce, energy_per_percent, energy_per_tick, finish_line, full_energy, max_pace,
  steps_per_patch, steps_per_penalty_tick, time_limit,
}
import ./span { Span }
import ./track { TrackColumn, TrackLane }

// What each sense can read while a snail is on its course.
pub const sense_spans: [Span; sense_count] = [
  Span { low: -max_slope, high: max_slope },
  Span { low: 0, high: max_damp },
  Span { low: 0, high: max_damp },
  Span { low: 0, high: max_damp },
  Span { low: 1 - lane_count, high: lane_count - 1 },
  Span { low: 0, high: scent_range },
  Span { low: energy_per_tick / energy_per_percent, high: 100 },
  Span { low: 0, high: lane_count - 1 },
]

// These ranges let the loops below run with no guards, and so as vectors.
type Position = i16 where 0 <= it <= finish_line
pub type Energy = i16 where 0 <= it <= full_energy
pub type Pace = i16 where 0 <= it <= max_pace
pub type Turn = i16 where -1 <= it <= 1

// What the snail does in one tick of each heat.
pub data Moves { pace: [Pace; heat_count], turn: [Turn; heat_count] }

// A snail that asks for more than it has the energy for stalls.
pub inline fn actual_pace(output: i16, energy: i16) -> Pace {
  wanted = output.clamp(0, max_pace)
  if wanted * wanted <= energy { wanted } else { 0 }
}

pub inline fn actual_turn(output: i16, pace: Pace) -> Turn {
  if pace > 0 { output.clamp(-1, 1) } else { 0 }
}

// Where the snail is in each heat.
pub type Heats {
  pub readonly position: [Position; heat_count] = [0; heat_count],
  pub readonly lane: [TrackLane; heat_count] = [lane_count / 2; heat_count],
  pub readonly energy: [Energy; heat_count] = [full_energy; heat_count],
  // A snail never goes backward, so this one column says which lettuce it has already eaten.
  last_meal: Row = [-1; heat_count],
  ticks: Row = [0; heat_count],
}

pub inline fn Heats.new() -> Heats { Heats {} }

pub inline fn Heats.have_finished(self) -> Bool { @position == [finish_line; heat_count] }

pub inline fn Heats.columns(self) -> [TrackColumn; heat_count] {
  var columns: [TrackColumn; heat_count] = [0; heat_count]
  for heat in 0..heat_count { columns[heat] = @position[heat] / steps_per_patch }
  columns
}

// A snail that has finished has nothing to spend, and so makes no more moves.
pub inline fn Heats.spendable(self) -> Row {
  row(heat => if @position[heat] < finish_line { @energy[heat] } else { 0 })
}

// Starts a tick: the snail eats any lettuce that it's on, and `feel` is given each of its senses.
pub inline fn Heats.look_around(
  edit self,
  columns: [TrackColumn; heat_count],
  here: [Patch; heat_count],
  feel: fn(Sense, Row),
) {
  for heat in 0..heat_count {
    eats = here[heat].has_lettuce() & (@last_meal[heat] != columns[heat])
    @last_meal[heat] = if eats { columns[heat] } else { @last_meal[heat] }
    @energy[heat] = min(@energy[heat] + if eats { energy_per_lettuce } else { 0 }, full_energy)
  }

  feel(:slope, row(heat => here[heat].slope()))
  feel(:damp, row(heat => here[heat].damp()))
  feel(:damp_left, row(heat => here[heat].damp_left()))
  feel(:damp_right, row(heat => here[heat].damp_right()))
  feel(:lettuce, row(heat => here[heat].lettuce_offset()))
  feel(:scent, row(heat => here[heat].scent()))
  feel(:energy, row(heat => @energy[heat] / energy_per_percent))
  feel(:lane, row(heat => @lane[heat]))
}

// Turns the brain's outputs into moves.
pub inline fn Heats.moves_for(self, paces: Row, turns: Row) -> Moves {
  var moves = Moves { pace: [0; heat_count], turn: [0; heat_count] }
  spendable = @spendable()
  for heat in 0..heat_count {
    moves.pace[heat] = actual_pace(paces[heat], spendable[heat])
    moves.turn[heat] = actual_turn(turns[heat], moves.pace[heat])
  }

  moves
}

// Ends a tick. A guessed move may cost more than the snail has, and is found out later.
pub inline fn Heats.crawl(edit self, here: [Patch; heat_count], moves: Moves) {
  for heat in 0..heat_count {
    (pace, turn) = (moves.pace[heat], moves.turn[heat])
    @ticks[heat] = @ticks[heat].saturating_add(if @position[heat] < finish_line { 1 } else { 0 })

    // Turning costs a quarter of a move, even if the wall is in the way.
    steps = pace * here[heat].glide()
    @position[heat] =
      min(@position[heat] + if turn == 0 { steps } else { steps - steps / 4 }, finish_line)
    @lane[heat] = (@lane[heat] + turn).clamp(0, lane_count - 1)
    @energy[heat] = (@energy[heat] - pace * pace + energy_per_tick).clamp(0, full_energy)
  }
}

// Returns the least that the heats' times can add up to, which is exact once they're over. There's
// a par for each heat, or for none.
pub inline fn Heats.least_time(self, clock: Int, pars: [Par]) -> Int {
  var total = 0
  for heat in 0..heat_count { total += @ticks[heat] }
  if clock == time_limit {
    for position in @position {
      total += (finish_line - Int(position)).ceil_div(steps_per_penalty_tick)
    }

    return total
  }

  for heat, par in pars {
    if @position[heat] < finish_line {
      total += par.ticks_left(@position[heat], @lane[heat], @energy[heat])
    }
  }

  total
}
