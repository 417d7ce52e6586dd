// Why no snail beats a par. A floor is a cost that no way to the finish can go below. Costs that no
// move can lower are floors, and a floor limits the time of any snail that gets there.
part of par

spec fn price_of(pace: Int) -> Int { tick_price + pace * pace - energy_per_tick }

spec fn stop_cost(position: Int) -> Int {
  (finish_line - position) * tick_price / steps_per_penalty_tick
}

spec fn lane_after(lane: Lane, turn: Int) -> Lane { max(0, min(lane + turn, lane_count - 1)) }

// Being stopped here costs at least this much, and so does each move with the way on from it.
spec fn is_floor(course: Course, position: Int, lane: Lane, has_eaten: Bool, cost: Int) -> Bool {
  opaque

  decreases finish_line - position

  if not (0 <= position < finish_line) { return cost <= 0 }
  column = position / steps_per_patch
  eats = not has_eaten and course.columns[column].lettuce == lane
  rest = cost + if eats { energy_per_lettuce } else { 0 }
  rest <= stop_cost(position) and every pace in 1..max_pace + 1 {
    every turn in -1..2 {
      next = position + max(1, racing.steps(pace, turn, racing.glide(course, column, lane)))
      is_eaten = (has_eaten or eats) and next / steps_per_patch == column
      is_floor(course, next, lane_after(lane, turn), is_eaten, rest - price_of(pace))
    }
  }
}

spec fn is_stretch(costs: [i16; lane_count], course: Course, stretch: Int) -> Bool {
  every lane in 0..lane_count {
    every position in stretch * stretch_size..(stretch + 1) * stretch_size {
      is_floor(course, position, lane, false, costs[lane])
    }
  }
}

spec fn are_floors(costs: [[i16; lane_count]], course: Course, first_column: Int) -> Bool {
  every stretch in max(first_column, 0) * stretches_per_patch..costs.size {
    is_stretch(costs[stretch], course, stretch)
  }
}

pub spec fn Par.is_for(self, course: Course) -> Bool { are_floors(@costs, course, 0) }

// A floor is still one if it's lowered, or if the lettuce is gone.
proof fn lower_is_floor(
  course: Course,
  position: Int,
  lane: Lane,
  had_eaten: Bool,
  cost: Int,
  has_eaten: Bool,
  lower: Int,
) {
  require is_floor(course, position, lane, had_eaten, cost),
    lower <= cost,
    has_eaten or not had_eaten
  decreases finish_line - position
  claim is_floor(course, position, lane, has_eaten, lower)

  if 0 <= position < finish_line {
    column = position / steps_per_patch
    is_lettuce = course.columns[column].lettuce == lane
    rest = cost + if is_lettuce and not had_eaten { energy_per_lettuce } else { 0 }
    less = lower + if is_lettuce and not has_eaten { energy_per_lettuce } else { 0 }
    prove every pace in 1..max_pace + 1, turn in -1..2 {
      next = position + max(1, racing.steps(pace, turn, racing.glide(course, column, lane)))
      is_eaten = (has_eaten or is_lettuce) and next / steps_per_patch == column
      is_floor(course, next, lane_after(lane, turn), is_eaten, less - price_of(pace))
    } by {
      to = position + max(1, racing.steps(pace, turn, racing.glide(course, column, lane)))
      stays = to / steps_per_patch == column
      lower_is_floor(
        course,
        to,
        lane_after(lane, turn),
        (had_eaten or is_lettuce) and stays,
        rest - price_of(pace),
        (has_eaten or is_lettuce) and stays,
        less - price_of(pace),
      )
    }
  }
}

proof fn meal_lowers_floor(course: Course, position: Int, lane: Lane, cost: Int) {
  require 0 <= position < finish_line
  require course.columns[position / steps_per_patch].lettuce == lane
  claim is_floor(course, position, lane, true, cost)
    == is_floor(course, position, lane, false, cost - energy_per_lettuce)
}

// One tick: what's left of a floor after a move, or after standing still, is a floor.
proof fn floor_after_move(course: Course, hungry: Crawler, pace: Int, turn: Int, cost: Int) {
  require is_floor(course, hungry.position, hungry.lane, hungry.has_eaten, cost)
  require 0 <= pace <= max_pace, -1 <= turn <= 1, pace > 0 or turn == 0

  spec eats = not hungry.has_eaten and course.columns[hungry.column()].lettuce == hungry.lane
  spec rest = cost + (if eats { energy_per_lettuce } else { 0 }) - price_of(pace)
  claim if hungry.fed(course).moved(course, pace, turn) is some(next) {
    is_floor(course, next.position, next.lane, next.has_eaten, rest)
  } else {
    rest <= 0
  }

  snail = hungry.fed(course)
  if pace == 0 {
    (position, has_eaten) = (snail.position, snail.has_eaten)
    lower_is_floor(course, position, snail.lane, has_eaten, rest + price_of(0), has_eaten, rest)
  }
}

// A snail can only spend the energy that it has, and what it gains on the way.
proof fn floor_is_never_beaten(
  course: Course,
  brain: Brain,
  clock: Int,
  snail: Crawler,
  cost: Int,
) {
  require 0 <= clock <= time_limit, racing.heat(course, brain, clock).snail == snail
  require is_floor(course, snail.position, snail.lane, snail.has_eaten, cost)
  decreases time_limit - clock
  claim (racing.heat_time(course, brain) - clock) * tick_price
    >= cost - (snail.energy - energy_per_tick)

  racing.heat_bounds(course, brain, clock)
  if clock < time_limit {
    after = racing.heat(course, brain, clock + 1)
    fed = snail.fed(course)
    (pace, turn) = racing.allowed(brain.move(after.sensed), fed.energy)
    floor_after_move(course, snail, pace, turn, cost)
    eats = not snail.has_eaten and course.columns[snail.column()].lettuce == snail.lane
    rest = cost + (if eats { energy_per_lettuce } else { 0 }) - price_of(pace)
    racing.time_from(course, brain, clock + 1)
    if after.snail is some(next) { floor_is_never_beaten(course, brain, clock + 1, next, rest) }
  }
}

proof fn faster_goes_farther(pace: Int, glide: Int) {
  require 1 <= pace <= max_pace, 1 <= glide <= 27
  claim 1 <= racing.steps(pace, 1, glide) <= racing.steps(pace, 0, glide) <= 243
  claim every faster in pace..max_pace + 1 {
    racing.steps(faster, 1, glide) >= racing.steps(pace, 1, glide)
  }
}

// The window's first column has floors, from this step on.
spec fn has_floors(
  window: Window,
  course: Course,
  column: Int,
  has_eaten: Bool,
  from: Int,
) -> Bool {
  every lane in 0..lane_count, at in max(from, 0)..steps_per_patch {
    is_floor(course, column * steps_per_patch + at, lane, has_eaten, window[lane][at])
  }
}

// The window's second column has floors, and no cost in its first is above that of being stopped.
spec fn has_next_floors(window: Window, course: Course, column: Int) -> Bool {
  every lane in 0..lane_count, at in 0..2 * steps_per_patch {
    position = column * steps_per_patch + at
    if at < steps_per_patch {
      window[lane][at] <= stop_cost(position)
    } else {
      is_floor(course, position, lane, false, window[lane][at])
    }
  }
}

spec fn is_above(window: Window, least: Int) -> Bool {
  every lane in 0..lane_count, at in 0..2 * steps_per_patch { window[lane][at] >= least }
}

type Costs = [i16; 2 * steps_per_patch]

spec fn is_stepped_back(costs: Costs, before: Costs, column: Int) -> Bool {
  every at in 0..2 * steps_per_patch {
    if at < steps_per_patch {
      costs[at] == stop_cost(column * steps_per_patch + at)
    } else {
      costs[at] == before[at - steps_per_patch]
    }
  }
}

spec fn has_meal(window: Window, before: Window, lettuce: Lane, end: Int) -> Bool {
  every lane in 0..lane_count, at in 0..2 * steps_per_patch {
    window[lane][at]
      == before[lane][at] - if lane == lettuce and at < end { energy_per_lettuce } else { 0 }
  }
}

// Some costs between these steps may be lower, outside the fixed lane. The rest are the same.
spec fn is_lowered(window: Window, before: Window, fixed: Lane?, from: Int, to: Int) -> Bool {
  every lane in 0..lane_count, at in 0..2 * steps_per_patch {
    if from <= at < to and lane != fixed {
      window[lane][at] <= before[lane][at]
    } else {
      window[lane][at] == before[lane][at]
    }
  }
}

spec fn cost_at(window: Window, lane: Lane, at: Int) -> Int {
  if 0 <= at < 2 * steps_per_patch { window[lane][at] } else { 0 }
}

// The least that it costs to go on at this pace.
spec fn offer(window: Window, glide: Int, lane: Lane, at: Int, pace: Int) -> Int {
  turned = at + racing.steps(pace, 1, glide)
  aside =
    min(cost_at(window, lane_after(lane, -1), turned), cost_at(window, lane_after(lane, 1), turned))
  price_of(pace) + min(cost_at(window, lane, at + racing.steps(pace, 0, glide)), aside)
}

spec fn has_tried(
  best: Block,
  window: Window,
  glide: Int,
  lane: Lane,
  start: Int,
  longest: Int,
  end_pace: Int,
) -> Bool {
  every k in 0..block_size, pace in 1..end_pace {
    racing.steps(pace, 1, glide) >= longest
      or best[k] <= offer(window, glide, lane, start + k, pace)
  }
}

// No move into the window lowers the costs between these steps, if it's of one of these lengths.
spec fn is_lane_settled(
  costs: Costs,
  window: Window,
  glide: Int,
  lane: Lane,
  from: Int,
  to: Int,
  shortest: Int,
  longest: Int,
) -> Bool {
  every at in max(from, 0)..min(to, steps_per_patch), pace in 1..max_pace + 1 {
    if shortest <= racing.steps(pace, 1, glide) < longest {
      costs[at] <= offer(window, glide, lane, at, pace)
    }
  }
}

spec fn is_settled(
  costs: Window,
  window: Window,
  glides: Glides,
  fixed: Lane?,
  from: Int,
  to: Int,
  shortest: Int,
  longest: Int,
) -> Bool {
  every lane in 0..lane_count {
    lane == fixed
      or is_lane_settled(costs[lane], window, glides[lane], lane, from, to, shortest, longest)
  }
}

spec fn has_block(
  window: Window,
  before: Window,
  own: Lane,
  start: Int,
  block: Block,
  count: Int,
) -> Bool {
  every lane in 0..lane_count, at in 0..2 * steps_per_patch {
    is_new = lane == own and start <= at < start + min(count, block_size)
    window[lane][at] == if is_new { block[at - start] } else { before[lane][at] }
  }
}

// How far the first costs of a lane, or of the window's first lanes, could still fall.
spec fn lane_height(costs: Costs, count: Int) -> Int {
  decreases count
  claim result >= 0

  if not (0 < count <= costs.size) { return 0 }
  lane_height(costs, count - 1) + Int(costs[count - 1]) - i16.min_value()
}

spec fn height(window: Window, lanes: Int) -> Int {
  decreases lanes
  claim result >= 0

  if not (0 < lanes <= lane_count) { return 0 }
  height(window, lanes - 1) + lane_height(window[lanes - 1], 2 * steps_per_patch)
}

proof fn lane_falls(costs: Costs, before: Costs, count: Int) {
  require 0 <= count <= costs.size, every at in 0..costs.size { costs[at] <= before[at] }
  decreases count
  claim lane_height(costs, count) <= lane_height(before, count)
  claim every at in 0..count {
    costs[at] == before[at] or lane_height(costs, count) < lane_height(before, count)
  }

  if count > 0 { lane_falls(costs, before, count - 1) }
}

proof fn window_falls(window: Window, before: Window, lanes: Int) {
  require 0 <= lanes <= lane_count, is_lowered(window, before, none, 0, steps_per_patch)
  decreases lanes
  claim height(window, lanes) <= height(before, lanes)
  claim every lane in 0..lanes, at in 0..steps_per_patch {
    window[lane][at] == before[lane][at] or height(window, lanes) < height(before, lanes)
  }

  if lanes > 0 {
    window_falls(window, before, lanes - 1)
    lane_falls(window[lanes - 1], before[lanes - 1], 2 * steps_per_patch)
  }
}

proof fn block_lowers(
  window: Window,
  earlier: Window,
  lane: Lane,
  start: Int,
  best: Block,
  before: Block,
) {
  require 0 <= start <= steps_per_patch - block_size
  require has_block(window, earlier, lane, start, best, block_size)
  require every k in 0..block_size { best[k] <= before[k] == earlier[lane][start + k] }
  claim is_lowered(window, earlier, none, start, start + block_size)
  claim height(window, lane_count) + Int(best != before) <= height(earlier, lane_count)

  window_falls(window, earlier, lane_count)
}

proof fn lane_settles(
  costs: Costs,
  earlier: Window,
  first: Window,
  glide: Int,
  lane: Lane,
  start: Int,
  longest: Int,
  best: Block,
) {
  require 0 <= start <= steps_per_patch - block_size
  require every at in start..start + block_size { costs[at] == best[at - start] }
  require is_lowered(earlier, first, none, 0, steps_per_patch)
  require has_tried(best, earlier, glide, lane, start, longest, max_pace + 1)
  claim is_lane_settled(costs, first, glide, lane, start, start + block_size, 0, longest)
}

// A move that leaves the block lands where nothing has changed.
proof fn round_settles(
  window: Window,
  before: Window,
  glides: Glides,
  fixed: Lane?,
  start: Int,
  longest: Int,
  has_changed: Bool,
) {
  spec end = start + block_size
  spec shortest = if has_changed { block_size } else { 0 }

  require is_lowered(window, before, fixed, start, if has_changed { end } else { start })
  require is_settled(before, before, glides, fixed, start, end, longest, steps_per_patch)
  require is_settled(window, before, glides, fixed, start, end, 0, longest)
  require 0 <= start <= steps_per_patch - block_size

  claim is_settled(window, window, glides, fixed, start, end, shortest, steps_per_patch)

  prove every lane in 0..lane_count, at in start..end, pace in 1..max_pace + 1 {
    if lane != fixed and shortest <= racing.steps(pace, 1, glides[lane]) {
      window[lane][at] <= offer(window, glides[lane], lane, at, pace)
    }
  } by {
    prove offer(window, glides[lane], lane, at, pace) == offer(before, glides[lane], lane, at, pace)
  }
}

proof fn later_stay_settled(
  window: Window,
  before: Window,
  glides: Glides,
  fixed: Lane?,
  start: Int,
) {
  spec end = start + block_size

  require 0 <= start <= steps_per_patch - block_size, is_lowered(window, before, fixed, start, end)
  require is_settled(before, before, glides, fixed, end, steps_per_patch, 0, steps_per_patch)
  require is_settled(window, window, glides, fixed, start, end, 0, steps_per_patch)

  claim is_settled(window, window, glides, fixed, start, steps_per_patch, 0, steps_per_patch)
}

proof fn settled_are_floors(
  window: Window,
  course: Course,
  column: Int,
  glides: Glides,
  fixed: Lane?,
  has_eaten: Bool,
  from: Int,
) {
  require 0 <= column < column_count, 0 <= from <= steps_per_patch
  require every lane in 0..lane_count { glides[lane] == racing.glide(course, column, lane) }
  require has_eaten or course.columns[column].lettuce == fixed
  require has_next_floors(window, course, column)
  require is_settled(window, window, glides, fixed, 0, steps_per_patch, 0, steps_per_patch)
  require if fixed is some(lane) {
    every at in 0..steps_per_patch {
      is_floor(course, column * steps_per_patch + at, lane, has_eaten, window[lane][at])
    }
  }

  decreases steps_per_patch - from
  claim has_floors(window, course, column, has_eaten, from)

  if from < steps_per_patch {
    settled_are_floors(window, course, column, glides, fixed, has_eaten, from + 1)
    prove every lane in 0..lane_count {
      is_floor(course, column * steps_per_patch + from, lane, has_eaten, window[lane][from])
    } by {
      if lane != fixed {
        settled_is_floor(window, course, column, lane, glides[lane], has_eaten, from)
      }
    }
  }
}

proof fn settled_is_floor(
  window: Window,
  course: Course,
  column: Int,
  lane: Lane,
  glide: Int,
  has_eaten: Bool,
  at: Int,
) {
  require 0 <= column < column_count, 0 <= at < steps_per_patch
  require glide == racing.glide(course, column, lane)
  require has_eaten or course.columns[column].lettuce != lane
  require has_next_floors(window, course, column),
    has_floors(window, course, column, has_eaten, at + 1)
  require is_lane_settled(window[lane], window, glide, lane, 0, steps_per_patch, 0, steps_per_patch)

  spec position = column * steps_per_patch + at
  claim is_floor(course, position, lane, has_eaten, window[lane][at])

  prove every pace in 1..max_pace + 1, turn in -1..2 {
    next = position + max(1, racing.steps(pace, turn, glide))
    is_eaten = has_eaten and next / steps_per_patch == column
    is_floor(course, next, lane_after(lane, turn), is_eaten, window[lane][at] - price_of(pace))
  } by {
    // A move goes from 1 to 243 steps, so it lands further on in this column, or in the next.
    faster_goes_farther(pace, glide)
    (to, beside) = (at + racing.steps(pace, turn, glide), lane_after(lane, turn))
    stays = has_eaten and to < steps_per_patch
    rest = window[lane][at] - price_of(pace)
    lower_is_floor(
      course,
      column * steps_per_patch + to,
      beside,
      stays,
      window[beside][to],
      stays,
      rest,
    )
  }
}

spec fn is_least(least: i16, costs: Costs, stretch: Int) -> Bool {
  every at in max(stretch, 0) * stretch_size..min((stretch + 1) * stretch_size, costs.size) {
    least <= costs[at]
  }
}

proof fn lowest_are_floors(
  window: Window,
  course: Course,
  column: Int,
  stretch: Int,
  least: [i16; lane_count],
) {
  require 0 <= stretch < stretches_per_patch, has_floors(window, course, column, false, 0)
  require every lane in 0..lane_count { is_least(least[lane], window[lane], stretch) }

  spec whole = column * stretches_per_patch + stretch
  claim is_stretch(least, course, whole)

  prove every lane in 0..lane_count, position in whole * stretch_size..(whole + 1) * stretch_size {
    is_floor(course, position, lane, false, least[lane])
  } by {
    cost = window[lane][position - column * steps_per_patch]
    lower_is_floor(course, position, lane, false, cost, false, least[lane])
  }
}
