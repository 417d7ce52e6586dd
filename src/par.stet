// A course's par: from each place on it, a time that no snail can beat, whatever its brain.
//
// Tracking energy would make the search far too large, so energy is given a price instead. A move
// costs its tick and the energy that it uses up, and a lettuce pays some back. A snail can't spend
// more energy than it has, so its time is at least the cheapest way to the finish, less the value
// of the energy that it starts with.
part par_proof

import ./course { Course, Lane, column_count, lane_count }
import ./patch { Patch }
import ./racing { Brain, Crawler }
import ./rules {
  energy_per_lettuce, energy_per_tick, finish_line, max_pace, steps_per_patch,
  steps_per_penalty_tick, time_limit,
}

// Costs are counted in units of energy. Any price gives a true par, and this one about the highest.
const tick_price = 44

// Only the lowest cost in each stretch of this many steps is kept.
const stretch_size = 64
const stretches_per_patch = steps_per_patch / stretch_size

pub type Par { costs: List<[i16; lane_count]> }
  where costs.size == column_count * stretches_per_patch

// No brain beats a par, from wherever its race has got to.
pub proof fn is_never_beaten(par: Par, course: Course, brain: Brain, clock: Int) {
  require par.is_for(course), 0 <= clock <= time_limit
  claim if racing.heat(course, brain, clock).snail is some(snail) {
    clock + par.ticks_left(snail.position, snail.lane, i16(snail.energy))
      <= racing.heat_time(course, brain)
  }

  if racing.heat(course, brain, clock).snail is some(snail) {
    cost = Int(par.costs[snail.position / stretch_size][snail.lane])
    lower_is_floor(course, snail.position, snail.lane, false, cost, snail.has_eaten, cost)
    floor_is_never_beaten(course, brain, clock, snail, cost)
    racing.time_from(course, brain, clock)
  }
}

// Works backward from the finish.
pub fn Par.of(course: Course) -> Par {
  claim result.is_for(course)
  claim never panics
  claim terminates

  var costs = List.filled(column_count * stretches_per_patch, [i16(0); lane_count])
  var window = [[i16(0); 2 * steps_per_patch]; lane_count]
  for column in reverse 0..column_count {
    // From this column on, no way to the finish is cheaper than the costs say.
    invariant has_floors(window, course, column, false, 0) and are_floors(costs, course, column)

    find_costs(edit window, course, column)
    keep_lowest(edit costs, window, column, proof_only(course))
  }

  Par { costs }
}

// Moves the window back to this column, and fills in its costs.
fn find_costs(edit window: Window, course: Course, column: Size) {
  require column < column_count

  spec least = (column + 1 - column_count) * energy_per_lettuce
  proved require has_floors(window, course, column + 1, false, 0) and is_above(window, least)
  claim has_floors(window, course, column, false, 0)
  claim is_above(window, least - energy_per_lettuce)
  claim never panics
  claim terminates

  step_back(edit window, column)
  var glides: Glides = [1; lane_count]
  for lane in 0..lane_count {
    glides[lane] = patch.glide(Patch.at(course, column, lane).site())
  }

  // First find the costs once the column's lettuce is eaten, and then let the other lanes go to it.
  settle(edit window, glides, none, proof_only(least))
  if course.columns[column].lettuce is some(lettuce) {
    proof settled_are_floors(window, course, column, glides, none, true, 0)
    spec eaten = window
    for at in 0..steps_per_patch {
      invariant has_meal(window, eaten, lettuce, at)

      window[lettuce][at] -= energy_per_lettuce
    }

    settle(edit window, glides, lettuce, proof_only(least - energy_per_lettuce))
    prove every at in 0..steps_per_patch {
      is_floor(course, column * steps_per_patch + at, lettuce, false, window[lettuce][at])
    } by {
      meal_lowers_floor(course, column * steps_per_patch + at, lettuce, eaten[lettuce][at])
    }

    proof settled_are_floors(window, course, column, glides, lettuce, false, 0)
  } else {
    proof settled_are_floors(window, course, column, glides, none, false, 0)
  }
}

fn keep_lowest(
  edit costs: [[i16; lane_count]],
  window: Window,
  column: Size,
  course: ProofOnly<Course>,
) {
  require column < column_count, costs.size == column_count * stretches_per_patch
  proved require has_floors(window, course, column, false, 0)
  proved require are_floors(costs, course, column + 1)
  claim are_floors(costs, course, column)
  claim never panics
  claim terminates

  first = column * stretches_per_patch
  for stretch in reverse 0..stretches_per_patch {
    invariant every later in first + stretch..costs.size { is_stretch(costs[later], course, later) }

    var least = [i16(0); lane_count]
    for lane in 0..lane_count {
      least[lane] = lowest(window[lane][stretch * stretch_size..(stretch + 1) * stretch_size])
    }

    proof lowest_are_floors(window, course, column, stretch, least)
    costs[first + stretch] = least
  }
}

// Returns the fewest ticks that a snail can still be charged, if it hasn't finished.
pub inline fn Par.ticks_left(self, position: Size, lane: Lane, energy: i16) -> Int {
  require position < finish_line

  // The energy that it regains in its last tick can't be spent.
  cost = Int(@costs[position / stretch_size][lane]) - (Int(energy) - energy_per_tick)
  max(cost, 1).ceil_div(tick_price)
}

// The cost from each step of one column and of the next, in each lane.
type Window = [[i16; 2 * steps_per_patch]; lane_count]

// How far a snail goes for each unit of its pace, in each lane of a column.
type Glide = i16 where 1 <= it <= 27
type Glides = [Glide; lane_count]

// Moves the window back to this column, whose costs start as the penalty for being stopped there.
simd fn step_back(edit window: Window, column: Size) {
  require column < column_count
  claim every lane in 0..lane_count { is_stepped_back(window[lane], (old window)[lane], column) }

  var penalties = [i16(0); steps_per_patch]
  for at in 0..steps_per_patch {
    left = finish_line - column * steps_per_patch - at
    penalties[at] = i16(i32(left * tick_price) / steps_per_penalty_tick)
  }

  for edit costs in window {
    costs.copy_items(0, steps_per_patch, steps_per_patch)
    costs[..steps_per_patch].copy_from(penalties)
  }
}

const block_size = 32

type Block = [i16; block_size]

// Lowers the column's costs until no move lowers any, in every lane but the fixed one. A short move
// lands in the block that it starts from, so a block may take several rounds.
simd fn settle(edit window: Window, glides: Glides, fixed: Lane?, least: ProofOnly<Int>) {
  proved require is_above(window, least)
  claim is_lowered(window, old window, fixed, 0, steps_per_patch) and is_above(window, least)
  claim is_settled(window, window, glides, fixed, 0, steps_per_patch, 0, steps_per_patch)
  claim never panics
  claim terminates

  for block in reverse 0..steps_per_patch / block_size {
    start = block * block_size
    spec before = window
    var longest = steps_per_patch
    loop {
      // The moves that are no longer tried can't lower any of the block's costs.
      invariant is_settled(
        window,
        window,
        glides,
        fixed,
        start,
        start + block_size,
        longest,
        steps_per_patch,
      )
      decreases height(window, lane_count)

      spec earlier = window
      has_changed = lower_block(edit window, glides, fixed, start, longest, least)
      proof round_settles(window, earlier, glides, fixed, start, longest, has_changed)
      if not has_changed { break }
      longest = block_size
    }

    proof later_stay_settled(window, before, glides, fixed, start)
  }
}

// Tries each move that's shorter than `longest` once, and returns whether any lowered a cost.
inline fn lower_block(
  edit window: Window,
  glides: Glides,
  fixed: Lane?,
  start: Size,
  longest: Int,
  least: ProofOnly<Int>,
) -> Bool {
  require start <= steps_per_patch - block_size
  proved require is_above(window, least)

  spec end = start + block_size
  claim is_lowered(window, old window, fixed, start, end) and is_above(window, least)
  claim is_settled(window, old window, glides, fixed, start, end, 0, longest)
  claim if result {
    height(window, lane_count) < height(old window, lane_count)
  } else {
    is_lowered(window, old window, fixed, 0, 0)
  }

  var has_changed = false
  for lane in 0..lane_count {
    invariant height(window, lane_count) + Int(has_changed) <= height(old window, lane_count)

    if lane == fixed { continue }
    var before: Block = [0; block_size]
    for k in 0..block_size { before[k] = window[lane][start + k] }
    best = cheapest(window, glides[lane], lane, start, longest, before, least)
    has_changed |= best != before
    spec earlier = window
    for k in 0..block_size {
      invariant has_block(window, earlier, lane, start, best, k)

      window[lane][start + k] = best[k]
    }

    proof block_lowers(window, earlier, lane, start, best, before)
    proof lane_settles(window[lane], earlier, old window, glides[lane], lane, start, longest, best)
  }

  has_changed
}

// Lowers one lane's costs in a block, by each move that's shorter than `longest`.
inline fn cheapest(
  window: Window,
  glide: Glide,
  lane: Lane,
  start: Size,
  longest: Int,
  costs: Block,
  least: ProofOnly<Int>,
) -> Block {
  require start <= steps_per_patch - block_size
  proved require is_above(window, least) and every k in 0..block_size { costs[k] >= least }
  claim every k in 0..block_size { least <= result[k] <= costs[k] }
  claim has_tried(result, window, glide, lane, start, longest, max_pace + 1)

  (left, right) = (max(lane - 1, 0), min(lane + 1, lane_count - 1))
  var best = costs
  for pace in 1..max_pace + 1 {
    straight = u8(pace * glide)
    turning = straight - straight / 4
    if turning >= longest { break }
    price = i16(tick_price + pace * pace - energy_per_tick)
    for k in 0..block_size {
      turned = min(window[left][start + turning + k], window[right][start + turning + k])
      best[k] = min(best[k], min(window[lane][start + straight + k], turned).saturating_add(price))
    }
  }

  best
}

simd fn lowest(costs: [i16]) -> i16 {
  claim every cost in costs { result <= cost }

  var least = i16.max_value()
  for cost in costs { least = min(least, cost) }
  least
}
