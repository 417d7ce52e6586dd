// A course's par: from each place on it, a time that no snail can beat, whatever its brain.
//
// Tracking energy would make the search far too large, so energy is given a price instead. A move
// costs its tick and the energy that it uses up, and a lettuce pays some back. A snail can't spend
// more energy than it has, so its time is at least the cheapest way to the finish, less the value
// of the energy that it starts with.
import ./course { Course, Lane, column_count, lane_count }
import ./patch { Patch }
import ./rules {
  energy_per_lettuce, energy_per_tick, finish_line, max_pace, steps_per_patch,
  steps_per_penalty_tick,
}

// Costs are counted in units of energy. Any price gives a true par, and this one about the highest.
const tick_price = 44

// Only the lowest cost in each stretch of this many steps is kept.
const stretch_size = 64
const stretches_per_patch = steps_per_patch / stretch_size

pub type Par { costs: List<[i16; lane_count]> }
  where costs.size == column_count * stretches_per_patch

// Works backward from the finish.
pub fn Par.of(course: Course) -> Par {
  var costs = List.filled(column_count * stretches_per_patch, [i16(0); lane_count])
  var window = [[i16(0); 2 * steps_per_patch]; lane_count]
  for column in reverse 0..column_count {
    step_back(edit window, column)
    var glides = [i16(0); lane_count]
    for lane in 0..lane_count {
      glides[lane] = patch.glide(Patch.at(course, column, lane).high_half())
    }

    // First find the costs once the column's lettuce is eaten, and then let the other lanes go to
    // it.
    settle(edit window, glides, none)
    if course.columns[column].lettuce is some(lettuce) {
      for edit cost in window[lettuce][..steps_per_patch] { cost -= energy_per_lettuce }
      settle(edit window, glides, lettuce)
    }

    for lane in 0..lane_count {
      for stretch in 0..stretches_per_patch {
        costs[column * stretches_per_patch + stretch][lane] =
          lowest(window[lane][stretch * stretch_size..(stretch + 1) * stretch_size])
      }
    }
  }

  Par { costs }
}

// Returns the fewest ticks that a snail can still be charged, if it hasn't finished.
pub inline fn Par.ticks_left(self, position: Size, lane: Lane, energy: i16) -> Int {
  require position < finish_line

  // The energy that it regains in its last tick can't be spent.
  cost = Int(@costs[position / stretch_size][lane]) - (Int(energy) - energy_per_tick)
  max(cost, 1).ceil_div(tick_price)
}

// The cost from each step of one column and of the next, in each lane.
type Window = [[i16; 2 * steps_per_patch]; lane_count]

// Moves the window back to this column, whose costs start as the penalty for being stopped there.
simd fn step_back(edit window: Window, column: Size) {
  require column < column_count

  var penalties = [i16(0); steps_per_patch]
  for at in 0..steps_per_patch {
    left = finish_line - column * steps_per_patch - at
    penalties[at] = i16(i32(left * tick_price) / steps_per_penalty_tick)
  }

  for edit costs in window {
    costs.copy_items(0, steps_per_patch, steps_per_patch)
    costs[..steps_per_patch].copy_from(penalties)
  }
}

const block_size = 32

// Lowers the column's costs until no move lowers any, in every lane but the fixed one. A short move
// lands in the block that it starts from, so a block may take several rounds.
simd fn settle(edit window: Window, glides: [i16; lane_count], fixed: Lane?) {
  for block in reverse 0..steps_per_patch / block_size {
    start = block * block_size
    var longest = steps_per_patch
    loop {
      var has_changed = false
      for lane in 0..lane_count {
        if lane == fixed { continue }
        (left, right) = (max(lane - 1, 0), min(lane + 1, lane_count - 1))
        var best = [i16(0); block_size]
        for k in 0..block_size { best[k] = window[lane][start + k] }
        before = best
        for pace in 1..=max_pace {
          straight = u8(pace * glides[lane])
          turning = straight - straight / 4
          if turning >= longest { break }
          price = i16(tick_price + pace * pace - energy_per_tick)
          for k in 0..block_size {
            turned = min(window[left][start + turning + k], window[right][start + turning + k])
            best[k] =
              min(best[k], min(window[lane][start + straight + k], turned).saturating_add(price))
          }
        }

        has_changed |= best != before
        for k in 0..block_size { window[lane][start + k] = best[k] }
      }

      if not has_changed { break }
      longest = block_size
    }
  }
}

simd fn lowest(costs: [i16]) -> i16 {
  var least = i16.max_value()
  for cost in costs { least = min(least, cost) }
  least
}
