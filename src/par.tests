import random
import ./gardens { even_course }

// The cheapest way to the finish from every step and lane, before and after the lettuce of that
// column is eaten.
fn plain_costs(course: Course) -> List<[(Int, Int); lane_count]> {
  var costs = List.filled(64 * 256, [(0, 0); lane_count])
  for position in reverse 0..64 * 256 {
    ground = course.columns[position / 256]
    for lane in 0..7 {
      penalty = (64 * 256 - position) * tick_price / 64
      var fresh = penalty, eaten = penalty
      for pace in 1..=9 {
        steps = pace * (7 + 2 * ground.damp[lane] - 2 * ground.slope)
        for turn in -1..=1 {
          next = position + if turn == 0 { steps } else { (3 * steps + 3) / 4 }
          after = if next < 64 * 256 { costs[next][(lane + turn).clamp(0, 6)] } else { (0, 0) }
          price = tick_price + pace * pace - 16
          fresh = min(fresh, price + after.0)
          eaten = min(eaten, price + if next / 256 == position / 256 { after.1 } else { after.0 })
        }
      }

      costs[position][lane] = (if ground.lettuce == lane { eaten - 160 } else { fresh }, eaten)
    }
  }

  costs
}

test "the costs are those of a plain search" {
  var rng = random.new(1), feast = even_course(3, 0)
  for at, edit column in feast.columns { column.lettuce = at * 3 % lane_count }
  garden = each(Course.random(edit rng), feast)
  (par, plain) = (Par.of(garden), plain_costs(garden))
  for stretch, places in plain.chunks(stretch_size).list() {
    for lane in 0..lane_count {
      expect par.costs[stretch][lane] == places.map(place => place[lane].0).min()
    }
  }
}

test "par on an even course is a little under a steady snail's time" {
  // At a pace of 4 it takes 196 ticks. At 5 it would take 156, and 23 more to regain the energy.
  expect Par.of(even_course(0, 7)).ticks_left(0, 3, 400) == 179
  expect Par.of(even_course(0, 7)).ticks_left(finish_line - 1, 3, 400) == 1
}
