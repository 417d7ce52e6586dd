// A slow and obvious race, written from README.md's rules. It runs one heat at a time, on the plain
// interpreter, and takes each lettuce off the course as it's eaten.
import ./course { Course }
import ./instruction { Instruction }
import ./plain_brain { PlainBrain }

pub fn plain_time(courses: [Course], code: [Instruction]) -> Int {
  courses.sum(course => plain_heat(course, code).time)
}

// The trail has the column and the lane at the start of each tick.
pub data Heat { time: Int, trail: List<(Int, Int)> }

pub fn plain_heat(course: Course, code: [Instruction]) -> Heat {
  var trail = List<(Int, Int)>()
  var garden = copy course, brain = PlainBrain {}, position = 0, lane = 3, energy = 400
  for tick in 1..=400 {
    column = position / 256
    trail.push((column, lane))
    if garden.columns[column].lettuce == lane {
      garden.columns[column].lettuce = none
      energy = min(energy + 160, 400)
    }

    ground = garden.columns[column]
    scent = garden.scent(column, lane)
    (pace_output, turn_output) = brain.tick(code, [
      i16(ground.slope),
      i16(ground.damp[lane]),
      i16(if lane == 0 { 0 } else { ground.damp[lane - 1] }),
      i16(if lane == 6 { 0 } else { ground.damp[lane + 1] }),
      i16(scent.offset),
      i16(scent.strength),
      i16(energy / 4),
      i16(lane),
    ])

    pace = min(pace_output, 9)
    if pace > 0 and pace * pace <= energy {
      steps = pace * (7 + 2 * ground.damp[lane] - 2 * ground.slope)
      position += if turn_output == 0 { steps } else { (3 * steps + 3) / 4 }
      if turn_output < 0 and lane > 0 { lane -= 1 }
      if turn_output > 0 and lane < 6 { lane += 1 }
      energy -= pace * pace
    }

    energy = min(energy + 16, 400)
    if position >= 64 * 256 { return Heat { time: tick, trail } }
  }

  Heat { time: 400 + (64 * 256 - position + 63) / 64, trail }
}
