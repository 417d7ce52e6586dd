// The courses of a race, laid out for quick reading.
import parallel
import ./course { Course, column_count, lane_count }
import ./machine { heat_count }
import ./par { Par }
import ./patch { Patch }

// A blank patch rounds the lanes up to a power of two.
const patches_per_column = lane_count + 1

// Each heat has an extra column of blank patches, where a snail waits once it has finished.
const patches_per_heat = (column_count + 1) * patches_per_column

pub type TrackColumn = i16 where 0 <= it <= column_count
pub type TrackLane = i16 where 0 <= it < lane_count

pub type Track { pub readonly courses: List<Course>, patches: List<Patch> }
  where courses.size == heat_count, patches.size == heat_count * patches_per_heat
  claim describe_courses(@patches, @courses)

// Each patch that isn't blank is that of its heat, column and lane.
spec fn describe_courses(patches: [Patch], courses: [Course]) -> Bool {
  every at in 0..patches.size {
    (heat, place) = (at / patches_per_heat, at % patches_per_heat)
    (column, lane) = (place / patches_per_column, place % patches_per_column)
    if heat < courses.size and column < column_count and lane < lane_count {
      patches[at].describes(courses[heat], column, lane)
    }
  }
}

pub fn Track.new(take courses: List<Course>) -> Track {
  require courses.size == heat_count
  claim result.courses == courses

  var patches = List<Patch>()
  patches.reserve(heat_count * patches_per_heat)
  for heat, course in courses {
    invariant patches.size == heat * patches_per_heat and describe_courses(patches, courses)

    for column in 0..column_count {
      invariant patches.size == heat * patches_per_heat + column * patches_per_column
      invariant describe_courses(patches, courses)

      for lane in 0..lane_count {
        invariant patches.size == heat * patches_per_heat + column * patches_per_column + lane
        invariant describe_courses(patches, courses)

        patches.push(Patch.at(course, column, lane))
      }

      patches.push(patch.blank)
    }

    patches.grow_by(patches_per_column, patch.blank)
  }

  Track { courses, patches }
}

// Fetches one patch for each heat. Call it from a function that enables gathers.
pub inline fn Track.patches_at(
  self,
  columns: [TrackColumn; heat_count],
  lanes: [TrackLane; heat_count],
) -> [Patch; heat_count] {
  claim every heat in 0..heat_count {
    if columns[heat] < column_count {
      result[heat].describes(@courses[heat], columns[heat], lanes[heat])
    }
  }

  claim never panics

  var here = [patch.blank; heat_count]
  for heat in 0..heat_count {
    here[heat] = @patches[i32(heat * patches_per_heat) + i32((columns[heat] << 3) + lanes[heat])]
  }

  here
}

// Works out the courses' pars, which let a slow snail be called off much sooner.
pub fn Track.pars(self) -> List<Par> {
  claim result.size == heat_count
  claim every heat in 0..heat_count { result[heat].is_for(@courses[heat]) }

  parallel.map(@courses, course => Par.of(course))
}
