// The courses of a race, laid out for quick reading.
import parallel
import ./course { Course, column_count, lane_count }
import ./machine { heat_count }
import ./par { Par }
import ./patch { Patch }

// A blank patch rounds the lanes up to a power of two.
const patches_per_column = lane_count + 1

// Each heat has an extra column of blank patches, where a snail waits once it has finished.
const patches_per_heat = (column_count + 1) * patches_per_column

pub type TrackColumn = i16 where 0 <= it <= column_count
pub type TrackLane = i16 where 0 <= it < lane_count

pub type Track { pub readonly courses: List<Course>, patches: List<Patch> }
  where courses.size == heat_count, patches.size == heat_count * patches_per_heat

pub fn Track.new(take courses: List<Course>) -> Track {
  require courses.size == heat_count

  var patches = List<Patch>()
  patches.reserve(heat_count * patches_per_heat)
  for course in courses {
    for column in 0..column_count {
      for lane in 0..lane_count { patches.push(Patch.at(course, column, lane)) }
      patches.push(patch.blank)
    }

    patches.grow_by(patches_per_column, patch.blank)
  }

  Track { courses, patches }
}

// Fetches one patch for each heat. Call it from a function that enables gathers.
pub inline fn Track.patches_at(
  self,
  columns: [TrackColumn; heat_count],
  lanes: [TrackLane; heat_count],
) -> [Patch; heat_count] {
  var here = [patch.blank; heat_count]
  for heat in 0..heat_count {
    here[heat] = @patches[i32(heat * patches_per_heat) + i32((columns[heat] << 3) + lanes[heat])]
  }

  here
}

// Works out the courses' pars, which let a slow snail be called off much sooner.
pub fn Track.pars(self) -> List<Par> { parallel.map(@courses, course => Par.of(course)) }
