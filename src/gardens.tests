// Courses for tests.
import ./course { Column, Course, Damp, Slope, column_count, lane_count }

// Returns a course that's the same all over, and has no lettuce.
pub fn even_course(slope: Slope, damp: Damp) -> Course {
  Course { columns: [Column { slope, damp: [damp; lane_count], lettuce: none }; column_count] }
}
