import random
import ./gardens { even_course }

test "a snail smells the nearest lettuce ahead, if it's in range" {
  var course = even_course(0, 0)
  course.columns[10].lettuce = 1
  course.columns[12].lettuce = 6
  expect course.scent(3, 3) == Scent { offset: 0, strength: 0 }
  expect course.scent(4, 3) == Scent { offset: -2, strength: 1 }
  expect course.scent(9, 1) == Scent { offset: 0, strength: 6 }
  expect course.scent(10, 1) == Scent { offset: 5, strength: 5 }
  expect course.scent(column_count - 1, 1) == Scent { offset: 0, strength: 0 }
}

test "a random course has damp ground in every column, and no cliffs" (seed: u64) {
  var rng = random.new(seed)
  columns = Course.random(edit rng).columns
  expect columns.all(column => column.damp.any(damp => damp >= max_damp - 1))
  for at in 1..column_count {
    expect (columns[at].slope - columns[at - 1].slope).abs() <= 1
  }
}
