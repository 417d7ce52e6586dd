// Draws a course from above, with the trail that a snail left on it.
import ./course { Column, Course, Lane, lane_count }
import ./ink { Ink, Line }
import ./race { Place }

const label_width = 7

pub fn draw(course: Course, trail: [Place]) -> List<Line> {
  var slopes = Line.of(:plain, "slope".pad_end(label_width))
  for column in course.columns {
    slopes.add(:plain, if column.slope > 1 { "/" } else if column.slope < -1 { "\\" } else { "_" })
  }

  visited = Set.of(trail)
  var lines: List<Line> = [slopes]
  for lane in 0..lane_count {
    var line =
      Line.of(:plain, (if lane == lane_count / 2 { "start|" } else { "|" }).pad_start(label_width))
    for at, column in course.columns {
      symbol = symbol_for(column, lane, visited.has(Place { column: at, lane }))
      line.add(symbol.ink, symbol.drawn)
    }

    line.add(:plain, if lane == lane_count / 2 { "|finish" } else { "|" })
    lines.push(line)
  }

  var legend = Line.of(:plain, " ".repeat(label_width))
  for symbol in Symbol.all {
    if symbol is :dry { continue }
    legend.add(symbol.ink, symbol.drawn)
    legend.add(:plain, " {symbol.name}  ")
  }

  legend.add(:plain, "/ uphill  \\ downhill")
  lines + [legend]
}

table Symbol | drawn: Str | ink: Ink {
  trail      | "o"        | :trail
  lettuce    | "*"        | :lettuce
  eaten      | "@"        | :lettuce
  wet        | "~"        | :water
  moist      | "."        | :water
  dry        | " "        | :plain
}

fn symbol_for(column: Column, lane: Lane, is_visited: Bool) -> Symbol {
  if column.lettuce == lane {
    return if is_visited { :eaten } else { :lettuce }
  }

  if is_visited { return :trail }
  match column.damp[lane] {
    6..=7 => :wet
    4..=5 => :moist
    else => :dry
  }
}
