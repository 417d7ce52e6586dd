// How working code and junk are drawn, in a champion's genome and in the chart of genome sizes.
import ./ink { Ink, Line }

// Only a cell of the chart can be empty or have both.
pub table Mark | drawn: Literal | ink: Ink {
  empty        | " "            | :plain
  working      | "█"            | :working
  junk         | "░"            | :junk
  both         | "▒"            | :working
}

// Returns the line with a key to these marks at its end.
pub fn with_legend(take line: Line, marks: [Mark]) -> Line {
  for at, mark in marks {
    gap = if at + 1 < marks.size { "  " } else { "" }
    line.add(mark.ink, "{mark.drawn} {mark.name}{gap}")
  }

  line
}
