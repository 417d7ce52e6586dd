// Charts of the stable's history, which has a census for each generation.
import ./census { Census, rounded }
import ./ink { Ink, Line }
import ./marks { Mark, with_legend }

const width = 72
const height = 8
const label_width = 5
const eighths: [Literal; 8] = ["▁", "▂", "▃", "▄", "▅", "▆", "▇", "█"]

pub fn junk_share(history: [Census]) -> List<Line> {
  require history.size > 0

  var title = Line.of(:heading, "Junk share of the whole stable")
  (first, last) = (history[0], history[history.size - 1])
  title.add(:plain, ": from {first.junk_percent()}% to {last.junk_percent()}%")
  [title] + plot(history, "100%", "50%", (census, row) => {
    bar = rounded(8 * height * census.junk, census.size())
    if bar > 8 * row { (:share, eighths[min(bar - 8 * row, 8) - 1]) } else { (:plain, " ") }
  })
}

// The junk is stacked on the working code.
pub fn genome_size(history: [Census]) -> List<Line> {
  require history.size > 0

  var title = Line.of(:heading, "Average genome")
  (first, last) = (history[0], history[history.size - 1])
  title.add(:plain, ": from {first.mean_size()} to {last.mean_size()} instructions  ")

  var per_row = 1
  for census in history {
    per_row = max(per_row, census.size().ceil_div(height * census.snails))
  }

  bars = plot(history, "{height * per_row}", "{height / 2 * per_row}", (census, row) => {
    mark = size_cell(census, per_row, row)
    (mark.ink, mark.drawn)
  })

  [with_legend(title, [:working, :junk, :both])] + bars
}

// If rounding leaves the working code or the junk with no row, it shares a cell with the other.
fn size_cell(census: Census, per_row: Int, row: Size) -> Mark {
  require census.size() > 0

  // No cell shows what the bar's generations don't have.
  claim if result is :working | :both { census.working > 0 }
  claim if result is :junk | :both { census.junk > 0 }

  // The bottom cell shows any working code that they do have, and the top cell any junk.
  spec top = max(rounded(census.size(), per_row * census.snails) - 1, 0)
  claim (result is :empty) == (row > top)
  claim if row == 0 and census.working > 0 { result is :working | :both }
  claim if row == top and census.junk > 0 { result is :junk | :both }

  rows = max(rounded(census.size(), per_row * census.snails), 1)
  working_rows = rounded(census.working, per_row * census.snails)
  if row >= rows { return :empty }
  if census.junk == 0 { return :working }
  if census.working == 0 { return :junk }
  if (working_rows == 0 and row == 0) or (working_rows == rows and row == rows - 1) { return :both }
  if row < working_rows { :working } else { :junk }
}

// Draws the axes, and asks `cell` what goes in each row of each column. Row 0 is at the bottom.
fn plot(
  history: [Census],
  top: Str,
  middle: Str,
  cell: fn(Census, Int) -> (Ink, Literal),
) -> List<Line> {
  columns = List.filled_by(width, column => pooled(history, column))
  var lines = List<Line>()
  for row in reverse 0..height {
    label = if row == height - 1 { top } else if row == height / 2 - 1 { middle } else { "" }
    var line = Line.of(:plain, "{label.pad_start(label_width)} │")
    for census in columns {
      (ink, text) = cell(census, row)
      line.add(ink, text)
    }

    lines.push(line)
  }

  lines.push(Line.of(:plain, "{"0".pad_start(label_width)} └{"─".repeat(width)}"))
  end = "generation {history.size - 1}"
  lines.push(Line.of(:plain, "{" ".repeat(label_width + 2)}0{end.pad_start(width - 1)}"))
  lines
}

// Adds up the generations that fall in a column. A short history is stretched to fill the chart.
fn pooled(history: [Census], column: Int) -> Census {
  start = column * history.size / width
  end = max((column + 1) * history.size / width, start + 1)
  Census.total(history[start..end])
}
