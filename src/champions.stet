// Shows champions, with their junk marked.
import ./census { Census, rounded }
import ./ink { Line }
import ./instruction { Instruction }
import ./junk
import ./machine { heat_count }
import ./marks { Mark, with_legend }
import ./snail { Snail }

const line_width = 80
const listing_column_width = line_width / 2

pub fn table_heading() -> List<Line> {
  var title = Line.of(:heading, "Champions")
  title.add(:plain, ", with a mark for each instruction: ")
  [
    with_legend(title, [:working, :junk]),
    Line.of(:plain, row_label("gen", "time", "size", "junk", "stable") + "genome"),
  ]
}

// The champion's junk share is shown beside that of the whole stable.
pub fn table_row(generation: Int, champion: Snail, stable: Census) -> List<Line> {
  own = Census.of([champion])
  label = row_label(
    "{generation}",
    mean_time(champion.time, races: 1),
    "{own.size()}",
    "{own.junk_percent()}%",
    "{stable.junk_percent()}%",
  )
  var lines = List<Line>()
  for marks in marks_of(champion).chunks(line_width - label.size) {
    var line = Line.of(:plain, if lines.is_empty() { label } else { " ".repeat(label.size) })
    for mark in marks { line.add(mark.ink, mark.drawn) }
    lines.push(line)
  }

  lines
}

// The columns that come before the marks.
fn row_label(generation: Str, time: Str, size: Str, own_share: Str, stable_share: Str) -> Text {
  "{generation.pad_start(5)} {time.pad_start(7)} {size.pad_start(4)} {own_share.pad_start(5)} {stable_share.pad_start(6)}  "
}

// Shows the time for one heat, given the total ticks of this many races. Two places are enough to
// show a gain of one tick in one heat. A float would round some halves down, since a mean such as
// 381.325 isn't exact in binary.
pub fn mean_time(ticks: Int, races: Int) -> Text {
  hundredths = rounded(100 * ticks, heat_count * races)
  "{hundredths / 100}.{(hundredths % 100).zero_pad(2)}"
}

fn marks_of(snail: Snail) -> List<Mark> {
  junk.mark(snail.genome).map(works => if works { Mark.working } else { Mark.junk })
}

// Lists the whole genome in two columns, which are read down the left and then down the right.
pub fn listing(generation: Int, champion: Snail) -> List<Line> {
  own = Census.of([champion])
  var title = Line.of(:heading, "Champion of generation {generation}")
  title.add(:plain, ": {own.working} working and {own.junk} junk (left column first)")

  marks = marks_of(champion)
  entries = List.filled_by(own.size(), at => "{marks[at].drawn} {source_line(champion.genome, at)}")
  height = entries.size.ceil_div(2)
  var lines: List<Line> = [title]
  for left in 0..height {
    var line = Line.of(marks[left].ink, entries[left])
    right = left + height
    if right < entries.size {
      line.add(:plain, " ".repeat(listing_column_width - entries[left].char_count()))
      line.add(marks[right].ink, entries[right])
    }

    lines.push(line)
  }

  lines
}

// Shows what a condition governs: a further condition is joined to it, and an assignment indented.
fn source_line(genome: [Instruction], at: Size) -> Text {
  text = "{genome[at]}"
  if at == 0 or not genome[at - 1].is_condition() { return text }
  if text.strip_prefix("if ") is some(test) { "and {test}" } else { "  {text}" }
}
