// Lines of colored text. A picture has to make sense without its colors, which a pipe doesn't get.
import colors { ColorSupport }
import io
import extra/tui { Run, Style }

pub table Ink | style: Style {
  plain       | Style {}
  heading     | Style { bold: true }
  working     | Style { color: :green }
  junk        | Style { dim: true }
  share       | Style { color: :yellow }
  trail       | Style { color: :yellow, bold: true }
  lettuce     | Style { color: :green, bold: true }
  water       | Style { color: :blue }
}

pub data Line { runs: List<Run> = [] }

pub fn Line.of(ink: Ink, text: Str) -> Line { Line { runs: [Run { text, style: ink.style }] } }

pub fn Line.add(edit self, ink: Ink, text: Str) {
  if edit @runs.last() is some(last) and last.style == ink.style {
    last.text.add(text)
  } else {
    @runs.push(Run { text, style: ink.style })
  }
}

// Writes some lines at once. If it fails, the run has to stop.
pub type Show = fn([Line]) fails io.Error

pub fn render(lines: [Line], palette: ColorSupport) -> Text {
  lines.map(line => tui.format_runs(line.runs, palette)).join("\n")
}
