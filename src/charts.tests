fn census(working: Size, junk: Size) -> Census {
  Census { snails: 10, working: 10 * working, junk: 10 * junk }
}

// Returns a column of the chart, from the bottom up.
fn bar(chart: [Line], column: Int) -> Text {
  rows = ink.render(chart[1..1 + height], :plain)
    .lines()
    .map(row => "{row.pad_end(80).char_list()[7 + column]}")
  rows.reversed().join("").trim_end()
}

test "a bar's height is the junk share" {
  chart = junk_share([census(4, 0), census(2, 2), census(7, 9), census(0, 3)])
  expect [0, 18, 36, 71].map(column => bar(chart, column)) == ["", "████", "████▄", "████████"]
  lines = ink.render(chart, :plain).lines().map(line => "{line}")
  expect lines[0] == "Junk share of the whole stable: from 0% to 100%"
  expect lines[1].starts_with(" 100% │") and lines[5].starts_with("  50% │")
  expect lines[10].ends_with("generation 3")
}

test "junk is stacked on working code, on a scale that fits the largest genomes" {
  chart = genome_size([census(10, 10), census(20, 60), census(30, 30)])
  expect [0, 24, 71].map(column => bar(chart, column)) == ["█░", "██░░░░░░", "███░░░"]
  lines = ink.render(chart, :plain).lines().map(line => "{line}")
  expect lines[0].starts_with("Average genome: from 20 to 60 instructions")
  expect lines[1].starts_with("   80 │") and lines[5].starts_with("   40 │")
}

test "what has no row of its own shares the bottom cell or the top one" {
  (working, junk, expected) = each(
    (1, 29, "▒░░"),
    (29, 1, "██▒"),
    (14, 4, "█░"),
    (5, 9, "▒"),
    (1, 1, "▒"),
    (1, 0, "█"),
    (0, 1, "░"),
  )
  expect bar(genome_size([census(working, junk), census(40, 40)]), 0) == expected
}

test "a shared cell has the color of working code, in the title and in a bar" {
  runs = genome_size([census(1, 79)]).flat_map(line => line.runs)
  expect runs.filter(run => run.text.contains("▒")).map(run => run.style)
    == [Ink.working.style, Ink.working.style]
}

test "a long history has each generation in exactly one column" {
  history = List.filled_by(each(72, 73, 301, 1000), generation => census(1, generation))
  expect Census.total(List.filled_by(width, column => pooled(history, column)))
    == Census.total(history)
}

test "charts fit in 80 columns" {
  history = List.filled(each(1, 2, 71, 301), census(1, 255))
  for line in ink.render(junk_share(history) + genome_size(history), :plain).lines() {
    expect line.char_count() <= 80
  }
}

// What a generation's genomes can come to, in a stable of 100.
data Counts { working: Size, junk: Size } where 100 <= working + junk <= 100 * 256

fn expect_true_bars(history: [Census]) {
  chart = genome_size(history)
  for column in 0..width {
    (drawn, own) = (bar(chart, column), pooled(history, column))
    expect (drawn.contains("█") or drawn.contains("▒")) == (own.working > 0)
    expect (drawn.contains("░") or drawn.contains("▒")) == (own.junk > 0)
    expect drawn.count("▒") <= 1 and not drawn.contains(" ")
  }
}

test "a bar shows working code just when its generations have some, and likewise junk" (
  first: Counts,
  rest: List<Counts>,
) {
  expect_true_bars(([first] + rest).map(counts => {
    Census { snails: 100, working: counts.working, junk: counts.junk }
  }))
}

test "no mix of working code and junk is hidden, on a short scale or a tall one" {
  largest = census(0, each(8, 20, 256))
  for size in 1..=20 {
    mixes = List.filled_by(size + 1, working => census(working, size - working))
    expect_true_bars(mixes + [largest])
  }
}
