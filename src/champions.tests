import ./assembler { assemble }
import ./gardens { even_course }
import ./race { Meeting }
import ./track { Track }

fn snail(source: Str) -> Snail {
  Snail.raced(assemble(source), Meeting {
    track: Track.new(List.filled(heat_count, even_course(0, 7))),
  })
}

const stable_census = Census { snails: 2, working: 3, junk: 5 }

test "a champion's row has its figures, and a mark for each instruction" {
  row = table_row(12, snail("a = damp + 1; pace = 4 + 0; b = a * a"), stable_census)
  expect ink.render(row, :plain) == "   12  196.00    3   67%    63%  ░█░"
}

// A sixteenth is exact in binary, so a float can check the time of a single race.
test "the mean time of any one race is rounded to hundredths, with halves going up" {
  for ticks in 0..=i16.max_value() {
    expect mean_time(ticks, races: 1) == (F64(ticks) / 16.0).to_fixed(2)
  }

  expect mean_time(6082, races: 1) == "380.13"
}

test "a long genome goes on below, within 80 columns" {
  row = table_row(0, snail("a = damp + 1;".repeat(48) + "pace = 4 + 0"), stable_census)
  expect ink.render(row, :plain).lines()
    == ["    0  196.00   49   98%    63%  " + "░".repeat(47), " ".repeat(33) + "░█"]
}

test "a generation of six digits leaves room for one mark less" {
  row = table_row(114_824, snail("a = damp + 1;".repeat(48) + "pace = 4 + 0"), stable_census)
  expect ink.render(row, :plain).lines()
    == ["114824  196.00   49   98%    63%  " + "░".repeat(46), " ".repeat(34) + "░░█"]
}

test "a row fits in 80 columns and has every mark, in any generation" (
  generation: Size,
  junk_size: u8,
) {
  champion = snail("a = damp + 1;".repeat(junk_size) + "pace = 4 + 0")
  row = ink.render(table_row(generation, champion, stable_census), :plain)
  expect row.lines().all(line => line.char_count() <= 80)
  expect row.replace(" ", "").replace("\n", "").ends_with("%" + "░".repeat(junk_size) + "█")
}

test "a listing marks each instruction, and shows what the conditions govern" {
  champion = snail("if damp < 3; if 0 < slope; pace = 4 + 0; if scent == 0; a = min(a, lane)")
  expect ink.render(listing(7, champion), :plain).lines() == [
    "Champion of generation 7: 3 working and 2 junk (left column first)",
    "█ if damp < 3                           ░ if scent == 0",
    "█ and 0 < slope                         ░   a = min(a, lane)",
    "█   pace = 4 + 0",
  ]
}

test "the widest instructions fit side by side" {
  champion = snail("if a < b; turn = min(damp_right, damp_right);".repeat(2))
  expect ink.render(listing(0, champion), :plain).lines().all(line => line.char_count() <= 80)
}
