import ./assembler { assemble }
import ./gardens { even_course }
import ./race { Track }

fn snail(source: Str) -> Snail {
  Snail.raced(assemble(source), Track.new(List.filled(heat_count, even_course(0, 7))))
}

const stable_census = Census { snails: 2, working: 3, junk: 5 }

test "a champion's row has its figures, and a mark for each instruction" {
  row = table_row(12, snail("a = damp + 1; pace = 4 + 0; b = a * a"), stable_census)
  expect ink.render(row, :plain) == "   12  196.00    3   67%    63%  ░█░"
}

test "a long genome goes on below, within 80 columns" {
  row = table_row(0, snail("a = damp + 1;".repeat(48) + "pace = 4 + 0"), stable_census)
  expect ink.render(row, :plain).lines()
    == ["    0  196.00   49   98%    63%  " + "░".repeat(47), " ".repeat(33) + "░█"]
}
