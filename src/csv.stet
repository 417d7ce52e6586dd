// The CSV, which has a line to plot for each generation. Its values are all whole numbers, so none
// needs quoting.
import ./census { Census }
import ./experiment { Run }
import ./stable { Stable }

// Every run in a CSV has the same columns, whatever its own rules are.
pub data Columns { has_prefer_small: Bool }

pub fn Columns.header(self) -> Text {
  extra = if @has_prefer_small { ",prefer_small" } else { "" }
  "seed,snails,tournament,mutations,size_cost,generation,"
    + "champion_ticks,champion_working,champion_junk,stable_working,stable_junk{extra}"
}

pub fn Columns.line(self, run: Run, generation: Int, stable: Stable) -> Text {
  champion = stable.champion(run.rules)
  (own, all) = (Census.of([champion]), Census.of(stable.snails))
  extra = if @has_prefer_small { ",{Int(run.rules.prefer_small)}" } else { "" }
  "{run.seed},{run.snails},{run.rules.tournament},{run.rules.mutations},{run.rules.size_cost},"
    + "{generation},{champion.time},{own.working},{own.junk},{all.working},{all.junk}{extra}"
}
