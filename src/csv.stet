// The CSV, which has a line to plot for each generation. Its values are all whole numbers, so none
// needs quoting.
import ./census { Census }
import ./experiment { Run, TrialCount }
import ./ink { Line, Show }
import ./stable { Stable }

pub fn report(first: Run, trial_count: TrialCount?, show: Show) {
  columns = Columns { has_prefer_small: first.rules.prefer_small }
  show([Line.of(:plain, columns.header())])
  if trial_count is some(count) {
    for number in 0..count {
      for run in first.trial(number).in_order() { show_generations(run, columns, show) }
    }
  } else {
    show_generations(first, columns, show)
  }
}

fn show_generations(run: Run, columns: Columns, show: Show) {
  _ = run.evolve((generation, stable) => {
    show([Line.of(:plain, columns.line(run, generation, stable))])
  })
}

// Every run in a CSV has the same columns, whatever its own rules are.
data Columns { has_prefer_small: Bool }

fn Columns.header(self) -> Text {
  extra = if @has_prefer_small { ",prefer_small" } else { "" }
  "seed,snails,tournament,mutations,size_cost,generation,"
    + "champion_ticks,champion_working,champion_junk,stable_working,stable_junk{extra}"
}

fn Columns.line(self, run: Run, generation: Int, stable: Stable) -> Text {
  champion = stable.champion(run.rules)
  (own, all) = (Census.of([champion]), Census.of(stable.snails))
  extra = if @has_prefer_small { ",{Int(run.rules.prefer_small)}" } else { "" }
  "{run.seed},{run.snails},{run.rules.tournament},{run.rules.mutations},{run.rules.size_cost},"
    + "{generation},{champion.time},{own.working},{own.junk},{all.working},{all.junk}{extra}"
}
