// The figures to plot, as lines of CSV. They're all whole numbers, so none needs quoting.
import ./census { Census }
import ./experiment { Run }
import ./stable { Stable }

pub const header = "seed,snails,tournament,mutations,size_cost,generation,"
  + "champion_ticks,champion_working,champion_junk,stable_working,stable_junk"

pub fn line(run: Run, generation: Int, stable: Stable) -> Text {
  champion = stable.champion(run.rules)
  (own, all) = (Census.of([champion]), Census.of(stable.snails))
  "{run.seed},{run.snails},{run.rules.tournament},{run.rules.mutations},{run.rules.size_cost},"
    + "{generation},{champion.time},{own.working},{own.junk},{all.working},{all.junk}"
}
