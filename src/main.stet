// snails [--seed N] [--snails N] [--generations N] [--listings]
//        [--tournament N] [--mutations N] [--size-cost N] [--prefer-small] [--trials N] [--csv]
//
// Breeds racing snails, and shows how much of each champion's code does nothing.
import cli
import io
import terminal
import ./breeding { MutationLimit, Rules, SizeCost, TournamentSize, usual_rules }
import ./csv
import ./experiment { Generations, Run, TrialCount }
import ./ink { Line, Show }
import ./single_run
import ./stable { Population, Stable }
import ./trials

// Breeds racing snails, and shows how much of each champion's code does nothing.
data Options {
  seed: u64?,                      // repeat the run that had this seed
  snails: Population = 300,        // how many race in each generation
  generations: Generations = 300,  // how many to breed after the founders
  listings: Bool,                  // list every champion's code, and not just the last one's
  // each parent is the best of N snails
  tournament: TournamentSize = usual_rules.tournament,
  // a child gets 0 to N mutations
  mutations: MutationLimit = usual_rules.mutations,
  // a tournament adds N ticks per instruction
  size_cost: SizeCost = usual_rules.size_cost,
  prefer_small: Bool,   // a tie goes to the smaller snail, but never unseats a champion
  trials: TrialCount?,  // compare with the usual rules, over N seeds
  csv: Bool,            // print only each generation's figures, to plot
}
  where not (listings and (csv or trials is not none)),
    "--listings can't be used with --trials or --csv"

Options is cli.Cli {
  seed as "-s --seed",
  snails as "-n --snails",
  generations as "-g --generations",
  listings as "-l --listings"
}

fn Options.run(self, seed: u64) -> Run {
  rules = Rules {
    tournament: @tournament,
    mutations: @mutations,
    size_cost: @size_cost,
    prefer_small: @prefer_small,
  }

  Run { seed, snails: @snails, generations: @generations, rules }
}

// Apart from the help, all output goes by a call that fails if any of it is lost. Once one has
// failed, nothing more is founded, bred or written.
claim never uses Stdout except [io.write_stdout, cli.read, cli.report]
claim before Stable.new(_, _) { io.write_stdout never failed }
claim before Stable.breed(_, _) { io.write_stdout never failed }
claim before io.write_stdout(_) { io.write_stdout never failed }

fn main() -> u8 {
  options = cli.read<Options>("snails") catch e { return cli.report(e) }
  seed = options.seed else u64(Random.below(1_000_000))  // This is short enough to type again.
  palette = terminal.palette(:output)

  // Nothing waits in a buffer, where a signal would lose it.
  report(options, seed, lines => io.write_stdout(ink.render(lines, palette) + "\n")) catch e {
    if e.reason is :closed { return 141 }  // The reader has had enough, as with `| head`.
    return io.report(
      101,
      "snails: the output couldn't be written, and its last line may be cut short: {e}",
    )
  }

  0
}

fn report(options: Options, seed: u64, show: Show) uses nothing {
  run = options.run(seed)
  if options.csv {
    csv.report(run, options.trials, show)
    return
  }

  show(heading(run))
  if options.trials is some(count) {
    trials.report(run, count, show)
  } else {
    single_run.report(run, options.listings, show)
  }
}

fn heading(run: Run) -> List<Line> {
  generations = run.generations.with_noun("generation", "generations")
  var lines: List<Line> = [
    Line.of(:heading, "Snail Racing Stable: {run.snails} snails, {generations}, seed {run.seed}"),
  ]
  if run.has_changed_rules() { lines.push(Line.of(:heading, "Changed rules: {run.rules}")) }
  lines + [Line {}]
}
