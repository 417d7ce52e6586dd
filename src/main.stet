// snails [--seed N] [--snails N] [--generations N] [--listings]
//        [--tournament N] [--mutations N] [--size-cost N]
//
// Breeds racing snails, and shows how much of each champion's code does nothing.
import cli
import terminal
import ./breeding { MutationLimit, Rules, SizeCost, TournamentSize, usual_rules }
import ./census { Census }
import ./champions
import ./charts
import ./course_map
import ./ink { Line }
import ./race
import ./stable { Population, Stable }

type Generations = Int where it >= 0, "can't be negative"

// Breeds racing snails, and shows how much of each champion's code does nothing.
data Options {
  seed: u64?,                      // repeat the run that had this seed
  snails: Population = 300,        // how many race in each generation
  generations: Generations = 300,  // how many to breed after the founders
  listings: Bool,                  // list every champion's code, and not just the last one's
  // each parent is the best of N snails
  tournament: TournamentSize = usual_rules.tournament,
  // a child gets 0 to N mutations
  mutations: MutationLimit = usual_rules.mutations,
  // a tournament adds N ticks per instruction
  size_cost: SizeCost = usual_rules.size_cost,
}

Options is cli.Cli {
  seed as "-s --seed",
  snails as "-n --snails",
  generations as "-g --generations",
  listings as "-l --listings"
}

fn Options.rules(self) -> Rules {
  Rules { tournament: @tournament, mutations: @mutations, size_cost: @size_cost }
}

fn main() -> u8 {
  options = cli.read<Options>("snails") catch e { return cli.report(e) }
  seed = options.seed else u64(Random.below(1_000_000))  // This is short enough to type again.
  palette = terminal.palette(:output)
  run(options, seed, lines => {
    Console.print(ink.render(lines, palette))

    // A file or a pipe is buffered, and a signal would lose what's waiting. If the output can't be
    // written, the runtime says so when main returns.
    _ = Stdout.flush()
  })

  0
}

fn heading(options: Options, seed: u64) -> List<Line> {
  generations = options.generations.with_noun("generation", "generations")
  var lines: List<Line> = [
    Line.of(:heading, "Snail Racing Stable: {options.snails} snails, {generations}, seed {seed}"),
  ]
  if options.rules() != usual_rules {
    lines.push(Line.of(:heading, "Changed rules: {options.rules()}"))
  }

  lines + [Line {}]
}

// Shows each champion as soon as it wins.
fn run(options: Options, seed: u64, show: fn([Line])) uses nothing {
  show(heading(options, seed))
  show(champions.table_heading())

  var stable = Stable.new(seed, options.snails), record: Int? = none, crowned_in = 0
  var history = List<Census>()
  for generation in 0..=options.generations {
    if generation > 0 { stable.breed(options.rules()) }
    history.push(Census.of(stable.snails))
    champion = stable.champion()
    if champion.time != record {
      (record, crowned_in) = (champion.time, generation)
      show(champions.table_row(generation, champion, history[generation]))
      if options.listings { show(champions.listing(generation, champion) + [Line {}]) }
    }
  }

  if not options.listings {
    show([Line {}] + champions.listing(crowned_in, stable.champion()))
  }

  trail = race.trail(stable.meeting.track, stable.champion().program, 0)
  show([Line {}, Line.of(:heading, "The last champion's trail in its first heat")])
  show(course_map.draw(stable.meeting.track.courses[0], trail))
  show([Line {}] + charts.junk_share(history))
  show([Line {}] + charts.genome_size(history))
}
