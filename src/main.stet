// snails [--seed N] [--snails N] [--generations N] [--listings]
//
// Breeds racing snails, and shows how much of each champion's code does nothing.
import cli
import terminal
import ./breeding { usual_rules }
import ./census { Census }
import ./champions
import ./charts
import ./course_map
import ./ink { Line }
import ./race
import ./stable { Population, Stable }

type Generations = Int where it >= 0, "can't be negative"

// Breeds racing snails, and shows how much of each champion's code does nothing.
data Options {
  seed: u64?,                      // repeat the run that had this seed
  snails: Population = 300,        // how many race in each generation
  generations: Generations = 300,  // how many to breed after the founders
  listings: Bool,                  // list every champion's code, and not just the last one's
}

Options is cli.Cli {
  seed as "-s --seed",
  snails as "-n --snails",
  generations as "-g --generations",
  listings as "-l --listings"
}

fn main() -> u8 {
  options = cli.read<Options>("snails") catch e { return cli.report(e) }
  seed = options.seed else u64(Random.below(1_000_000))  // This is short enough to type again.
  palette = terminal.palette(:output)
  run(options, seed, lines => {
    Console.print(ink.render(lines, palette))

    // A file or a pipe is buffered, and a signal would lose what's waiting. If the output can't be
    // written, the runtime says so when main returns.
    _ = Stdout.flush()
  })

  0
}

// Shows each champion as soon as it wins.
fn run(options: Options, seed: u64, show: fn([Line])) uses nothing {
  generations = options.generations.with_noun("generation", "generations")
  show([
    Line.of(:heading, "Snail Racing Stable: {options.snails} snails, {generations}, seed {seed}"),
    Line {},
  ])
  show(champions.table_heading())

  var stable = Stable.new(seed, options.snails), record: Int? = none, crowned_in = 0
  var history = List<Census>()
  for generation in 0..=options.generations {
    if generation > 0 { stable.breed(usual_rules) }
    history.push(Census.of(stable.snails))
    champion = stable.champion()
    if champion.time != record {
      (record, crowned_in) = (champion.time, generation)
      show(champions.table_row(generation, champion, history[generation]))
      if options.listings { show(champions.listing(generation, champion) + [Line {}]) }
    }
  }

  if not options.listings {
    show([Line {}] + champions.listing(crowned_in, stable.champion()))
  }

  trail = race.trail(stable.meeting.track, stable.champion().program, 0)
  show([Line {}, Line.of(:heading, "The last champion's trail in its first heat")])
  show(course_map.draw(stable.meeting.track.courses[0], trail))
  show([Line {}] + charts.junk_share(history))
  show([Line {}] + charts.genome_size(history))
}
