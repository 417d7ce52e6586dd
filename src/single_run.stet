// What a single run prints: each champion as soon as it wins, and then how the run turned out.
import ./census { Census }
import ./champions
import ./charts
import ./course_map
import ./experiment { Run }
import ./ink { Line, Show }
import ./race
import ./snail { Snail }
import ./track { Track }

pub fn report(run: Run, listings: Bool, show: Show) {
  show(champions.table_heading())

  var history = History {}
  last = run.evolve((generation, stable) => {
    champion = stable.champion(run.rules)
    history.add(Census.of(stable.snails), champion)
    if history.crowned_in == generation {
      show(champions.table_row(generation, champion, history.censuses[generation]))
      if listings { show(champions.listing(generation, champion) + [Line {}]) }
    }
  })

  for section in closing_sections(history, last.champion(run.rules), last.meeting.track, listings) {
    show([Line {}] + section)
  }
}

// A census of each generation so far, and the latest champion's time and first generation.
data History { censuses: List<Census> = [], record: Int? = none, crowned_in: Int = 0 }

// A title only changes hands for a lower time, so a new time means a new champion.
fn History.add(edit self, census: Census, champion: Snail) {
  if champion.time != @record { (@record, @crowned_in) = (champion.time, @censuses.size) }
  @censuses.push(census)
}

fn History.stuck_since(self) -> Int? { @censuses.find_where(census => census.is_stuck()) }

// What goes below the table of champions. With `listings`, the last one has been listed already.
fn closing_sections(
  history: History,
  champion: Snail,
  track: Track,
  listings: Bool,
) -> List<List<Line>> {
  var sections = List<List<Line>>()
  if not listings {
    sections.push(champions.listing(history.crowned_in, champion))
  }

  sections.push(first_trail(champion, track))
  sections.push(charts.junk_share(history.censuses))
  sections.push(charts.genome_size(history.censuses))
  if history.stuck_since() is some(generation) { sections.push(stuck_warning(generation)) }
  sections
}

fn first_trail(champion: Snail, track: Track) -> List<Line> {
  title = Line.of(:heading, "The last champion's trail in its first heat")
  [title] + course_map.draw(track.courses[0], race.trail(track, champion.program, 0))
}

fn stuck_warning(since: Int) -> List<Line> {
  [Line.of(:plain, "Stuck at one instruction since generation {since}, so no genome can grow.")]
}
