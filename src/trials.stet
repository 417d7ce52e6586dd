// The table that compares the usual rules with the changed ones, over several seeds.
import ./breeding { Rules }
import ./census { Census }
import ./champions { mean_time }
import ./experiment { Run, Trial, TrialCount }
import ./ink { Line, Show }
import ./snail { true_time }
import ./stable { Stable, is_stuck }

// Shows each seed's row as soon as its runs are over.
pub fn report(first: Run, count: TrialCount, show: Show) {
  show(table_heading(first.has_changed_rules()))
  var summary = Summary {}
  for number in 0..count {
    runs = first.trial(number)
    outcomes = Trial { usual: outcome_of(runs.usual), changed: runs.changed.map(outcome_of) }
    show([table_row(outcomes, "{runs.usual.seed}")])
    summary.add(outcomes)
  }

  show(summary.lines())
}

fn outcome_of(run: Run) -> Outcome {
  Outcome.of(run.evolve((_, _) => {}), run.rules)
}

// The last generation of one run, or the totals of several. Nothing is rounded until it's shown.
data Outcome { runs: Size, stuck_runs: Size, champion_ticks: Int, census: Census }

fn Outcome.of(stable: Stable, rules: Rules) -> Outcome {
  // The time has no size cost in it, and no snail in the stable would beat it.
  spec courses = stable.meeting.track.courses
  claim any snail in stable.snails { result.champion_ticks == true_time(snail.genome, courses) }
  claim every snail in stable.snails { result.champion_ticks <= true_time(snail.genome, courses) }

  // A run that gets stuck stays stuck, so its last generation tells.
  claim result.stuck_runs == Int(is_stuck(stable.snails))

  counts = Census.of(stable.snails)
  Outcome {
    runs: 1,
    stuck_runs: Int(counts.is_stuck()),
    champion_ticks: stable.champion(rules).time,
    census: counts,
  }
}

const no_runs = Outcome {
  runs: 0,
  stuck_runs: 0,
  champion_ticks: 0,
  census: Census { snails: 0, working: 0, junk: 0 },
}

fn Outcome.plus(self, other: Outcome) -> Outcome {
  Outcome {
    runs: @runs + other.runs,
    stuck_runs: @stuck_runs + other.stuck_runs,
    champion_ticks: @champion_ticks + other.champion_ticks,
    census: Census.total([@census, other.census]),
  }
}

fn Outcome.cells(self) -> Text {
  aligned(mean_time(@champion_ticks, @runs), "{@census.mean_size()}", "{@census.junk_percent()}%")
}

fn aligned(time: Str, size: Str, junk: Str) -> Text {
  "{time.pad_start(8)}{size.pad_start(6)}{junk.pad_start(6)}"
}

// In how many seeds the changed rules made a figure lower, higher or the same.
data Tally { lower: Int = 0, higher: Int = 0, same: Int = 0 }

fn Tally.add(edit self, usual: i128, changed: i128) {
  if changed < usual { @lower += 1 } else if changed > usual { @higher += 1 } else { @same += 1 }
}

fn Tally.line(self, figure: Str, lower: Str, higher: Str) -> Line {
  Line.of(:plain, "  {figure}: {lower} in {@lower}, {higher} in {@higher}, the same in {@same}")
}

data Tallies { time: Tally = Tally {}, size: Tally = Tally {}, junk: Tally = Tally {} }

// Fractions are compared by cross-multiplying, which is exact.
fn Tallies.add(edit self, usual: Outcome, changed: Outcome) {
  (before, after) = (usual.census, changed.census)
  @time.add(usual.champion_ticks, changed.champion_ticks)
  @size.add(i128(before.size()) * after.snails, i128(after.size()) * before.snails)
  @junk.add(i128(before.junk) * after.size(), i128(after.junk) * before.size())
}

fn Tallies.lines(self) -> List<Line> {
  [
    Line.of(:heading, "With the changed rules:"),
    @time.line("champion", "faster", "slower"),
    @size.line("genomes", "smaller", "larger"),
    @junk.line("junk share", "lower", "higher"),
  ]
}

fn table_heading(has_changed_rules: Bool) -> List<Line> {
  names = aligned("time", "size", "junk")
  var titles: List<Text> = ["usual rules"]
  if has_changed_rules { titles.push("changed rules") }
  [
    Line.of(:heading, titles.map(title => title.pad_start(names.size)).join("")),
    Line.of(:plain, "{names.repeat(titles.size)}  seed"),
  ]
}

fn table_row(outcomes: Trial<Outcome>, label: Str) -> Line {
  cells = outcomes.in_order().map(outcome => outcome.cells()).join("")
  Line.of(:plain, "{cells}  {label}")
}

// What goes below the seeds' rows. It keeps only totals, however many trials there are.
type Summary {
  pooled: Trial<Outcome> = Trial { usual: no_runs, changed: none },
  tallies: Tallies = Tallies {},
}

fn Summary.add(edit self, trial: Trial<Outcome>) {
  @pooled.usual = @pooled.usual.plus(trial.usual)
  if trial.changed is some(changed) {
    @pooled.changed = (@pooled.changed else no_runs).plus(changed)
    @tallies.add(trial.usual, changed)
  }
}

fn Summary.lines(self) -> List<Line> {
  var lines: List<Line> = [table_row(@pooled, "all")]
  var warning = "Runs stuck at one instruction: {@pooled.usual.stuck_runs} usual"
  if @pooled.changed is some(changed) {
    lines += [Line {}] + @tallies.lines()
    warning.add(", {changed.stuck_runs} changed")
  }

  if @pooled.in_order().any(outcome => outcome.stuck_runs > 0) {
    lines += [Line {}, Line.of(:plain, warning)]
  }

  lines
}
