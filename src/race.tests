import random
import ./assembler { assemble }
import ./breeding
import ./course { Course }
import ./gardens { even_course }
import ./junk
import ./plain_race { plain_heat, plain_time }
import ./rules { energy_per_tick }

fn time_on(course: Course, source: Str) -> Int {
  full_time(
    Meeting { track: Track.new(List.filled(heat_count, course)) },
    compile(assemble(source)),
  ) / heat_count
}

test "a snail is faster on damp ground and downhill" {
  expect time_on(even_course(0, 7), "pace = 4 + 0") == 196   // 84 steps a tick
  expect time_on(even_course(0, 4), "pace = 4 + 0") == 274   // 60
  expect time_on(even_course(-3, 7), "pace = 4 + 0") == 152  // 108
}

test "a snail that runs out of time is charged for the distance that's left" {
  expect time_on(even_course(0, 7), "") == 400 + 256
  expect time_on(even_course(0, 7), "pace = -10 + 0") == 400 + 256
  expect time_on(even_course(3, 0), "pace = 4 + 0") == 400 + 231
}

test "turning costs a quarter of a move, even against the wall" {
  expect time_on(even_course(0, 7), "pace = 4 + 0; turn = 50 + 0") == 261  // 63 steps a tick
}

test "a sprinter stalls, and loses to a steady snail" {
  course = even_course(0, 7)
  expect time_on(course, "pace = 100 + 0") > time_on(course, "pace = 4 + 0")
}

test "a lettuce can only be eaten once" {
  var course = even_course(3, 0)
  course.columns[1].lettuce = 3
  track = Track.new(List.filled(heat_count, course))
  program = compile(assemble("pace = 6 + 3"))
  var race = Heats.new(), brain = Machine.new(), meals = 0
  brain.load(program, machine.blank_registers)
  for _ in 0..time_limit {
    before = race.energy[0]
    _ = race.tick(track, edit brain, program)
    if race.energy[0] > before + energy_per_tick { meals += 1 }
  }

  expect meals == 1
}

fn random_track(seed: u64) -> Track {
  var rng = random.new(seed)
  Track.new(List.filled_by(heat_count, _ => Course.random(edit rng)))
}

// A par takes a while in a test build, so this meeting has just two different courses.
fn meeting_with_pars(seed: u64) -> Meeting {
  courses = copy random_track(seed).courses[..2]
  pars = courses.map(course => Par.of(course))
  Meeting {
    track: Track.new(List.filled_by(heat_count, heat => courses[heat % 2])),
    pars: List.filled_by(heat_count, heat => pars[heat % 2]),
  }
}

// Random code seldom gets far, so it's added to a snail that does.
const forager =
  "pace = energy / 10; turn = damp_right - damp_left; if 3 < scent; turn = lettuce + 0"

test "stripped code gets the time that the whole genome gets in the plain race" (
  extra: List<Instruction>,
  seed: u64,
) {
  track = random_track(seed)
  genome = (assemble(forager) + extra).first_items(instruction.max_code_size)
  expect full_time(Meeting { track }, compile(junk.strip(genome)))
    == plain_time(track.courses, genome)
}

test "a race that's called off is never charged too much, and can be taken up again" (
  extra: List<Instruction>,
  stride: u8,
  seed: u64,
) {
  meeting = meeting_with_pars(seed)
  genome = (assemble(forager) + extra).first_items(instruction.max_code_size)
  (program, time) = (compile(genome), plain_time(meeting.track.courses, genome))
  var race = Race.new(), paddock = Paddock {}
  while not race.progress.is_over {
    race.run(meeting, program, race.progress.time + stride, edit paddock)
    expect race.progress.time <= time
  }

  expect race.progress.time == time
}

test "the pars call off a snail that never moves within 64 ticks" {
  var race = Race.new(), paddock = Paddock {}
  race.run(meeting_with_pars(2), compile([]), 220 * heat_count, edit paddock)
  expect race.progress.time > 220 * heat_count and race.progress.clock <= 64
}

// Races to the end in two stages, adds what was found to the book, and returns the time and whether
// any of it had to be crawled.
fn race_by_book(edit meeting: Meeting, program: Program, cutoff: Int) -> (Int, Bool) {
  var race = Race.new(), paddock = Paddock {}
  race.run(meeting, program, cutoff, edit paddock)
  race.run(meeting, program, Int.max_value(), edit paddock)
  has_crawled = paddock.findings.any(finding => finding is not :followed(_))
  for finding in take paddock.findings { meeting.book.add(finding) }
  (race.progress.time, has_crawled)
}

test "other code that makes the champion's moves needn't race" {
  var meeting = Meeting { track: random_track(1) }
  meeting.open_book(compile(assemble(forager)))
  twin = assemble("{forager}; turn = turn * 5; pace = min(pace, 10)")
  expect race_by_book(edit meeting, compile(twin), Int.max_value())
    == (plain_time(meeting.track.courses, twin), false)
}

test "a way that's often taken gets into the book, and drops out when it isn't" {
  var meeting = Meeting { track: random_track(1) }
  meeting.open_book(compile(assemble(forager)))
  code = assemble("{forager}; {each("turn = 0 + 0", "if lane == 6; if scent == 1; pace = 1 + 0")}")
  (program, time) = (compile(code), plain_time(meeting.track.courses, code))
  results = List.filled_by(8, _ => race_by_book(edit meeting, program, Int.max_value()))
  expect results == List.filled(6, (time, true)) + List.filled(2, (time, false))
  for _ in 0..30 { meeting.book.end_wave() }
  expect race_by_book(edit meeting, program, Int.max_value()) == (time, true)
}

test "a snail gets its own time, whatever its relatives have put in the book" (seed: u64) {
  set_time_limit(120s)
  var rng = random.new(seed), meeting = Meeting { track: random_track(seed) }
  parent = assemble(forager) + breeding.founder(edit rng)
  meeting.open_book(compile(parent))
  programs = List.filled_by(4, _ => compile(breeding.child(parent, parent, 4, edit rng)))
  times = programs.map(program => full_time(meeting, program))
  for round in 0..8 {
    for at, program in programs {
      expect race_by_book(edit meeting, program, 1000 * (1 + at + round / 7)).0 == times[at]
    }
  }
}

test "each sense reaches the brain" {
  track = random_track(1)
  sense = each(instruction.Sense.all)
  code = assemble("{forager}; pace = {sense.name} + 2")
  expect full_time(Meeting { track }, compile(code)) == plain_time(track.courses, code)
}

test "a trail has the snail's place at each tick of one heat" {
  track = random_track(1)
  heat = each(0..heat_count)
  places = trail(track, compile(assemble(forager)), heat)
  expect places.map(place => (place.column, place.lane))
    == plain_heat(track.courses[heat], assemble(forager)).trail
  for at in 1..places.size {
    (from, to) = (places[at - 1], places[at])
    expect 0 <= to.column - from.column <= 1 and (to.lane - from.lane).abs() <= 1
  }
}

test "a snail that never moves leaves its trail at the start" {
  expect trail(random_track(1), compile([]), 0)
    == List.filled(time_limit, Place { column: 0, lane: 3 })
}
