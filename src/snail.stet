// One snail: its genome, the program that's compiled from it, and its time.
import ./breeding { Genome, SizeCost }
import ./course { Course }
import ./heats
import ./instruction { Instruction }
import ./junk
import ./program { Program }
import ./race { Meeting, Paddock, Race }
import ./racing
import ./standing { Standing }

// A race keeps its time in 16 bits, so adding a handicap can't overflow.
pub type Ticks = Int where i16.min_value() <= it <= i16.max_value()

// The code is the genome without its junk, and the time is its total over all the heats. If its
// race was called off, the time is the least that it could have come to.
pub type Snail {
  pub readonly genome: Genome,
  pub readonly code: List<Instruction>,
  pub readonly program: Program,
  pub readonly time: Ticks,
  pub readonly unfinished: Box<Race>?,
}
  // Only the code that's marked as working is compiled, and that makes the whole genome's moves.
  claim @code == junk.working_code(@genome) and @program.acts_like(@code, heats.sense_spans)
  claim @program.acts_like(@genome, heats.sense_spans)

// The time that a genome gets by the rules, with all its junk and no shortcuts.
pub spec fn true_time(genome: Genome, courses: [Course]) -> Int {
  racing.time(courses, :whole(genome))
}

// Its recorded time is its whole genome's. If its race was called off, it's no more than that.
pub spec fn Snail.is_true_to(self, courses: [Course]) -> Bool {
  if @unfinished is some(race) {
    @time <= true_time(@genome, courses) and race.value.is_of(courses, @program)
  } else {
    @time == true_time(@genome, courses)
  }
}

// Its time is true, and it was only called off if it missed the cutoff.
pub spec fn Snail.is_recorded(self, courses: [Course], cutoff: Int) -> Bool {
  @is_true_to(courses) and (@unfinished is none or @time > cutoff)
}

pub fn Snail.junk_size(self) -> Int { @genome.size - @code.size }

// The ticks that a tournament adds to its time, to give its score.
pub inline fn Snail.handicap(self, size_cost: SizeCost) -> Int { size_cost * @genome.size }

pub inline fn Snail.standing(self, size_cost: SizeCost) -> Standing {
  Standing { score: @time + @handicap(size_cost), size: @genome.size }
}

pub fn Snail.raced(take genome: Genome, meeting: Meeting) -> Snail {
  proved require heats.are_pars(meeting.pars, meeting.track.courses)
  claim result.genome == genome and result.unfinished is none
  claim result.time == true_time(genome, meeting.track.courses)
  claim never panics
  claim terminates

  code = junk.strip(genome)
  program = race.compile(code)
  proof heats.same_time(meeting.track.courses, program, genome)
  time = race.full_time(meeting, program)
  Snail { genome, code, program, time, unfinished: none }
}

// Races a child of this mother, until it finishes or is sure to miss the cutoff. The mother's exact
// time is given, since her own race may have been called off.
//
// Many children differ from their mother only in junk, or in code that compiles to nothing. They
// would make her moves, so they get her time without racing.
pub fn Snail.offspring(
  self,
  exact_time: Ticks,
  take genome: Genome,
  meeting: Meeting,
  cutoff: Int,
  edit paddock: Paddock,
) -> Snail {
  spec courses = meeting.track.courses
  proved require meeting.is_true() and paddock.is_true_to(courses)
  proved require exact_time == true_time(@genome, courses)
  claim result.genome == genome and result.is_recorded(courses, cutoff)
  claim paddock.is_true_to(courses)

  // Every child finishes its ticks, whatever arithmetic it tries.
  claim never panics
  claim terminates

  code = junk.strip(genome)
  program = if code == @code { copy @program } else { race.compile(code) }
  proof heats.same_time(courses, @program, @genome)
  proof race.starts_true(courses, program)
  if program == @program {
    return Snail { genome, code, program, time: exact_time, unfinished: none }
  }

  var race = Race.new()
  race.run(meeting, program, cutoff, edit paddock)
  time = Int(race.progress.time)
  Snail {
    genome,
    code,
    program,
    time,
    unfinished: if race.progress.is_over { none } else { Box.of(race) },
  }
}
