// Why heats that keep to a program's moves get its time, and never promise more than that.
part of heats

// The ticks that the first `count` heats have taken when the clock says this.
pub spec fn ticks_by(courses: [Course], program: Program, clock: Int, count: Int) -> Int {
  decreases count

  if not (0 < count <= courses.size) { return 0 }
  taken = racing.heat(courses[count - 1], :compiled(program), clock).sensed.size
  ticks_by(courses, program, clock, count - 1) + taken
}

pub spec fn memory_by(course: Course, program: Program, clock: Int) -> Memory {
  program.memory_after(racing.heat(course, :compiled(program), clock).sensed)
}

// They're where the rules put this program's snails when the clock says this.
pub spec fn Heats.are_at(self, courses: [Course], program: Program, clock: Int) -> Bool {
  courses.size == heat_count
    and @ticks_taken() == ticks_by(courses, program, clock, heat_count)
    and every heat in 0..heat_count {
      @snail(heat) == racing.heat(courses[heat], :compiled(program), clock).snail
    }
}

pub spec fn Snapshot.is_at(self, courses: [Course], program: Program, clock: Int) -> Bool {
  courses.size == heat_count
    and @ticks_taken() == ticks_by(courses, program, clock, heat_count)
    and every heat in 0..heat_count {
      @snail(heat) == racing.heat(courses[heat], :compiled(program), clock).snail
    }
}

pub proof fn ticks_are_few(courses: [Course], program: Program, clock: Int, count: Int) {
  require clock >= 0, 0 <= count <= min(courses.size, heat_count)
  decreases count
  claim 0 <= ticks_by(courses, program, clock, count) <= count * clock

  if count > 0 {
    ticks_are_few(courses, program, clock, count - 1)
    racing.heat_bounds(courses[count - 1], :compiled(program), clock)
  }
}

pub proof fn start_alike(courses: [Course], program: Program) {
  require courses.size == heat_count
  claim Snapshot.at_start().is_at(courses, program, 0) and Heats.new().are_at(courses, program, 0)
  claim every course in courses { memory_by(course, program, 0) == blank_memory }
}

// A program with no memory would make this tick's moves. A snail with no energy has finished.
pub spec fn Tick.suits(self, program: Program) -> Bool {
  every heat in 0..heat_count {
    patch.energy_in(@statuses[heat]) == 0 or @has_move_of(program, blank_memory, heat)
  }
}

proof fn ticks_keep_up(
  before: Heats,
  after: Heats,
  courses: [Course],
  program: Program,
  clock: Int,
  count: Int,
) {
  require courses.size == heat_count, 0 <= count <= heat_count
  require every heat in 0..heat_count {
    after.ticks[heat] - before.ticks[heat]
      == racing.heat(courses[heat], :compiled(program), clock + 1).sensed.size
        - racing.heat(courses[heat], :compiled(program), clock).sensed.size
  }

  decreases count
  claim after.ticks[..count].sum() - before.ticks[..count].sum()
    == ticks_by(courses, program, clock + 1, count) - ticks_by(courses, program, clock, count)

  if count > 0 {
    ticks_keep_up(before, after, courses, program, clock, count - 1)
  }
}

// A tick that has a program's moves takes the heats to where its snails would be.
pub proof fn keep_up(
  before: Heats,
  tick: Tick,
  after: Heats,
  courses: [Course],
  program: Program,
  clock: Int,
) {
  require 0 <= clock < time_limit, before.are_at(courses, program, clock)
  require after.follow(before, courses, tick)
  require every heat in 0..heat_count {
    before.snail(heat) is none
      or tick.has_move_of(program, memory_by(courses[heat], program, clock), heat)
  }

  claim after.are_at(courses, program, clock + 1)
  claim every heat in 0..heat_count {
    senses = patch.readings(tick.grounds[heat], tick.statuses[heat])
    if after.snail(heat) is not none {
      before.snail(heat) is not none
        and memory_by(courses[heat], program, clock + 1)
          == program.next_memory(memory_by(courses[heat], program, clock), senses)
    }
  }

  ticks_are_few(courses, program, clock, heat_count)
  prove every heat in 0..heat_count {
    after.snail(heat) == racing.heat(courses[heat], :compiled(program), clock + 1).snail
      and after.ticks[heat] - before.ticks[heat]
        == racing.heat(courses[heat], :compiled(program), clock + 1).sensed.size
          - racing.heat(courses[heat], :compiled(program), clock).sensed.size
  }

  ticks_keep_up(before, after, courses, program, clock, heat_count)
}

// So does a tick of another snail's, if it suits a program that has no memory.
pub proof fn keep_up_by_proxy(
  before: Heats,
  tick: Tick,
  after: Heats,
  courses: [Course],
  program: Program,
  clock: Int,
) {
  require 0 <= clock < time_limit, before.are_at(courses, program, clock)
  require after.follow(before, courses, tick), program.memory is none, tick.suits(program)
  claim after.are_at(courses, program, clock + 1)

  keep_up(before, tick, after, courses, program, clock)
}

// There's a true par for each course, or for none.
pub spec fn are_pars(pars: [Par], courses: [Course]) -> Bool {
  pars.size == 0
    or (pars.size == courses.size and every at in 0..pars.size { pars[at].is_for(courses[at]) })
}

// The least that the first `count` heats can still be charged.
pub spec fn Heats.least_left(self, clock: Int, pars: [Par], count: Int) -> Int {
  decreases count
  claim result >= 0
  claim if pars.size == 0 and clock != time_limit { result == 0 }

  if not (0 < count <= heat_count) { return 0 }
  earlier = @least_left(clock, pars, count - 1)
  snail = @snail(count - 1) else return earlier
  if clock == time_limit { return earlier + racing.penalty(snail.position) }
  if count > pars.size { return earlier }
  earlier + pars[count - 1].ticks_left(snail.position, snail.lane, i16(snail.energy))
}

pub proof fn least_time_is_true(
  heats: Heats,
  courses: [Course],
  pars: [Par],
  program: Program,
  clock: Int,
  count: Int,
) {
  require 0 <= clock <= time_limit, 0 <= count <= heat_count
  require heats.are_at(courses, program, clock), are_pars(pars, courses)
  decreases count

  spec least = ticks_by(courses, program, clock, count) + heats.least_left(clock, pars, count)
  spec time = racing.time(courses[..count], :compiled(program))
  claim least <= time
  claim if clock == time_limit or heats.have_finished() { least == time }

  if count > 0 {
    (heat, brain) = (count - 1, Brain.compiled(program))
    least_time_is_true(heats, courses, pars, program, clock, heat)
    racing.heat_bounds(courses[heat], brain, clock)
    racing.time_from(courses[heat], brain, clock)
    if pars.size > 0 { par.is_never_beaten(pars[heat], courses[heat], brain, clock) }
  }
}
