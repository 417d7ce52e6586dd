// Why a race gets the time that the rules give, however often it's called off and taken up again.
part of race

// Its pars and its replays are true to its courses.
pub spec fn Meeting.is_true(self) -> Bool {
  heats.are_pars(@pars, @track.courses) and @book.is_true_to(@track.courses)
}

pub spec fn Paddock.is_true_to(self, courses: [Course]) -> Bool {
  every finding in @findings { finding.is_true_to(courses) }
}

// It has the places and the registers that the rules give this program.
pub spec fn Race.is_of(self, courses: [Course], program: Program) -> Bool {
  rows = if @registers is some(kept) { kept.value } else { machine.blank_registers }
  @progress.is_of(courses, program)
    and if program.memory is none {
      @registers is none
    } else {
      every heat in 0..heat_count {
        @progress.heats.snail(heat) is none
          or machine.memory_in(rows, heat)
            == heats.memory_by(courses[heat], program, @progress.clock)
      }
    }
}

pub proof fn starts_true(courses: [Course], program: Program) {
  require courses.size == heat_count
  claim Race.new().is_of(courses, program)
}

spec fn is_recording(recorder: Recorder?, progress: Progress, courses: [Course]) -> Bool {
  open = recorder else return true
  open.is_true_to(courses) and open.latest() == progress
}

spec fn is_place(place: Place, course: Course, program: Program, clock: Int) -> Bool {
  racing.heat(course, :compiled(program), clock).snail is some(snail)
    and place.column == snail.column()
    and place.lane == snail.lane
}

// The heats and the machine's registers are as the rules have them when the clock says this.
spec fn are_racing(
  field: Heats,
  brain: Machine,
  courses: [Course],
  program: Program,
  clock: Int,
) -> Bool {
  field.are_at(courses, program, clock) and every heat in 0..heat_count {
    field.snail(heat) is none
      or brain.memory(heat) == heats.memory_by(courses[heat], program, clock)
  }
}

proof fn race_goes_on(
  before: Heats,
  brain_before: Machine,
  tick: Tick,
  after: Heats,
  brain: Machine,
  courses: [Course],
  program: Program,
  clock: Int,
) {
  require 0 <= clock < time_limit, are_racing(before, brain_before, courses, program, clock)
  require after.follow(before, courses, tick), tick.was_decided(program, brain_before, brain)
  claim are_racing(after, brain, courses, program, clock + 1)

  heats.keep_up(before, tick, after, courses, program, clock)
}

type Leg = [Tick; leg_ticks]

// Any program that reaches the leg's start, and that its ticks so far suit, gets this far too.
spec fn is_leg(start: Progress, leg: Leg, field: Heats, courses: [Course], clock: Int) -> Bool {
  every program: Program {
    is_suited = every at in 0..min(clock - start.clock, leg_ticks) { leg[at].suits(program) }
    if start.is_reached(courses, program) and is_suited { field.are_at(courses, program, clock) }
  }
}

proof fn leg_goes_on(
  start: Progress,
  leg_before: Leg,
  before: Heats,
  leg: Leg,
  after: Heats,
  courses: [Course],
  clock: Int,
) {
  spec done = clock - start.clock

  require 0 <= done < leg_ticks, 0 <= clock < time_limit
  require is_leg(start, leg_before, before, courses, clock),
    after.follow(before, courses, leg[done])
  require every at in 0..done { leg[at] == leg_before[at] }

  claim is_leg(start, leg, after, courses, clock + 1)

  prove every program: Program {
    if start.is_reached(courses, program) and every at in 0..done + 1 { leg[at].suits(program) } {
      after.are_at(courses, program, clock + 1)
    }
  } by {
    heats.keep_up_by_proxy(before, leg[done], after, courses, program, clock)
  }
}

spec fn is_snapshot(progress: Progress, field: Heats) -> Bool {
  progress.heats.ticks_taken() == field.ticks_taken()
    and every heat in 0..heat_count { progress.heats.snail(heat) == field.snail(heat) }
}

proof fn leg_ends(start: Progress, leg: Leg, field: Heats, end: Progress, courses: [Course]) {
  require is_leg(start, leg, field, courses, end.clock), is_snapshot(end, field)
  claim every program: Program {
    if start.is_reached(courses, program) and every tick in leg { tick.suits(program) } {
      end.is_reached(courses, program)
    }
  }
}

proof fn time_fits(field: Heats, courses: [Course], pars: [Par], program: Program, clock: Int) {
  require 0 <= clock <= time_limit,
    field.are_at(courses, program, clock),
    heats.are_pars(pars, courses)
  claim 0 <= field.ticks_taken()
  claim field.ticks_taken() + field.least_left(clock, pars, heat_count) <= i16.max_value()

  heats.least_time_is_true(field, courses, pars, program, clock, heat_count)
  racing.time_bounds(courses, :compiled(program))
}

proof fn progress_is_true(
  progress: Progress,
  field: Heats,
  courses: [Course],
  pars: [Par],
  own: Program,
) {
  spec clock = Int(progress.clock)

  require 0 <= clock <= time_limit, clock % leg_ticks == 0, heats.are_pars(pars, courses)
  require field.are_at(courses, own, clock), is_snapshot(progress, field), progress.time >= 0
  require progress.time == field.ticks_taken() + field.least_left(clock, pars, heat_count)
  require progress.is_over == (clock == time_limit or field.have_finished())

  claim progress.is_of(courses, own)

  prove every program: Program {
    time = racing.time(courses, :compiled(program))
    if progress.heats.is_at(courses, program, clock) {
      if progress.is_over { progress.time == time } else { progress.time <= time }
    }
  } by {
    heats.least_time_is_true(field, courses, pars, program, clock, heat_count)
  }
}
