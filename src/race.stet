// Runs a race, by following replays as far as they go and then a tick at a time.
part race_proof

import cpu/simd
import cpu/simd512
import ./compiler
import ./course { Course }
import ./form_book { Finding, FormBook, Key }
import ./hashing
import ./heats { Heats, Tick }
import ./instruction { Instruction }
import ./machine { Machine, Registers, heat_count }
import ./par { Par }
import ./program { Program }
import ./quiz { Examiner }
import ./racing
import ./replay { Progress, Recorder, leg_ticks }
import ./rules { finish_line, time_limit }
import ./track { Track }

pub fn compile(code: [Instruction]) -> Program {
  require code.size <= instruction.max_code_size
  claim result.acts_like(code, heats.sense_spans)
  claim never panics
  claim terminates

  compiler.compile(code, heats.sense_spans)
}

// The book's keys could lead around in a circle.
const max_replays = 32

// All that races share. There's a par for each heat, or for none.
pub data Meeting { track: Track, pars: List<Par> = [], book: FormBook = FormBook.new() }

// What one core needs for its races.
pub data Paddock { examiner: Examiner = Examiner.new(), findings: List<Finding> = [] }

// A race that may have been called off, and can be taken up again.
pub type Race {
  pub readonly progress: Progress = Progress {},
  // These are none while they're all 0, and for a program with no memory.
  registers: Box<Registers>? = none,
  // Where to look in the form book for what comes next.
  key: Key = form_book.first_key,
}

pub fn Race.new() -> Race { Race {} }

// Carries on until the race is over, or its time is sure to be above the cutoff.
pub fn Race.run(edit self, meeting: Meeting, program: Program, cutoff: Int, edit paddock: Paddock) {
  spec courses = meeting.track.courses
  spec time = racing.time(courses, :compiled(program))
  proved require meeting.is_true() and @is_of(courses, program) and paddock.is_true_to(courses)

  // Replays or no replays, the time is the one that the rules give, or else it's no more than that.
  claim if @progress.is_over { @progress.time == time } else { cutoff < @progress.time <= time }
  claim @is_of(courses, program) and paddock.is_true_to(courses)
  claim never panics
  claim terminates

  var recorder: Recorder? = none
  if program.memory is none {
    @follow_book(meeting, program, cutoff, edit paddock)
    if @should_stop(cutoff) { return }
    if meeting.book.wants(@key) {
      recorder = Recorder.new(@progress)
    } else {
      paddock.findings.push(:missed(@key))
    }
  }

  @crawl(meeting, program, cutoff, edit recorder)
  if take recorder is some(done) { paddock.findings.push(:recorded(@key, done.finish())) }
  @key = key_for(@progress, [])
}

inline fn Race.should_stop(self, cutoff: Int) -> Bool {
  @progress.is_over or @progress.time > cutoff
}

fn Race.follow_book(
  edit self,
  meeting: Meeting,
  program: Program,
  cutoff: Int,
  edit paddock: Paddock,
) {
  spec courses = meeting.track.courses
  proved require meeting.is_true() and program.memory is none
  proved require @is_of(courses, program) and paddock.is_true_to(courses)
  claim @is_of(courses, program) and paddock.is_true_to(courses)
  claim never panics
  claim terminates

  for count in 0..max_replays {
    invariant @is_of(courses, program) and paddock.is_true_to(courses)

    if @should_stop(cutoff) { return }
    replay = meeting.book.replay(@key) else return
    if replay.start().clock != @progress.clock or replay.start().heats != @progress.heats { return }
    if count == 0 { paddock.examiner.load(program) }
    paddock.findings.push(:followed(@key))
    @key = match replay.follow(
      program,
      edit paddock.examiner,
      edit @progress,
      proof_only(meeting.track.courses),
    ) {
      some(answers) => key_for(@progress, answers)
      none => key_for(@progress, [])
    }
  }
}

fn key_for(progress: Progress, answers: [u8]) -> Key {
  var key = mixed(0, progress.heats.hash())
  for at in 0..answers.size / 8 { key = mixed(key, answers.load_le64(8 * at)) }
  key
}

// Multiplying only carries bits upward, so the rotation brings the well-mixed ones back down.
inline fn mixed(key: Key, word: u64) -> Key {
  (key.rotate_left(29) ^ word) *% hashing.golden_multiplier
}

// Runs a tick at a time.
simd fn Race.crawl(
  edit self,
  meeting: Meeting,
  program: Program,
  cutoff: Int,
  edit recorder: Recorder?,
) {
  spec courses = meeting.track.courses
  proved require heats.are_pars(meeting.pars, courses) and @is_of(courses, program)
  proved require is_recording(recorder, @progress, courses)
  claim @is_of(courses, program) and is_recording(recorder, @progress, courses)
  claim @progress.is_over or @progress.time > cutoff
  claim never panics
  claim terminates

  simd.enable_gathers()
  simd512.enable()
  if @should_stop(cutoff) { return }
  var brain = Machine.new(), heats = @progress.heats.restored(), clock = Int(@progress.clock)
  var leg = [Tick {}; leg_ticks]
  brain.load(program, if @registers is some(kept) { kept.value } else { machine.blank_registers })

  // With a loop for each leg, the compiler would unroll it into eight copies of the interpreter.
  loop {
    invariant @progress.clock <= clock < time_limit and not @should_stop(cutoff)
    invariant @progress.is_of(courses, program) and is_recording(recorder, @progress, courses)

    // Each snail and its registers are where the rules have them.
    invariant are_racing(heats, brain, courses, program, clock)
    invariant recorder is none or clock < @progress.clock + leg_ticks
    invariant recorder is none or is_leg(@progress, leg, heats, courses, clock)
    decreases time_limit - clock

    spec (heats_before, brain_before, leg_before) = (heats, brain, leg)
    leg[clock % leg_ticks] = heats.tick(meeting.track, edit brain, program)
    spec tick = leg[clock % leg_ticks]
    proof race_goes_on(heats_before, brain_before, tick, heats, brain, courses, program, clock)
    proof if recorder is not none {
      leg_goes_on(@progress, leg_before, heats_before, leg, heats, courses, clock)
    }

    clock += 1
    if clock % leg_ticks != 0 { continue }
    is_over = clock >= time_limit or heats.have_finished()

    // Looking up the pars is slow, so after the first leg it waits until the time could have neared
    // the cutoff.
    room = cutoff - @progress.time - (clock - @progress.clock) * heat_count
    if room > 0 and @progress.clock > 0 and not is_over and recorder is none { continue }
    proof time_fits(heats, courses, meeting.pars, program, clock)
    spec leg_start = @progress
    @progress = Progress {
      heats: heats.snapshot(),
      clock: i16(clock),
      time: i16(heats.least_time(clock, meeting.pars)),
      is_over,
    }

    proof progress_is_true(@progress, heats, courses, meeting.pars, program)
    proof if recorder is not none { leg_ends(leg_start, leg, heats, @progress, courses) }
    if edit recorder is some(open) { open.add(leg, @progress, proof_only(meeting.track.courses)) }
    if @should_stop(cutoff) { break }
  }

  if program.memory is not none { @registers = Box.of(brain.registers()) }
}

// Returns the total of the snail's times in all the heats, in ticks.
pub fn full_time(meeting: Meeting, program: Program) -> Int {
  proved require heats.are_pars(meeting.pars, meeting.track.courses)
  claim result == racing.time(meeting.track.courses, :compiled(program))
  claim never panics
  claim terminates

  proof starts_true(meeting.track.courses, program)
  var race = Race.new(), recorder: Recorder? = none
  race.crawl(meeting, program, Int.max_value(), edit recorder)
  race.progress.time
}

// Starts a new form book, with this snail's whole race.
pub fn Meeting.open_book(edit self, program: Program) {
  proved require heats.are_pars(@pars, @track.courses)
  claim @is_true() and @track == old @track and @book.age == 0
  claim never panics
  claim terminates

  proof starts_true(@track.courses, program)
  var race = Race.new(), recorder: Recorder? = Recorder.new(Progress {})
  race.crawl(self, program, Int.max_value(), edit recorder)
  @book = FormBook.new()
  if take recorder is some(done) { @book.add(:recorded(form_book.first_key, done.finish())) }
}

pub data Place { column: Int, lane: Int }

// Runs the race again, and returns where the snail was at the start of each tick of one heat.
pub fn trail(track: Track, program: Program, heat: Size) -> List<Place> {
  require heat < heat_count

  spec courses = track.courses
  claim result.size == racing.heat(courses[heat], :compiled(program), time_limit).sensed.size
  claim every clock, place in result { is_place(place, courses[heat], program, clock) }
  claim never panics
  claim terminates

  proof heats.start_alike(courses, program)
  var heats = Heats.new(), brain = Machine.new(), places = List<Place>()
  brain.load(program, machine.blank_registers)
  while places.size < time_limit and heats.position[heat] < finish_line {
    invariant places.size <= time_limit and brain.has_loaded(program)
    invariant are_racing(heats, brain, courses, program, places.size)
    invariant every clock, place in places { is_place(place, courses[heat], program, clock) }
    invariant racing.heat(courses[heat], :compiled(program), places.size).sensed.size == places.size

    spec (heats_before, brain_before, clock) = (heats, brain, places.size)
    places.push(Place { column: heats.columns()[heat], lane: heats.lane[heat] })
    _tick = heats.tick(track, edit brain, program)
    proof race_goes_on(heats_before, brain_before, _tick, heats, brain, courses, program, clock)
    proof unfold racing.heat(courses[heat], :compiled(program), clock + 1)
  }

  proof racing.stays_finished(courses[heat], :compiled(program), places.size, time_limit)

  places
}
