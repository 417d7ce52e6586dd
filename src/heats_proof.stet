// Why the heats follow the rules in racing.stet.
part of heats

proof fn same_heat(course: Course, program: Program, code: [Instruction], clock: Int) {
  require program.acts_like(code, sense_spans), 0 <= clock <= time_limit
  decreases clock
  claim racing.heat(course, :compiled(program), clock) == racing.heat(course, :whole(code), clock)

  unfold racing.heat(course, :compiled(program), clock)
  unfold racing.heat(course, :whole(code), clock)
  if clock > 0 {
    same_heat(course, program, code, clock - 1)
    senses_stay_within_spans(course, :whole(code), clock)
    racing.heat_bounds(course, :whole(code), clock)
    sensed = racing.heat(course, :whole(code), clock).sensed
    prove program.last_move(sensed) == meaning.move(code, meaning.fresh(), sensed)
  }
}
