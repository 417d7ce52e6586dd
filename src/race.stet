// Runs a race, a leg at a time.
import cpu/simd
import cpu/simd512
import ./compiler
import ./heats { Heats }
import ./instruction { Instruction }
import ./machine { Machine, Registers, heat_count }
import ./par { Par }
import ./program { Program }
import ./rules { finish_line, time_limit }
import ./track { Track }

pub fn compile(code: [Instruction]) -> Program { compiler.compile(code, heats.sense_spans) }

// A race can only be called off between legs of this many ticks.
const leg_ticks = 8
const max_legs = time_limit / leg_ticks

// A race that may have been called off, and can be taken up again.
pub type Race {
  heats: Heats = Heats.new(),
  legs_run: Size = 0,
  registers: Registers = machine.blank_registers,
  // The total of the snail's times in all the heats, in ticks. Until the race is over, this is the
  // least that it can come to.
  pub readonly time: Int = 0,
}

pub fn Race.new() -> Race { Race {} }

pub inline fn Race.is_over(self) -> Bool { @legs_run >= max_legs or @heats.have_finished() }

// Carries on until the race is over, or its time is sure to be above the cutoff. There's a par for
// each heat, or for none.
pub simd fn Race.run(edit self, track: Track, pars: [Par], program: Program, cutoff: Int) {
  tested claim @is_over() or @time > cutoff
  tested claim never panics

  simd.enable_gathers()
  simd512.enable()
  var brain = Machine.new()
  brain.load(program, @registers)
  while @time <= cutoff and not @is_over() {
    var heats = @heats
    for _ in 0..leg_ticks { tick(edit heats, track, edit brain, program) }
    @heats = heats
    @legs_run += 1
    @time = heats.least_time(@legs_run * leg_ticks, pars)
  }

  @registers = brain.registers()
}

inline fn tick(edit heats: Heats, track: Track, edit brain: Machine, program: Program) {
  columns = heats.columns()
  here = track.patches_at(columns, heats.lane)
  heats.look_around(columns, here, (sense, values) => brain.feel(sense, values))
  (paces, turns) = brain.tick(program)
  heats.crawl(here, heats.moves_for(paces, turns))
}

// Returns the total of the snail's times in all the heats, in ticks.
pub fn full_time(track: Track, program: Program) -> Int {
  var race = Race.new()
  race.run(track, [], program, Int.max_value())
  race.time
}

pub data Place { column: Int, lane: Int }

// Runs the race again, and returns where the snail was at the start of each tick of one heat.
pub fn trail(track: Track, program: Program, heat: Size) -> List<Place> {
  require heat < heat_count

  var heats = Heats.new(), brain = Machine.new(), places = List<Place>()
  brain.load(program, machine.blank_registers)
  while places.size < time_limit and heats.position[heat] < finish_line {
    places.push(Place { column: heats.columns()[heat], lane: heats.lane[heat] })
    tick(edit heats, track, edit brain, program)
  }

  places
}
