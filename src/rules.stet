// The numbers in the rules of crawling.
import ./course { column_count }

// Distance is counted in steps. No move is as long as a patch, so a snail visits every column.
pub const steps_per_patch = 256
pub const finish_line = column_count * steps_per_patch
pub const max_pace = 9

// A move costs the square of its pace, so a snail can keep up a pace of 4 without eating.
pub const full_energy = 400
pub const energy_per_percent = full_energy / 100
pub const energy_per_tick = 16
pub const energy_per_lettuce = 160

// A snail that runs out of time is charged for the distance that's left, so that the nearest wins.
pub const time_limit = 400
pub const steps_per_penalty_tick = 64
