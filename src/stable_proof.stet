// Why the shortcuts change no result. A recorded time is never above the true one, so a snail whose
// time is exact, and is the lowest that's recorded, would win if all raced to the end.
part of stable

// Its time is true, and it was only called off if it missed the cutoff.
spec fn Snail.is_recorded(self, courses: [Course], cutoff: Int) -> Bool {
  @is_true_to(courses) and (@unfinished is none or @time > cutoff)
}

spec fn Snail.is_child(
  self,
  parents: [Snail],
  courses: [Course],
  brood_seed: u64,
  stall: Int,
  cutoff: Int,
) -> Bool {
  @is_recorded(courses, cutoff) and @genome == true_child(parents, courses, brood_seed, stall)
}

spec fn are_true(findings: [Finding], courses: [Course]) -> Bool {
  every finding in findings { finding.is_true_to(courses) }
}

spec fn Stable.true_time_of(self, stall: Size) -> Int {
  if stall < @snails.size { true_time(@snails[stall].genome, @meeting.track.courses) } else { 0 }
}

spec fn Stable.has_parent(self, parent: Parent) -> Bool {
  parent.stall < @snails.size and parent.time == @true_time_of(parent.stall)
}

spec fn Stable.true_times(self, stalls: Entrants) -> [Int] {
  stalls.map(stall => @true_time_of(stall))
}

spec fn is_first_lowest(place: Int, times: [Int]) -> Bool {
  0 <= place < times.size and every at in 0..times.size {
    times[place] < times[at] or (times[place] == times[at] and place <= at)
  }
}

// It's an entrant's exact time, unless none is known yet.
spec fn is_best(best: Int, times: [Int], true_times: [Int]) -> Bool {
  best == Int.max_value() or any at in 0..min(times.size, true_times.size) {
    times[at] == best and true_times[at] == best
  }
}

spec fn Stable.is_paused(self, stalls: Entrants, entry: (Int, Race)) -> Bool {
  0 <= entry.0 < tournament_size
    and stalls[entry.0] < @snails.size
    and entry.1.is_of(@meeting.track.courses, @snails[stalls[entry.0]].program)
}

spec fn is_waiting(entrant: Int, queue: [(Int, Race)], from: Int) -> Bool {
  any turn in max(from, 0)..queue.size { queue[turn].0 == entrant }
}

proof fn leader_wins(stable: Stable, stalls: Entrants, times: [Int; tournament_size], leader: Int) {
  require every stall in stalls { stall < stable.snails.size }
  require is_first_lowest(leader, times), times[leader] == stable.true_time_of(stalls[leader])
  require every at in 0..tournament_size { times[at] <= stable.true_time_of(stalls[at]) }
  claim stalls[leader] == true_winner(stalls, stable.snails, stable.meeting.track.courses)
}
