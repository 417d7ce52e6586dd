// Why the shortcuts change no result. A recorded time is never above the true one, and a size is
// known without racing. So a snail whose rank is exact, and is the lowest that's recorded, would
// win if all raced to the end.
part of stable

spec fn is_child(
  snail: Snail,
  parents: [Snail],
  courses: [Course],
  rules: Rules,
  brood_seed: u64,
  stall: Int,
  cutoff: Int,
) -> Bool {
  snail.is_recorded(courses, cutoff)
    and snail.genome == true_child(parents, courses, rules, brood_seed, stall)
}

spec fn are_true(findings: [Finding], courses: [Course]) -> Bool {
  every finding in findings { finding.is_true_to(courses) }
}

spec fn Stable.true_time_of(self, stall: Size) -> Int {
  if stall < @snails.size { true_time(@snails[stall].genome, @meeting.track.courses) } else { 0 }
}

spec fn Stable.has_parent(self, parent: Parent) -> Bool {
  parent.stall < @snails.size and parent.time == @true_time_of(parent.stall)
}

spec fn Stable.has_entrants(self, stalls: [Size]) -> Bool {
  1 <= stalls.size <= max_tournament_size and every stall in stalls { stall < @snails.size }
}

spec fn Stable.true_score_of(self, stall: Size, size_cost: Int) -> Int {
  if stall >= @snails.size { return 0 }
  true_score(@snails[stall].genome, @meeting.track.courses, size_cost)
}

spec fn Stable.true_scores(self, stalls: [Size], size_cost: Int) -> [Int] {
  stalls.map(stall => @true_score_of(stall, size_cost))
}

spec fn is_first_lowest(place: Int, ranks: [(Int, Int)]) -> Bool {
  0 <= place < ranks.size and every at in 0..ranks.size {
    ranks[place] < ranks[at] or (ranks[place] == ranks[at] and place <= at)
  }
}

// It's an entrant's exact score, unless none is known yet.
spec fn is_best(best: Int, standings: [Standing], true_scores: [Int]) -> Bool {
  best == Int.max_value() or any at in 0..min(standings.size, true_scores.size) {
    standings[at].score == best and true_scores[at] == best
  }
}

spec fn Stable.is_paused(self, stalls: [Size], entry: (Int, Race)) -> Bool {
  0 <= entry.0 < stalls.size
    and stalls[entry.0] < @snails.size
    and entry.1.is_of(@meeting.track.courses, @snails[stalls[entry.0]].program)
}

spec fn is_waiting(entrant: Int, queue: [(Int, Race)], from: Int) -> Bool {
  any turn in max(from, 0)..queue.size { queue[turn].0 == entrant }
}

proof fn leader_wins(
  stable: Stable,
  stalls: [Size],
  rules: Rules,
  standings: [Standing],
  best: Int,
) {
  spec courses = stable.meeting.track.courses
  spec ranks = standings.map(own => (own.score, if rules.prefer_small { own.size } else { 0 }))

  require stable.has_entrants(stalls), ranks.size == stalls.size, is_first_lowest(best, ranks)
  require ranks[best] == true_rank(stable.snails[stalls[best]].genome, courses, rules)
  require every at, stall in stalls {
    ranks[at] <= true_rank(stable.snails[stall].genome, courses, rules)
  }

  claim stalls[best] == true_winner(stalls, stable.snails, courses, rules)
}
