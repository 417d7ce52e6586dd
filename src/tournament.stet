// How a parent is chosen, even if some of the entrants have been called off.
part of stable

// A tournament's winner, with its exact time, which leaves out its handicap.
data Parent { stall: Size, time: Ticks }

// The stalls that are in a tournament are the first `count` of these. An array saves allocating.
inline fn draw(
  population: Size,
  count: TournamentSize,
  edit rng: Rng,
) -> [Size; max_tournament_size] {
  require population > 0
  claim every stall in result { stall < population }

  var stalls: [Size; max_tournament_size] = [0; max_tournament_size]
  for at in 0..count { stalls[at] = rng.below(population) }
  stalls
}

// The lowest score wins. By the usual rules, size is neither rewarded nor punished.
fn Stable.winner(self, stalls: [Size], rules: Rules, edit paddock: Paddock) -> Parent {
  spec courses = @meeting.track.courses
  proved require paddock.is_true_to(courses) and @has_entrants(stalls)
  claim result.stall == true_winner(stalls, @snails, courses, rules) and @has_parent(result)
  claim paddock.is_true_to(courses)

  // However a tie is settled, a tournament never goes to a higher score.
  claim stalls.has(result.stall) and every stall in stalls {
    @true_score_of(result.stall, rules.size_cost) <= @true_score_of(stall, rules.size_cost)
  }

  claim never panics
  claim terminates

  best = leader(stalls, rules.prefer_small, stall => @snails[stall].standing(rules.size_cost))
  snail = @snails[stalls[best]]
  if snail.unfinished is none {
    // The leader's score is exact, and racing on could only raise the others'.
    spec standings = stalls.map(stall => @snails[stall].standing(rules.size_cost))
    proof leader_wins(self, stalls, rules, standings, best)
    return Parent { stall: stalls[best], time: snail.time }
  }

  @race_off(stalls, rules, edit paddock)
}

// The winner has to finish, and the others only have to fall behind its score. So the first to go
// on is the one that lasted longest before it was called off.
fn Stable.race_off(self, stalls: [Size], rules: Rules, edit paddock: Paddock) -> Parent {
  spec courses = @meeting.track.courses
  proved require paddock.is_true_to(courses) and @has_entrants(stalls)
  claim result.stall == true_winner(stalls, @snails, courses, rules) and @has_parent(result)
  claim paddock.is_true_to(courses)
  claim never panics
  claim terminates

  size_cost = rules.size_cost
  spec true_scores = @true_scores(stalls, size_cost)
  var standings = stalls.map(stall => @snails[stall].standing(size_cost))
  var best = Int.max_value(), waiting = List<(Int, Race)>()
  for at, stall in stalls {
    invariant every done in 0..at {
      standings[done].score == true_scores[done] or is_waiting(done, waiting, 0)
    }

    if @snails[stall].unfinished is some(race) {
      waiting.push((at, race.value))
    } else {
      best = min(best, standings[at].score)
    }
  }

  waiting.sort_by(((_, race)) => (-Int(race.progress.clock), race.progress.time))
  spec queue = waiting
  prove every entry in queue { @is_paused(stalls, entry) }
  for turn, (at, paused) in take waiting {
    invariant paddock.is_true_to(courses) and is_best(best, standings, true_scores)
    invariant every entrant in 0..stalls.size {
      standings[entrant].score <= true_scores[entrant]
        and (standings[entrant].score == true_scores[entrant]
          or standings[entrant].score > best
          or is_waiting(entrant, queue, turn))
    }

    snail = @snails[stalls[at]]
    proof heats.same_time(courses, snail.program, snail.genome)
    var race = copy paused
    race.run(@meeting, snail.program, best - snail.handicap(size_cost), edit paddock)
    standings[at].score = race.progress.time + snail.handicap(size_cost)
    best = min(best, standings[at].score)
  }

  winner = leader(standings, rules.prefer_small, standing => standing)
  proof leader_wins(self, stalls, rules, standings, winner)
  stall = stalls[winner]
  proof racing.time_bounds(courses, :whole(@snails[stall].genome))
  Parent { stall, time: standings[winner].score - @snails[stall].handicap(size_cost) }
}
