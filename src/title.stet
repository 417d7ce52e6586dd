// Which snail is the champion. Only times count for the title, so it has no size cost.
part of stable

// The last champion, in the first stall, wins any tie that it's in. Another tie goes to the
// smallest snail if the rules prefer small, and then to the earlier stall.
pub fn Stable.champion(self, rules: Rules) -> read Snail {
  claim @snails.has(result) and every snail in @snails { result.time <= snail.time }
  claim if @has_defender or not rules.prefer_small {
    result == @snails[0] or result.time < @snails[0].time
  }

  // Its race was finished, its time is exact, and it would win if every snail raced to the end.
  spec courses = @meeting.track.courses
  claim result.unfinished is none and result.time == true_time(result.genome, courses)
  claim any stall in 0..@snails.size {
    is_defended = @has_defender and stall == 0
    result == @snails[stall]
      and is_fastest(stall, @snails, courses, rules.prefer_small and not is_defended)
  }

  // However a tie is settled, the title never goes to a slower snail.
  claim every snail in @snails { result.time <= true_time(snail.genome, courses) }
  claim never panics

  best = leader(@snails, rules.prefer_small, snail => snail.standing(size_cost: 0))
  is_unbeaten = @has_defender and @snails[best].time == @snails[0].time
  @snails[if is_unbeaten { 0 } else { best }]
}
