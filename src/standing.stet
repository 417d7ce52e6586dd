// The order that decides both tournaments and the title.

// What a snail is judged by. The size is that of its whole genome, junk included.
pub data Standing { score: Int, size: Int }

// Returns the position of the entrant with the lowest score. A tie goes to the smallest if the
// rules prefer small, and then to the first.
pub inline fn leader<T>(entrants: [T], prefer_small: Bool, standing: fn(T) -> Standing) -> Size {
  require entrants.size > 0

  // Pairs are slower to compare than scores, so only a run that prefers small pays for them.
  found = if prefer_small {
    entrants.find_min_by(entrant => {
      own = standing(entrant)
      (own.score, own.size)
    })
  } else {
    entrants.find_min_by(entrant => standing(entrant).score)
  }

  found else panic("no entrants")
}
