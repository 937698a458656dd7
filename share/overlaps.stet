// Decides between matches that overlap.
import ./phrases { Match }

// The two overlap, and the winner is longer, or as long and no later. It may be the other itself.
pub spec fn prevails(winner: Match, other: Match) -> Bool {
  winner.overlaps(other)
    and (winner.length > other.length
      or (winner.length == other.length and winner.start <= other.start))
}

// Returns the matches that win, in the order of the text.
// The longest goes first, and of two that are as long, the earlier. A match that has lost doesn't
// stand in the way of a shorter one.
pub fn winners(matches: [Match]) -> List<Match> {
  claim every winner in result { matches.has(winner) }
  claim every later in 0..result.size {
    every earlier in 0..later { result[earlier].end <= result[later].start }
  }

  claim every found in matches {
    any winner in result { prevails(winner, found) }
  }

  longest_first = matches.sorted_by(it => (-it.length, it.start))
  var won = List<Match>()
  for done, found in longest_first {
    invariant every winner in won { longest_first[..done].has(winner) }
    invariant every tried in longest_first[..done] {
      any winner in won { prevails(winner, tried) }
    }

    place = won.partition_point(winner => winner.end <= found.start)
    if place == won.size or not won[place].overlaps(found) { won.insert(place, found) }
  }

  won
}
