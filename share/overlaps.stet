// Decides between matches that overlap.
import ./phrases { Match }

// Returns the matches that win, in the order of the text.
// The longest goes first, and of two that are as long, the earlier. A match that has lost doesn't
// stand in the way of a shorter one.
pub fn winners(matches: [Match]) -> List<Match> {
  claim every winner in result { matches.has(winner) }
  claim every later in 0..result.size {
    every earlier in 0..later { result[earlier].end <= result[later].start }
  }

  claim every found in matches {
    any winner in result { winner.overlaps(found) and winner.length >= found.length }
  }

  longest_first = matches.sorted_by(it => (-it.length, it.start))
  var won = List<Match>()
  for done, found in longest_first {
    invariant every winner in won { longest_first[..done].has(winner) }
    invariant every tried in longest_first[..done] {
      any winner in won { winner.overlaps(tried) and winner.length >= tried.length }
    }

    place = won.partition_point(winner => winner.end <= found.start)
    if place == won.size or not won[place].overlaps(found) { won.insert(place, found) }
  }

  won
}
