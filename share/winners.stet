// Which of a draft's matches take part, and which of those win.
part of checker

fn Checker.winning_matches(
  self,
  context: Context,
  keys: [Text],
  protected: [Match],
) -> List<Match> {
  // Each winner is a rule's wording, clear of every exception and of the other winners.
  claim every winner in result {
    @wordings.is_match(keys, winner)
      and not protected.any(it => winner.overlaps(it))
      and not @has_own_advice_around(keys, winner)
      and @suits_context(context, winner)
  }

  claim every later in 0..result.size {
    every earlier in 0..later { result[earlier].end <= result[later].start }
  }

  // A match only loses to one that's longer, or as long and no later.
  claim every found: Match {
    if @wordings.is_match(keys, found)
        and not protected.any(it => found.overlaps(it))
        and not @has_own_advice_around(keys, found)
        and @suits_context(context, found) {
      any winner in result { overlaps.prevails(winner, found) }
    }
  }

  overlaps.winners(@wordings.find_in(keys).filter(found => {
    @is_contender(keys, protected, found) and @suits_context(context, found)
  }))
}

fn Checker.suits_context(self, context: Context, found: Match) -> Bool {
  context.allows(found, @rules[found.phrase].advice.avoid)
}

fn Checker.is_contender(self, keys: [Text], protected: [Match], found: Match) -> Bool {
  not protected.any(it => found.overlaps(it)) and not @is_inside_own_advice(keys, found)
}

// Without this, a rule that turns "Covid" into "Covid-19" would turn that into "Covid-19-19".
fn Checker.is_inside_own_advice(self, keys: [Text], found: Match) -> Bool {
  claim result == @has_own_advice_around(keys, found)

  wordings = @recommended.get(found.phrase) else return false
  wordings.any(advised => is_inside(keys, found, advised))
}

fn is_inside(keys: [Text], found: Match, advised: [Text]) -> Bool {
  claim result == occurs_around(keys, found, advised)

  extra = advised.size - (found.end - found.start)
  if extra <= 0 { return false }
  for lead in 0..=extra {
    if phrases.occurs_at(keys, found.start - lead, advised) { return true }
  }

  false
}

// ## What the claims say

// A rule's wording occurs here, clear of every exception, not inside its own advice, and in a place
// that allows it.
spec fn Checker.takes_part(self, context: Context, keys: [Text], found: Match) -> Bool {
  @wordings.is_match(keys, found)
    and every other: Match {
      not (@exceptions.holds_at(context.draft, other) and found.overlaps(other))
    }
    and not @has_own_advice_around(keys, found)
    and @suits_context(context, found)
}

// One of the rule's recommended wordings is longer than the match, and occurs around it.
spec fn Checker.has_own_advice_around(self, keys: [Text], found: Match) -> Bool {
  @recommended.get(found.phrase) is some(wordings)
    and any advised in wordings { occurs_around(keys, found, advised) }
}

spec fn occurs_around(keys: [Text], found: Match, advised: [Text]) -> Bool {
  advised.size > found.end - found.start and any start in 0..=found.start {
    found.end <= start + advised.size and phrases.occurs_at(keys, start, advised)
  }
}

// The winners take part and don't overlap, and every other match that takes part has lost to one.
spec fn Checker.are_winners(self, context: Context, keys: [Text], winners: [Match]) -> Bool {
  every later in 0..winners.size {
    @takes_part(context, keys, winners[later])
      and every earlier in 0..later { winners[earlier].end <= winners[later].start }
  }
    and every found: Match {
      if @takes_part(context, keys, found) {
        any winner in winners { overlaps.prevails(winner, found) }
      }
    }
}
