import ./checker { Checker, correct, list_of }

const abbreviations: [Str] = ["etc.>and so on", "e.g.>for example", "Dr.>Dr", "USA>U.S.", "pm>p.m."]

fn styled(text: Str) -> Text { correct(text, abbreviations) }

test "a sentence that ends in an abbreviation keeps its full stop" {
  expect styled("Bring pens, paper, etc. Then sign in.")
    == "Bring pens, paper, and so on. Then sign in."
  expect styled("Bring pens, etc. Then bring ink, etc.")
    == "Bring pens, and so on. Then bring ink, and so on."
  expect styled("BRING PENS, ETC. THEN SIGN IN.") == "BRING PENS, AND SO ON. THEN SIGN IN."
  expect styled("She said, “Bring pens, etc.” We did.")
    == "She said, “Bring pens, and so on.” We did."
  expect styled("She said, “Bring pens, etc.”\nNobody did.")
    == "She said, “Bring pens, and so on.”\nNobody did."
}

test "elsewhere the stop goes with the abbreviation, even where a sentence did end" {
  expect styled("Pens, etc. are free (ink, etc.). Ask Dr. Lee, e.g. Monday.")
    == "Pens, and so on are free (ink, and so on). Ask Dr Lee, for example Monday."
  expect styled("Bring pens, etc. Visitors sign in.") == "Bring pens, and so on Visitors sign in."
}

test "there's no match if keeping the stop leaves what she wrote" {
  expect Checker(list_of(abbreviations)).check("Ask the Dr. She knows.").findings.is_empty()
  expect styled("Ask the dr. She knows.") == "Ask the Dr. She knows."
}

test "an exception protects an abbreviation, even if it leaves out the stop" {
  expect correct("Visit Gifts Etc. We sell pens, etc. It's near.", abbreviations, ["Gifts Etc"])
    == "Visit Gifts Etc. We sell pens, and so on. It's near."
}
