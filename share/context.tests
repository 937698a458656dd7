import ./checker { Checker, correct, in_house_style, list_of }

// ## Line breaks

test "a heading isn't run into its paragraph, but a wrapped line still matches" {
  expect in_house_style("The night prior\nTo begin, sign in prior\nto lunch.")
    == "The night earlier\nTo begin, sign in before lunch."
  expect in_house_style("Ask Manpower\nGroup by E-\nMail.") == "Ask Manpower\nGroup by Email."
}
