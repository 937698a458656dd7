// ## The longest phrase

test "the longest phrase wins, whichever rule was added first" {
  rules: [Str] = each(["order>sequence", "in order to>to"], ["in order to>to", "order>sequence"])
  expect correct("in order to keep order", rules) == "to keep sequence"
}

test "a phrase's length is in characters, and the draft's spacing doesn't add to it" {
  expect correct("a          b c lengthy", ["a b c>x", "c lengthy>y"]) == "a          b y"
  expect correct("ééé b cccc", ["ééé b>x", "b cccc>y"]) == "ééé y"
}

test "a letter counts once in a phrase's length, however it's stored or matched" {
  letter = each("ß", "ﬁ", "İ", "é", "e\u{301}", "e\u{ad}")
  expect correct("a{letter} b ccc", ["a{letter} b>x", "b ccc>y"]) == "a{letter} y"
  expect correct("a{letter} b cc", ["a{letter} b>x", "b cc>y"]) == "x cc"
}

// ## A rule's own advice

test "a rule leaves its own recommended wording alone" {
  expect correct("Covid and Covid-19", ["Covid>Covid-19"]) == "Covid-19 and Covid-19"
  expect correct("in Gambia, the Gambia", ["Gambia>the Gambia"]) == "in the Gambia, the Gambia"
}

test "a rule leaves each of its wordings alone, wherever that is in the order" {
  prefer = each("Covid-19|long Covid|covid", "covid|long Covid|Covid-19")
  checked = Checker(list_of(["Covid>{prefer}"])).check("Covid, Covid-19, long Covid, covid, Covid")
  expect checked.findings.map(finding => finding.offset) == [36]
  expect Checker(list_of(["Dr.>Doctor|Dr"])).check("Ask the Dr. She knows.").findings.is_empty()
}
