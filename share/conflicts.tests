import ./checker { list_of }

fn trips(rules: [Str], exceptions: [Str] = []) -> List<Text> {
  find(list_of(rules, exceptions)).trips.map(found => {
    "{found.rule.id} trips {found.tripped.map(rule => rule.id).join(", ")}: {found.becomes}"
  })
}

test "a rule is listed with every rule that its recommended wording trips" {
  expect trips(["manpower>human resources", "human>people", "resources>means", "hum>buzz"])
    == ["manpower trips human, resources: people means"]
}

test "rules that send a writer in a circle are each listed" {
  expect trips(["begin>start", "start>begin"])
    == ["begin trips start: begin", "start trips begin: start"]
}

test "only the longest of the rules that overlap is tripped" {
  expect trips(["so as to>in order to", "order>calm", "in order to>to"])
    == ["so as to trips in order to: to"]
}

test "an exception settles a conflict" {
  expect trips(["HR>Human Resources", "resources>means"], ["human resources"]) == []
}

test "a rule doesn't trip itself" {
  expect trips(["Covid>Covid-19", "Github>GitHub", "NATO>Nato"]) == []
}

test "a rule about capitals is tripped only by the wrong capitals" {
  expect trips(["Web>web", "homepage>Web page", "URL>web address"])
    == ["homepage trips Web: web page"]
}

test "a rule that drops a full stop is tripped even where a sentence would keep the stop" {
  (before, after) = (each("", "the ", "“"), each("", "”", " Lee", " He", " A. Lee"))
  expect trips(["Dr.>Dr", "Doctor>{before}Dr.{after}"]) == ["Doctor trips Dr.: {before}Dr{after}"]
}

test "a sentence can end inside a recommended wording, but doesn't end with it" {
  expect trips(["etc.>and so on", "RSVP>reply, etc. Then come, etc."])
    == ["RSVP trips etc.: reply, and so on. Then come, and so on"]
}

test "a rule is blocked by an exception inside its wording, and not by one around it" {
  found = find(list_of(["in order to>to", "order>calm"], ["in order"])).blocked
  expect found.map(it => (it.rule.id, it.exceptions.join(", "))) == [("in order to", "in order")]
}
