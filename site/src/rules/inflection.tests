fn written(stem: Str, pattern: Pattern) -> Text { forms(stem, pattern).join(" ") }

test "nouns take their plurals" {
  expect written("apple", :noun) == "apple apples"
  expect written("peach", :noun) == "peach peaches"
  expect written("berry", :noun) == "berry berries"
  expect written("day", :noun) == "day days"
}

test "verbs take their endings" {
  expect written("pick", :verb) == "pick picks picked picking"
  expect written("fence", :verb) == "fence fences fenced fencing"
  expect written("try", :verb) == "try tries tried trying"
  expect written("tie", :verb) == "tie ties tied tying"
  expect written("hoe", :verb) == "hoe hoes hoed hoeing"
  expect written("drop", :doubling_verb) == "drop drops dropped dropping"
  expect written("choose", :irregular_verb) == "choose chooses choosing"
  expect written("cut", :irregular_doubling_verb) == "cut cuts cutting"
}

test "adjectives take their degrees" {
  expect written("ripe", :adjective) == "ripe riper ripest"
  expect written("juicy", :adjective) == "juicy juicier juiciest"
  expect written("red", :doubling_adjective) == "red redder reddest"
}
