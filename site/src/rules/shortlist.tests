import ./helpers { level, list, rows }

test "a side's favorite needs enough of each letter, and is empty if nothing fits" {
  shortlist = Shortlist(list("car hood chord quiz orchards"))
  expect shortlist.favorites(rows("orchard", "quiseat"), level) == ["chord", ""]
  expect shortlist.favorites(rows("orhxarc", "hooquid"), level) == ["car", "hood"]
  expect Shortlist(list("hood car")).favorites(rows("orchard", "quizeat"), level) == ["car", ""]
}
