import json
import ./dictionary { Dictionary, built_in }
import ./helpers { list }
import ./words { best_word }

fn added(words: Str) -> Additions {
  var additions = Additions()
  for word in words.words() { additions.add(word) }
  additions
}

test "words are kept once each and in order, however they were typed" {
  var additions = added("chador ZOA carotid")
  additions.add(" Chador ")
  expect additions.words == list("carotid chador zoa")
  additions.remove("chador")
  additions.remove("anchor")
  expect additions.words == list("carotid zoa")
}

test "the list gains just the spelling that was added" {
  dictionary = built_in.with_added(added("chador"))
  expect dictionary.all.filter(word => word != "chador") == built_in.all
  expect dictionary.all.size == built_in.all.size + 1
}

test "an added word ranks in a tie as an everyday one does" {
  few = Dictionary(list("ear"), list("ale"), coarse: list("ass"))
  dictionary = few.with_added(added("era are"))
  expect dictionary.all == list("are ear era ale ass")
  expect best_word(dictionary.all, "aelrss".bytes) == "are"
}

test "a word that the list has since gained stays where the list has it" {
  few = Dictionary(list("ear"), list("ale"), coarse: list("ass"))
  additions = added("ale ass ear era")
  expect few.lacking(additions) == list("era")
  expect few.with_added(additions).all == list("ear era ale ass")
}

test "saved words are read only if they could all have been added" {
  expect json.try_decode<Additions>(`{"words": ["carotid", "chador"]}`) == added("chador carotid")
  words = each(`["ad"]`, `["Chador"]`, `["chad0r"]`, `["anchorite"]`, `["zoa", "zoa"]`)
  expect json.try_decode<Additions>(`{"words": ` + words + "}") is none
}
