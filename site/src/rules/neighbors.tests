import ./dictionary { built_in }
import ./helpers { list }

fn allowed(habit: Habit) -> Text {
  "ox lake melon apples zoo trust".words().list().filter(word => habit.allows(word)).join(" ")
}

test "each habit allows the words that its description says" {
  expect allowed(:short) == "ox lake zoo"
  expect allowed(:long) == "melon apples trust"
  expect allowed(:early) == "apples"
  expect Habit.early.allows("fig") and not Habit.early.allows("grape")
  expect Habit.late.allows("sloe") and not Habit.late.allows("russet")
  expect allowed(:late) == "zoo trust"
  expect allowed(:with_a) == "lake apples"
  expect allowed(:with_r) == "trust"
  expect allowed(:without_e) == "ox zoo trust"
  expect allowed(:without_s) == "ox lake melon zoo"
  expect allowed(:one_vowel) == "ox trust"
  expect allowed(:two_vowels) == "lake melon apples zoo"
  expect allowed(:vowel_ending) == "lake zoo"
  expect allowed(:no_repeats) == "ox lake melon"
}

test "a neighbor knows the everyday words that suit its habit, and no uncommon one" {
  dictionary = Dictionary(["fig", "pear", "quince"], ["sloe"])
  expect Neighbor.pip.vocabulary(dictionary) == ["fig", "pear"]
  expect Neighbor.odile.vocabulary(dictionary) == ["fig"]
  expect Neighbor.quince.vocabulary(dictionary) == ["quince"]
}

fn is_known(word: Str) -> Bool {
  Neighbor.all.any(neighbor => neighbor.vocabulary(built_in).has(word))
}

test "no neighbor knows a coarse word, though each is listed for the player" {
  named = list("sex sexes sexy sexier sexiest cock cocks prick pricks damn damns damned hell hells")
    + list("lust lusts nude nudes queer moron morons")
  expect named.filter(word => is_known(word)) == []
  expect named.all(word => built_in.all.has(word) and built_in.coarse.has(word))
}

test "an innocent word that contains a coarse one is treated like any other" {
  expect list("hello shell cockpit peacock cocked prickle sextet luster")
    .all(word => is_known(word))
  expect built_in.all.has("sexton") and not built_in.coarse.has("sexton")
}
