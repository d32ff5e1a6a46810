fn allowed(habit: Habit) -> Text {
  "ox lake melon apples zoo trust".words().list().filter(word => habit.allows(word)).join(" ")
}

test "each habit allows the words that its description says" {
  expect allowed(:short) == "ox lake zoo"
  expect allowed(:long) == "melon apples trust"
  expect allowed(:early) == "apples"
  expect Habit.early.allows("fig") and not Habit.early.allows("grape")
  expect Habit.late.allows("sloe") and not Habit.late.allows("russet")
  expect allowed(:late) == "zoo trust"
  expect allowed(:with_a) == "lake apples"
  expect allowed(:with_r) == "trust"
  expect allowed(:without_e) == "ox zoo trust"
  expect allowed(:without_s) == "ox lake melon zoo"
  expect allowed(:one_vowel) == "ox trust"
  expect allowed(:two_vowels) == "lake melon apples zoo"
  expect allowed(:vowel_ending) == "lake zoo"
  expect allowed(:no_repeats) == "ox lake melon"
}

test "a neighbor knows the everyday words that suit its habit, and no uncommon one" {
  dictionary = Dictionary(["fig", "pear", "quince"], ["sloe"])
  expect Neighbor.pip.vocabulary(dictionary) == ["fig", "pear"]
  expect Neighbor.odile.vocabulary(dictionary) == ["fig"]
  expect Neighbor.quince.vocabulary(dictionary) == ["quince"]
}
