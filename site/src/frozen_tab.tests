// A tab that was frozen may have fallen behind another. It catches up at the next thing that's done
// in it, which is dropped if it was meant for an earlier board.
import test_tabs { BrowserTab, css, open_tab, role }
import ./helpers {
  add_words, added_words, best_on_your_side, drawn_fence, garden, jot_down, jotted, jotted_words,
  jotting, letters, open_first_reveal, open_rows, open_spelling, pass, play_first_round, play_word,
  refusal, remove_word, saves, settle_fence, totals, try_hunch, unlisted, verdict,
}

with test_tabs

// What another tab has got to, and begun, while this one was frozen in round 1 with Pip.
type Progress = same_step | next_choice | next_word | next_fence | other_neighbor

fn get_ahead(other: BrowserTab, progress: Progress) {
  if progress == :other_neighbor { other.click("Bella") }
  if progress is :next_choice | :next_word | :next_fence {
    if other.is_visible("Build the fence") { settle_fence(other) }
    pass(other)
    other.click("Next round")
    if progress != :next_choice { settle_fence(other) }
  }

  if progress == :next_fence {
    pass(other)
    other.click("Next round")
  }

  if other.is_visible("Build the fence") { other.type("Slide", "35") }
  if other.count(css("#word")) == 1 { other.type("Your word", "tea") }
}

// Another tab plays these moves while this one is frozen, and so doesn't hear of them.
fn miss_moves(tab: BrowserTab, moves: fn(BrowserTab)) {
  keys = ["orchard", "sketches", "additions"]
  other = open_tab("/", browser: "other")
  for key in keys { other.store(:local, key, tab.stored(:local, key)) }
  other.reload()
  moves(other)
  for key in keys {
    tab.store(:local, key, other.stored(:local, key), is_heard: false)
  }

  other.close()
}

fn shown(tab: BrowserTab) -> List<Text> {
  fields = if tab.count(css("#word")) == 1 { [tab.value("Your word")][..] } else { [] }
  texts = tab.texts(css(".scoreboard, .turn h2, .garden .letter, .held .letter, .facts"))
  texts + fields + [drawn_fence(tab)]
}

fn expect_dropped(tab: BrowserTab, progress: Progress, act: fn()) {
  miss_moves(tab, other => get_ahead(other, progress))
  before = saves(tab)
  act()
  expect saves(tab) == before

  caught_up = shown(tab)
  tab.reload()
  expect shown(tab) == caught_up
}

fn open_half_typed() -> BrowserTab {
  tab = open_spelling()
  tab.type("Your word", "car")
  tab
}

// Moves, guesses and visits

test "a tab that was frozen doesn't build its fence on another neighbor's lawn" {
  tab = open_rows(:pip, "orchard", "quizeat")
  miss_moves(tab, other => other.click("Bella"))
  tab.click("Build the fence")
  expect tab.texts(css(".who h2")) == ["Bella"] and tab.is_visible("Place your fence")
}

test "a tab that was frozen doesn't pass a later round" {
  tab = open_spelling()
  miss_moves(tab, other => {
    play_word(other, "orchard")
    other.click("Next round")
    settle_fence(other)
  })

  pass(tab)
  expect tab.is_visible("Round 2 of 8") and tab.is_visible("Spell a word")
}

test "a tab that was frozen doesn't spend the guess about another neighbor" {
  tab = open_first_reveal("")
  miss_moves(tab, other => {
    other.click("Bella")
    settle_fence(other)
    pass(other)
  })

  try_hunch(tab, "have four letters or fewer")
  expect tab.texts(css(".who h2")) == ["Bella"] and tab.is_visible("Try this hunch")
}

test "a side that another tab has taken stands, and the focus goes to the word" {
  tab = open_tab("/")
  play_first_round(tab)
  tab.click("Next round")
  miss_moves(tab, other => other.click(css("button.shady")))
  tab.click(css("button.sunny"))
  expect tab.is_visible("You took the shady side, and left Pip the sunny side.")
  expect letters(tab, ".rack") == "DEEHIRS" and tab.is_focused("Your word")
}

test "Next round doesn't go past a later reveal that the tab hasn't shown" {
  tab = open_tab("/")
  play_first_round(tab)
  miss_moves(tab, other => {
    other.click("Next round")
    other.click(css("button.sunny"))
    play_word(other, "salad")
  })

  tab.click("Next round")
  expect tab.is_visible("Round 2 of 8") and tab.is_visible("You win the round by 2")
  expect totals(tab) == ["20", "18"]
}

test "a move that's dropped shows what has been begun since" {
  set_time_limit(120s)
  tab = open_half_typed()
  expect_dropped(tab, each(Progress.next_word, :next_fence), () => tab.click("Play word"))
}

test "a fence that's built as the tab shows it doesn't cost the next letter" {
  tab = open_rows(:pip, "orchard", "quizeat")
  miss_moves(tab, other => get_ahead(other, :same_step))
  tab.click("Build the fence")
  tab.type("Your word", "c")
  expect tab.value("Your word") == "c"
}

test "a visit shows what has been begun there since" {
  tab = open_rows(:pip, "orchard", "quizeat")
  miss_moves(tab, other => get_ahead(other, :other_neighbor))
  tab.click("Bella")
  expect tab.value("Slide") == "35"
}

// Placing a fence

test "sliding and turning the fence are dropped" {
  set_time_limit(120s)
  tab = open_rows(:pip, "orchard", "quizeat")
  slider = each("Slide", "Turn")
  expect_dropped(tab, each(Progress.all), () => tab.type(slider, "77"))
}

// The tab catches up as the drag begins, with the pointer still down on a board that has changed.
test "the whole of a drag is dropped" {
  set_time_limit(120s)
  tab = open_rows(:pip, "orchard", "quizeat")
  tab.set_reduced_motion(true)
  (target, x, y) = each((garden, -60.0, -200.0), ("Slide", 20.0, 8.0))
  expect_dropped(tab, each(Progress.all), () => {
    tab.point_at(target, x, y)
    tab.pointer_down()
    if target == "Slide" { tab.point_at(css(".turn"), 300.0, 300.0) }
    for step in 1..=3 { tab.point_at(garden, x + 40.0 * F64(step), y) }
    tab.pointer_up()
  })
}

test "a click that wobbles is dropped too, and takes no side of a later fence" {
  set_time_limit(120s)
  tab = open_rows(:pip, "orchard", "quizeat")
  tab.set_reduced_motion(true)

  // These are on the grass, and on an apple of each row.
  (x, y) = each((0.0, -220.0), (-160.0, -110.0), (160.0, 110.0))
  expect_dropped(tab, each(Progress.next_choice, :next_word), () => {
    tab.point_at(garden, x, y)
    tab.pointer_down()
    tab.point_at(garden, x + 2.0, y)
    tab.pointer_up()
  })
}

test "the click after a dropped drag counts" {
  set_time_limit(120s)
  tab = open_rows(:pip, "orchard", "quizeat")
  miss_moves(tab, other => get_ahead(other, :next_choice))
  tab.drag(css(".gate.sunny"), css(".gate.shady"))
  expect tab.is_visible("Pick a side")
  tab.click(css(".gate.shady"))
  expect tab.texts(css(".gate.shady")) == ["You"]
}

test "a drag that's interrupted doesn't put back the fence of an earlier round" {
  set_time_limit(120s)
  tab = open_rows(:pip, "orchard", "quizeat")
  expect_dropped(tab, each(Progress.same_step, :next_fence), () => {
    tab.finger_down(garden, -200.0, -200.0)
    tab.finger_move(garden, 200.0, 200.0)
    tab.cancel_touch()
  })
}

test "a drag ends if the tab hears of a later round partway through" {
  set_time_limit(120s)
  tab = open_rows(:pip, "orchard", "quizeat")
  expect_dropped(tab, :next_fence, () => {
    tab.finger_down(garden, -200.0, -200.0)
    for key in ["orchard", "sketches"] { tab.store(:local, key, tab.stored(:local, key)) }
    tab.finger_move(garden, 200.0, 200.0)
    tab.finger_up()
  })
}

// Spelling

test "typing, picking and clearing are dropped" {
  set_time_limit(120s)
  tab = open_half_typed()
  target = each("Your word", css(".apple[data-id='0'] .skin"), role(:button, "D"), "Clear")
  expect_dropped(tab, each(Progress.all), () => {
    if target == "Your word" { tab.press_in(target, "d") } else { tab.click(target) }
  })
}

test "typing in a tab that was frozen in an earlier round leaves the newer word, and shows it" {
  tab = open_spelling()
  miss_moves(tab, other => {
    pass(other)
    other.click("Next round")
    settle_fence(other)
    other.type("Your word", "tea")
  })

  tab.type("Your word", "c")
  expect tab.is_visible("Round 2 of 8") and tab.value("Your word") == "tea"
  tab.reload()
  expect tab.is_visible("Round 2 of 8") and tab.value("Your word") == "tea"
}

test "once it has caught up, the tab goes on from the newer word" {
  tab = open_half_typed()
  miss_moves(tab, other => get_ahead(other, :next_word))
  tab.type("Your word", "c")
  expect tab.is_focused("Your word")
  tab.type("Your word", "team")
  expect open_tab("/").value("Your word") == "team"
}

test "a letter that's dropped leaves the field, even if the later round has no word yet" {
  tab = open_spelling()
  miss_moves(tab, other => {
    get_ahead(other, :next_choice)
    settle_fence(other)
  })

  tab.type("Your word", "c")
  expect tab.is_visible("Round 2 of 8") and tab.value("Your word") == ""
}

test "a guess that the tab has missed doesn't cost it a letter" {
  tab = open_first_reveal("")
  tab.click("Next round")
  settle_fence(tab)
  miss_moves(tab, other => { try_hunch(other, "have no S in them") })

  tab.type("Your word", "c")
  expect tab.value("Your word") == "c"
}

// Jottings

fn open_jotted() -> BrowserTab {
  tab = open_rows(:pip, "orchard", "quizeat")
  jot_down(tab, "orchard tea")
  tab
}

test "jotting and removing are dropped" {
  set_time_limit(120s)
  tab = open_jotted()
  is_removing = each(false, true)
  expect_dropped(tab, each(Progress.all), () => {
    if is_removing { tab.click("Remove TEA") } else { jot_down(tab, "card") }
  })
}

test "pressing a jotting is dropped" {
  set_time_limit(120s)
  tab = open_jotted()
  tab.click("Build the fence")
  expect_dropped(tab, each(Progress.all), () => tab.click(jotting("ORCHARD")))
}

test "no jotting is added or removed once another tab has built the fence" {
  tab = open_jotted()
  miss_moves(tab, other => other.click("Build the fence"))
  if each(false, true) { tab.click("Remove TEA") } else { jot_down(tab, "card") }
  expect tab.is_focused("Your word") and jotted(tab) == ["ORCHARD 16 sunny", "TEA 3 shady"]
}

test "nothing that's done here undoes another tab's jottings" {
  set_time_limit(120s)
  tab = open_jotted()
  miss_moves(tab, other => {
    other.click("Remove TEA")
    jot_down(other, "quiz")
  })

  match each(0..4) {
    0 => jot_down(tab, "card")
    1 => tab.click("Remove ORCHARD")
    2 => tab.type("Slide", "35")
    else => tab.click("Build the fence")
  }

  for each_tab in [tab, open_tab("/")] {
    expect jotted(each_tab) == ["ORCHARD 16 sunny", "QUIZ 12 shady"]
  }
}

test "a word that's dropped isn't refused for a stale reason, and can be jotted by another Enter" {
  tab = open_jotted()
  miss_moves(tab, other => other.click("Remove TEA"))
  jot_down(tab, "tea")
  expect refusal(tab) == "" and jotted(tab) == ["ORCHARD 16 sunny"]
  tab.press("enter")
  expect jotted(tab) == ["ORCHARD 16 sunny", "TEA 3 shady"]
}

// The player's own words

test "a frozen tab loses no word that another has added, and brings back none that it removed" {
  tab = open_rows(:pip, "chadorn", "quizeat")
  add_words(tab, "zoa zorn")
  jot_down(tab, "carotid")
  miss_moves(tab, other => {
    add_words(other, "chador")
    remove_word(other, "ZOA")
  })

  is_adding = each(true, false)
  if is_adding { tab.click("Add to the list") } else { remove_word(tab, "ZORN") }
  for _ in 0..2 {
    expect added_words(tab).join(" ") == if is_adding { "CAROTID CHADOR ZORN" } else { "CHADOR" }
    tab.reload()
  }
}

test "adding or removing in a frozen tab leaves what another has played and begun" {
  tab = open_rows(:pip, "chadorn", "quizeat")
  add_words(tab, "chador")
  jot_down(tab, "carotid")
  miss_moves(tab, other => {
    jot_down(other, "chador anchor")
    other.click("Build the fence")
    other.type("Your word", "char")
  })

  is_adding = each(true, false)
  if is_adding { tab.click("Add to the list") } else { remove_word(tab, "CHADOR") }
  for _ in 0..2 {
    expect tab.value("Your word") == "char"
    expect jotted_words(tab).join(" ") == if is_adding { "CHADOR ANCHOR" } else { "ANCHOR" }
    tab.reload()
  }
}

test "adding a word in a frozen tab leaves it jotted, if another has added and jotted it" {
  tab = open_rows(:pip, "chadorn", "quizeat")
  jot_down(tab, "chador")
  miss_moves(tab, other => {
    add_words(other, "chador")
    other.press("enter")
  })

  tab.click("Add to the list")
  expect jotted(tab) == ["CHADOR 13 sunny"]
}

test "a frozen tab can jot a word that another has added, and can't jot one that it has removed" {
  tab = open_rows(:pip, "chadorn", "quizeat")
  miss_moves(tab, other => add_words(other, "chador carotid"))
  jot_down(tab, "chador")
  miss_moves(tab, other => remove_word(other, "CAROTID"))
  jot_down(tab, "carotid")
  expect refusal(tab) == unlisted and jotted(tab) == ["CHADOR 13 sunny"]
}

test "a frozen tab can't play a word that another has removed" {
  tab = open_rows(:pip, "chadorn", "quizeat")
  add_words(tab, "chador")
  tab.click("Build the fence")
  tab.type("Your word", "chador")
  miss_moves(tab, other => remove_word(other, "CHADOR"))
  tab.click("Play word")
  expect totals(tab) == ["0", "0"] and verdict(tab) == unlisted
}

test "a round that's played in a frozen tab is revealed with another tab's words" {
  tab = open_rows(:pip, "chadorn", "quizeat")
  tab.click("Build the fence")
  miss_moves(tab, other => {
    other.type("Your word", "chador")
    other.click("Add to the list")
  })

  pass(tab)
  expect best_on_your_side(tab) == "Best word there CHADOR 13"
}
