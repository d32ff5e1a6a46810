// What the page tests share. Lawns and rounds are in rules/helpers.tests.
import json
import test_tabs { BrowserTab, css, open_blank_tab, open_tab }
import ./rules/helpers { level, rows }
import ./rules/lawn { Lawn }
import ./rules/neighbors { Neighbor }
import ./rules/round { Round }
import ./rules/season { Phase }

// Opening a game

const saved_game = """
  \{"current": \{
    "season": \{"neighbor": ?, "seed": 1, "lawn": ?, "phase": ?, "past": ?},
    "notebook": \{"neighbor": ?, "is_solved": ?}
  }}
  """

// Opens a game that was saved at this point in a season.
pub fn open_saved(
  neighbor: Neighbor,
  lawn: Lawn,
  phase: Phase,
  past: List<Round>,
  is_solved: Bool = false,
) -> BrowserTab {
  tab = open_tab("/")
  load(tab, neighbor, lawn, phase, past, is_solved: is_solved)
  tab
}

pub fn load(
  tab: BrowserTab,
  neighbor: Neighbor,
  lawn: Lawn,
  phase: Phase,
  past: List<Round>,
  is_solved: Bool = false,
) {
  tab.store(
    :local,
    "orchard",
    json.fill(saved_game, neighbor, lawn, phase, past, neighbor, is_solved),
  )
  tab.reload()
}

// Reloads with this text in place of the saved game.
pub fn load_text(tab: BrowserTab, saved: Str?) {
  tab.store(:local, "orchard", saved)
  tab.reload()
}

// Opens a season's first round on a lawn of two rows, with a level fence planned between them.
pub fn open_rows(neighbor: Neighbor, top: Str, bottom: Str, is_solved: Bool = false) -> BrowserTab {
  tab = open_saved(neighbor, rows(top, bottom), :fencing, [], is_solved: is_solved)
  tab.type("Turn", "0")
  tab
}

// Pip's best is QUIZ on the shady side, and the player is left ORCHARD on the sunny side.
pub fn open_spelling() -> BrowserTab {
  tab = open_rows(:pip, "orchard", "quizeat")
  tab.click("Build the fence")
  tab
}

// Builds the same fence on the same lawn, and plays the word, or passes if it's empty.
pub fn open_first_reveal(word: Str, neighbor: Neighbor = :pip, jottings: Str = "") -> BrowserTab {
  tab = open_rows(neighbor, "orchard", "quizeat")
  jot_down(tab, jottings)
  tab.click("Build the fence")
  play_or_pass(tab, word)
  tab
}

// Screens, fingers and the mouse

// The smallest phone that the game has to fit, as a width and a height.
pub const small_phone = (375, 667)
pub const phones = [small_phone, (390, 700)]

pub fn open_phone(size: (Int, Int)) -> BrowserTab {
  tab = open_blank_tab()
  tab.add_touch_screen()
  tab.resize(size.0, size.1)
  tab.visit("/")
  tab
}

pub fn open_device(is_touch: Bool) -> BrowserTab {
  if is_touch { open_phone(small_phone) } else { open_tab("/") }
}

// Taps or clicks this point of the target, whatever is there, and even if it's disabled.
pub fn press_at(tab: BrowserTab, target: Str, x: F64, y: F64, is_touch: Bool) {
  if is_touch {
    tab.finger_down(target, x, y)
    tab.finger_up()
  } else {
    tab.point_at(target, x, y)
    tab.pointer_down()
    tab.pointer_up()
  }
}

// The middle of each match, as a point of the lawn.
pub fn lawn_points(tab: BrowserTab, target: Str) -> List<(F64, F64)> {
  lawn = tab.bounding_box(garden)
  scale = 744.0 / lawn.width
  tab.bounding_boxes(target).map(
    box => (
      (box.x + box.width / 2.0 - lawn.x) * scale - 372.0,
      (box.y + box.height / 2.0 - lawn.y) * scale - 372.0,
    )
  )
}

// Common screens, and the narrowest window of each layout in style.css.
pub const widths = [320, 340, 360, 736, 768, 992, 1024, 1152, 1280]

// Lists the widths at which the page or one of its cards is too narrow for what's in it.
pub fn spills(tab: BrowserTab) -> List<Int> {
  tab.set_reduced_motion(true)
  var found = List<Int>()
  for width in widths {
    tab.resize(width, 700)
    if tab.overflows_horizontally(css("html, .sheet, .side-card, .line, .pile, .slip")) {
      found.push(width)
    }
  }

  found
}

// Playing

// Builds the fence as it stands, or else takes the sunny side of the neighbor's.
pub fn settle_fence(tab: BrowserTab) {
  tab.click(if tab.is_visible("Build the fence") { "Build the fence" } else { css("button.sunny") })
}

pub fn play_word(tab: BrowserTab, word: Str) {
  tab.type("Your word", word)
  tab.click("Play word")
}

pub fn pass(tab: BrowserTab) {
  tab.click("Pass")
  tab.click("Score nothing")
}

pub fn play_or_pass(tab: BrowserTab, word: Str) {
  if word.is_empty() { pass(tab) } else { play_word(tab, word) }
}

// Plays ANCHOR against Pip's QUIZ. Round 2 then has AADLSTW in the sun, and DEEHIRS in the shade.
pub fn play_first_round(tab: BrowserTab) {
  load(tab, :pip, rows("chadorn", "quizeat"), :spelling(level, :sunny), [])
  play_word(tab, "anchor")
}

pub fn pass_next_round(tab: BrowserTab) {
  tab.click("Next round")
  settle_fence(tab)
  pass(tab)
}

pub fn try_hunch(tab: BrowserTab, hunch: Str) {
  tab.type(css("select"), hunch)
  tab.click("Try this hunch")
}

pub fn jot_down(tab: BrowserTab, words: Str) {
  for word in words.words() {
    tab.type("A word to jot down", word)
    tab.press_in("A word to jot down", "enter")
  }
}

// Adds each word to the list when it's refused as a jotting, and doesn't jot it.
pub fn add_words(tab: BrowserTab, words: Str) {
  for word in words.words() {
    jot_down(tab, word)
    tab.click("Add to the list")
  }
}

pub fn remove_word(tab: BrowserTab, word: Str) {
  tab.click("How to play")
  tab.click("Remove {word} from the list")
  tab.click("Back to the lawn")
}

// Finding and reading what the page shows

pub const garden = css(".garden")

pub fn apple(id: Int) -> Text { css(".apple[data-id='{id}'] .letter") }

pub fn jotting(word: Str) -> Text { css(".jottings b", text: word) }

// The letters of the apples inside each match, in capitals.
pub fn letters(tab: BrowserTab, within: Str) -> Text { tab.texts(css("{within} .letter")).join("") }

pub fn drawn_fence(tab: BrowserTab) -> Text {
  tab.attribute(css(".fence"), "transform") else panic("the lawn has a fence")
}

pub fn totals(tab: BrowserTab) -> List<Text> { tab.texts(css(".total strong")) }

pub const lost_save = "Your saved game couldn’t be read, so a new one has begun."
pub const unlisted = "That isn't in the word list."

pub fn verdict(tab: BrowserTab) -> Text { tab.texts(css("#verdict")).join("") }

pub fn refusal(tab: BrowserTab) -> Text { tab.texts(css("#refusal")).join("") }

pub fn best_on_your_side(tab: BrowserTab) -> Text { tab.texts(css(".yours dl .line"))[0] }

// Each jotting's word, score and place, in the order that they're shown.
pub fn jotted(tab: BrowserTab) -> List<Text> { tab.texts(css(".jottings .facts")) }

pub fn jotted_words(tab: BrowserTab) -> List<Text> { tab.texts(css(".jottings b")) }

// The player's own words, as "How to play" lists them.
pub fn added_words(tab: BrowserTab) -> List<Text> {
  tab.click("How to play")
  words = tab.texts(css(".added b"))
  tab.click("Back to the lawn")
  words
}

pub fn saves(tab: BrowserTab) -> List<Text?> {
  [tab.stored(:local, "orchard"), tab.stored(:local, "sketches")]
}
