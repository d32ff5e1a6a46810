// What happens when the saved game can't be read.
import test_tabs { BrowserTab, css, open_tab }
import ../helpers { drawn_fence, load, load_text, lost_save, pass }
import ../rules/helpers as lawns { level, rows }

with test_tabs

test "a save that can't be read gives a fresh start" {
  tab = open_tab("/")
  tab.store(:local, "orchard", `{"current": {"season": 7}}`)
  tab.reload()
  expect tab.count(css(".garden .apple")) == 14 and tab.is_visible("Place your fence")
}

test "a save that can't be read is told of until the first move, and is kept aside" {
  tab = open_tab("/")
  load_text(tab, "not a game")
  expect tab.is_visible("Round 1 of 8") and tab.texts(css(".who h2")) == ["Pip"]
  expect tab.is_visible(lost_save)

  tab.type("Turn", "77")
  tab.click("Build the fence")
  expect not tab.is_visible(lost_save)
  tab.reload()
  expect not tab.is_visible(lost_save) and tab.is_visible("Spell a word")
  expect drawn_fence(tab) == "rotate(77) translate(0 0)"
  expect tab.stored(:local, "orchard.unread") == "not a game"
}

test "a newcomer is told of no save" {
  tab = open_tab("/")
  expect not tab.is_visible(lost_save)
  tab.type("Turn", "77")
  tab.reload()
  expect not tab.is_visible(lost_save)
}

// A game that has been played in, and then spoiled in each way that stops it from being read.
fn spoiled_saves(tab: BrowserTab) -> List<Text> {
  load(tab, :bella, rows("orchard", "quizeat"), :spelling(level, :sunny), [])
  good = tab.stored(:local, "orchard") else panic("it was just stored")
  ["", "null", "[]", good[..good.size / 2], good.replace("bella", "zelda"), good.replace("14", "2")]
}

test "any save that can't be read is told of, and kept aside" {
  tab = open_tab("/")
  spoiled = spoiled_saves(tab)[each(0..6)]
  load_text(tab, spoiled)
  expect tab.is_visible(lost_save) and tab.is_visible("Place your fence")
  tab.click("Build the fence")
  expect not tab.is_visible(lost_save) and tab.stored(:local, "orchard.unread") == spoiled
}

test "a game that's open when its save is spoiled goes on, and is saved again" {
  tab = open_tab("/")
  spoiled = spoiled_saves(tab)[each(0..6)]
  tab.store(:local, "orchard", spoiled, is_heard: each(true, false))
  if each(true, false) { pass(tab) } else { tab.click("Odile") }
  expect not tab.is_visible(lost_save) and tab.stored(:local, "orchard.unread") == spoiled
  tab.reload()
  tab.click(css(".lane .name", text: "Bella"))
  expect not tab.is_visible(lost_save) and not tab.is_visible("Place your fence")
}

test "a reload tells of the save again only while it's still the unreadable one" {
  tab = open_tab("/")
  load_text(tab, "not a game")
  tab.click("Dismiss")
  tab.reload()
  expect tab.is_visible(lost_save) and tab.stored(:local, "orchard") == "not a game"

  tab.click("Bella")
  tab.reload()
  expect not tab.is_visible(lost_save) and tab.stored(:local, "orchard.unread") == "not a game"
}

test "a first move in another tab ends the notice here too" {
  tab = open_tab("/")
  load_text(tab, "not a game")
  other = open_tab("/")
  expect tab.is_visible(lost_save) and other.is_visible(lost_save)
  other.click("Build the fence")
  expect not tab.is_visible(lost_save)
}
