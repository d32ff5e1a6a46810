import test_tabs { BrowserTab, css, open_tab }

with test_tabs

const message = "Your saved game couldn’t be read, so a new one has begun."

fn load_text(tab: BrowserTab, saved: Str?) {
  tab.store(:local, "orchard", saved)
  tab.reload()
}

test "a save that can't be read is told of until the first move, and is kept aside" {
  tab = open_tab("/")
  load_text(tab, "not a game")
  expect tab.is_visible("Round 1 of 8") and tab.texts(css(".who h2")) == ["Pip"]
  expect tab.is_visible(message)

  tab.type("Turn", "77")
  tab.click("Build the fence")
  expect not tab.is_visible(message)
  tab.reload()
  expect not tab.is_visible(message) and tab.is_visible("Spell a word")
  expect tab.attribute(css(".fence"), "transform") == "rotate(77) translate(0 0)"
  expect tab.stored(:local, "orchard.unread") == "not a game"
}

test "a newcomer is told of no save" {
  tab = open_tab("/")
  expect not tab.is_visible(message)
  tab.type("Turn", "77")
  tab.reload()
  expect not tab.is_visible(message)
}
