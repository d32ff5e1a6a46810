// What the page tests share.
import json
import test_tabs { BrowserTab, open_tab }
import ./rules/helpers { rows }
import ./rules/neighbors { Neighbor }

const first_round =
  `{"current": {"season": {"neighbor": ?, "seed": 1, "lawn": ?, "phase": "fencing", "past": []}}}`

// Opens a season's first round on a lawn of two rows, with a level fence planned between them.
pub fn open_rows(neighbor: Neighbor, top: Str, bottom: Str) -> BrowserTab {
  tab = open_tab("/")
  tab.store(:local, "orchard", json.fill(first_round, neighbor, rows(top, bottom)))
  tab.reload()
  tab.type("Turn", "0")
  tab
}

pub fn play_word(tab: BrowserTab, word: Str) {
  tab.type("Your word", word)
  tab.click("Play word")
}
