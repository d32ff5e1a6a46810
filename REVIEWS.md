# Reviews

## 2027-01-09, at 665ef38

No bug turned up in ordinary play. There are three small ones, and each needs the browser's storage
to be full or nearly so. The game can't fill it alone, but another page at the same site could.

### What I tried

All of it was on the built page, in Chromium. I had no other browser, and no real phone.

- 251 random rounds against the six neighbors, with reloads, visits, jottings, and words added and
  removed along the way. A separate model agreed on the neighbor's side and word, the totals, the best
  words and their ties, the jottings, the preview and the apples that stay. It also agreed on 122 look
  backs, by trying all 158,760 fences.
- Double clicks and double taps, a held Enter, a drag that ends off the lawn, an empty side, and
  apples on the line. Odd text in the field, typing by an input method, and 1,000 added words.
- Two tabs, a frozen tab, and coming back by the Back button. Storage that's blocked, full or nearly
  full. Saves that are unreadable, and saves that spend the wrong apples, which are refused.
- Touch screens of 320 by 568, 375 by 667 and 667 by 375, and dark mode. I also read the word list.

### Bugs, worst first

Each starts in round 1 against Pip, with C H A D O R N above Q U I Z E A T, the level fence planned,
and seed 1. To fill the storage, put a long text under any other key of localStorage.

1. **Jottings are lost with no warning.**
   - Input: fill the storage, jot ANCHOR and QUIZ, and reload. Or, with no jottings or fence saved yet,
     leave room for 100 characters, jot them, build the fence, and reload.
   - Right: they're still there, as README.md says, or the page has said that they couldn't be saved,
     as it does for a move or an added word.
   - Seen: both show as jotted, there's no notice, and after the reload they're gone. In the second
     case the built fence is saved, and that move brings no notice either.
2. **The better fence offers a word that can't be played.**
   - Input: fill the storage, add CHADOR, and dismiss the notice that it couldn't be saved. Free the
     storage, jot CHADOR, build the fence, and reload. Pass, and press "Show a better fence".
   - Right: CHADOR is either listed and jotted, or neither. A jotting has to be listed, and the better
     fence has to come true.
   - Seen: CHADOR has gone from the list, but is still jotted. Pressing the jotting gives "That isn't in
     the word list", and the better fence then says "You could play CHADOR 13".
3. **A jotting turns up on a lawn that can't spell it.**
   - Input: build the fence, and fill the storage but for 400 characters. Play ANCHOR, which the page
     says it couldn't save, go on to round 2, and jot WHISTLE. Reload, which goes back to round 1. Pass,
     and go on to round 2.
   - Right: there's no jotting, since a round keeps only those that its lawn can spell.
   - Seen: "WHISTLE 16 cut", on a lawn of C H A D O R N E A T E S D T, which has no W, I or L.

### For the owner to decide

README.md names the first four, and I saw each happen.

- **Neighbors don't learn an added word,** though the ticket calls it "an everyday word like any other,
  with every neighbor". With CHADOR added, and C H A D O R J above F L I T N E S, Dr. Quince takes the
  bottom row for FEINTS 12, and leaves you CHADOR 13. It's the open question in README.md.
- **A rude word that's added isn't treated as coarse.** Add BITCH and play it against Pip, and it goes
  into the notebook as missed. It's still there after it's removed from the list.
- **Added words that can't be read vanish with no notice,** where an unreadable game gets one. I cut
  their saved text short. The page opened with none, and CHADOR was still jotted.
- **The look back counts a word that you played and then removed.** It says "You could play CHADOR 13".
- **On a phone held sideways,** at 667 by 375, the word's score and "Play word" are below the screen
  while you spell. The tickets ask only about phones held upright.
