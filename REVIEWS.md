# Reviews

## 2027-01-09, at 665ef38

No bug turned up in ordinary play. There are three small ones, and each needs the browser's storage
to be full or nearly so. The game can't fill it alone, but another page at the same site could.

### What I tried

All of it was on the built page, in Chromium. I had no other browser, and no real phone.

- 251 random rounds against the six neighbors, with reloads, visits, jottings, and words added and
  removed along the way. A separate model agreed on the neighbor's side and word, the totals, the best
  words and their ties, the jottings, the preview and the apples that stay. It also agreed on 122 look
  backs, by trying all 158,760 fences.
- Double clicks and double taps, a held Enter, a drag that ends off the lawn, an empty side, and
  apples on the line. Odd text in the field, typing by an input method, and 1,000 added words.
- Two tabs, a frozen tab, and coming back by the Back button. Storage that's blocked, full or nearly
  full. Saves that are unreadable, and saves that spend the wrong apples, which are refused.
- Touch screens of 320 by 568, 375 by 667 and 667 by 375, and dark mode. I also read the word list.

### Bugs, worst first

Each starts in round 1 against Pip, with C H A D O R N above Q U I Z E A T, the level fence planned,
and seed 1. To fill the storage, put a long text under any other key of localStorage.

1. **Jottings are lost with no warning.**
   - Input: fill the storage, jot ANCHOR and QUIZ, and reload. Or, with no jottings or fence saved yet,
     leave room for 100 characters, jot them, build the fence, and reload.
   - Right: they're still there, as README.md says, or the page has said that they couldn't be saved,
     as it does for a move or an added word.
   - Seen: both show as jotted, there's no notice, and after the reload they're gone. In the second
     case the built fence is saved, and that move brings no notice either.
2. **The better fence offers a word that can't be played.**
   - Input: fill the storage, add CHADOR, and dismiss the notice that it couldn't be saved. Free the
     storage, jot CHADOR, build the fence, and reload. Pass, and press "Show a better fence".
   - Right: CHADOR is either listed and jotted, or neither. A jotting has to be listed, and the better
     fence has to come true.
   - Seen: CHADOR has gone from the list, but is still jotted. Pressing the jotting gives "That isn't in
     the word list", and the better fence then says "You could play CHADOR 13".
3. **A jotting turns up on a lawn that can't spell it.**
   - Input: build the fence, and fill the storage but for 400 characters. Play ANCHOR, which the page
     says it couldn't save, go on to round 2, and jot WHISTLE. Reload, which goes back to round 1. Pass,
     and go on to round 2.
   - Right: there's no jotting, since a round keeps only those that its lawn can spell.
   - Seen: "WHISTLE 16 cut", on a lawn of C H A D O R N E A T E S D T, which has no W, I or L.

### For the owner to decide

README.md names the first four, and I saw each happen.

- **Neighbors don't learn an added word,** though the ticket calls it "an everyday word like any other,
  with every neighbor". With CHADOR added, and C H A D O R J above F L I T N E S, Dr. Quince takes the
  bottom row for FEINTS 12, and leaves you CHADOR 13. It's the open question in README.md.
- **A rude word that's added isn't treated as coarse.** Add BITCH and play it against Pip, and it goes
  into the notebook as missed. It's still there after it's removed from the list.
- **Added words that can't be read vanish with no notice,** where an unreadable game gets one. I cut
  their saved text short. The page opened with none, and CHADOR was still jotted.
- **The look back counts a word that you played and then removed.** It says "You could play CHADOR 13".
- **On a phone held sideways,** at 667 by 375, the word's score and "Play word" are below the screen
  while you spell. The tickets ask only about phones held upright.

## 2027-01-09, at a2afd90

This review looked where the one above didn't. It found no wrong score, word or side, and no lost
game. There are two small bugs in what the page shows. The code is unchanged, so the three above stand.

### What I tried

All of it was on the released site, in headless Chromium. Phones and high contrast were emulated.

- 166 whole seasons against the six neighbors. A separate model agreed on how good each of the 664
  fences that they built was, and on the notebook after every round. It also agreed on 33 guesses, the
  mix and spacing of the apples, the ledger, the season's result, the record and the rosettes.
- Games saved by five earlier builds, from 9e8f0d5 on, with each neighbor at a different point. All
  opened as they were left. A tab still running e5314b5 didn't wipe the jottings of a new one.
- Two rounds at each of 22 window sizes, from 320 to 1920 wide, with tablets and short laptops among
  them. Nothing overflowed sideways. Also large text, high contrast, and the order of Tab.
- Typing mixed with picking, editing in mid-word, undo and fast taps. Two fingers, turning the phone in
  mid-drag, and tapping "Next round" twice on a processor slowed six times.
- Speed with 46 rounds saved, six jottings and added words. A drag took 14 ms a step, and a reveal 0.2 s.

### Bugs, worst first

Unless it says otherwise, each case here starts in round 1 against Pip, with C H A D O R N above
Q U I Z E A T, the level fence planned, and seed 1.

1. **On a phone, a round that you fence can open with the lawn off the screen.**
   - Input: on a touch screen of 375 by 667, build the fence and play ANCHOR. In round 2, take the sunny
     side and play SALAD. "Next round" is half below the screen, so swipe up by 150 pixels, and tap it.
   - Right: the lawn and "Build the fence" are in sight, since README.md says that they show together
     while you fence. A move that leads to spelling does scroll the lawn into sight.
   - Seen: round 3 opens with 8 of the 14 apples above the top of the screen, and after a swipe of 300
     pixels, all 14. Swiping down on what shows of the lawn, to bring the rest back, doesn't scroll. It
     turns the fence from -20 to -90.
2. **In high contrast, the name on the chosen neighbor's tab can't be read.**
   - Input: open the page with forced colors on, as Windows' contrast themes have them.
   - Right: all six names can be read, as they can without it.
   - Seen: the chosen one is white on cream in a light theme, and black on dark gray in a dark one. The
     eight dots of the scoreboard also look alike, whether a round was won, lost or is still to come.

### For the owner to decide

I saw each happen.

- **While you pick a side, one tap on the lawn takes that side for good,** even a tap on an apple. In
  round 2 I typed TE for a jotting and tapped an apple, as I would in spelling, and had taken the sunny
  side. A tap to put a phone's keyboard away would do the same. The tests show that it's meant, but
  README.md, "How to play" and the directions beside the lawn don't mention it.
- **Some words that a family may mind aren't in coarse_words.txt,** so neighbors use them. With
  L E W D I I N above T A A O R S T, Pip plays LEWD. With V I R G I N U above T E A O L S T, Dr. Quince
  plays VIRGIN. Both go into the notebook, as GROPE does. LUBE, SEDUCE and STRIPPER are everyday words too.
- **After an unreadable save, jottings don't last until the first move.** Dismiss the notice, jot a word
  and reload, and there's another lawn with no jotting. README.md allows it, but a newcomer's lawn is kept.
- **On shorter phones, "Build the fence" isn't on the first screen.** At 375 by 553, which is about what
  a browser's bars leave of 375 by 667, it's wholly below. At 320 by 640, a third of it is.
- **Enter doesn't play a picked word once another button has the focus.** Press "Pass" and "Keep
  looking", pick a word's apples, and press Enter, and the page asks about passing again. After "How to
  play", it opens that again.
