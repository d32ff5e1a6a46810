# Your Side of the Fence

This is a word game for the browser, played by an old rule: one divides, and the other chooses. You
run a straight fence through fourteen lettered apples, your neighbor takes a side, and you each spell
one word. Each of the six neighbors knows only one kind of word, which you can turn to your advantage.

## Starting it

The game is written in Stet. Run the first of these commands, and open http://127.0.0.1:8080.

    stet run --watch    # serves the game
    stet test           # runs the tests, some of them in Chromium
    stet test --scripts # also runs test/, which needs Python 3
    stet prove          # proves the claims
    stet release        # writes the site to site/dist

## Playing a round

You begin against Pip, on a random lawn. Suppose that it's this one:

    C H A D O R N
    - - - - - - -
    Q U I Z E A T

1. Set the sliders Turn and Slide to 0, which runs the fence between the rows.
2. Press "Build the fence". Pip takes the bottom row, since it has the best word that she knows.
3. Type CHORD, which scores 10, and press "Play word". Pip plays QUIZ for 12, and wins the round by 2.
   The page reveals that the best word on your side was ANCHOR, for 12.
4. Press "Next round". New apples replace the nine that were spent. Pip fences, and you pick a side.

`stet test site/src/app.tests --only README` plays this very round.

## The rules

### Fencing and taking a side

- To fence, drag a post, drag the rail, draw a line on the grass, or use the sliders. Any fence is
  allowed, though the page warns you if a side has too few apples for a word.
- An apple's center decides whether it's on the sunny side or the shady one, and the line itself is
  shady. Apples are drawn rolled away from the fence, so that there's no doubt.
- A neighbor takes the side with the best word that it knows. In a tie it takes the side with more
  apples, and then the sunny one. Whoever fenced, it plays the best word that it knows on its side.
- In its turn, a neighbor tries 90 fences, and builds the one whose worse side is best for its own words.
- To take a side, press its "Take it" card, or its sun or cloud at the hedge. Nothing else takes one.

### Spelling

- Type a listed word of 3 to 8 letters from your own apples, or pick its apples, or pass for no points.
  Picking an apple drops any typed letter that your side can't supply.
- A word scores its apples, which are worth 1, 2, 3 or 5, and 2 for each letter after the fourth.
- Once you've clicked an apple or a jotting, Enter does what it does in the word's field. A button
  that you reach by Tab answers to Enter itself.
- The list has about 30,000 words in American spelling. Neighbors use only its everyday words. The
  uncommon ones, and the coarse ones in site/words/coarse_words.txt, are yours alone, for their usual score.

### Ending a round

- The best word on each side is revealed. A coarse word is named only if you played it, or if no other
  word there scores as much.
- Unused apples stay, and as many fall as were spent. The lawn always has five vowels, and no letter
  three times.
- The roles then reverse, and the higher total after eight rounds wins the season.

### Studying a neighbor

- The one kind of word that a neighbor knows is its *habit*. Your notebook keeps the newest twelve
  words that it found, and twelve that it missed, and never writes down a coarse one.
- Each round earns one guess at the habit. Once you've guessed it, you see which side the neighbor
  would take while you place your fence, and whether it knows each of your jottings.
- You can visit any neighbor at any time. Each has its own season, notebook, record and jottings.

### Jotting words down

- While you place a fence or pick a side, you can jot down up to six different words, and remove any.
- A jotting has to be a listed word that the round's whole lawn can spell. Any other is refused with
  the reason, and one that no longer qualifies goes for good, whatever the browser managed to save. The
  rest stay from round to round, until the season ends.
- Jottings are shown by score, and then alphabetically. Each says where it can be spelled as the fence
  stands: sunny, shady, both, or cut by the fence.
- While you spell, pressing one that your side can spell puts it in the field, in place of what was
  there, and doesn't play it.

### Looking back

There's a look back after a round that you fenced, if you jotted or played a word. Those are *your
words*, and one that you played counts even if it has since left the list. A fence's *lead* is the best
score of your words on the side that you'd be left, or 0 if none fits, less the neighbor's best on the other.

- If any fence leaves you one of your words and has a greater lead than yours, "Show a better fence"
  draws the one with the greatest, on the round's full lawn. It's the same one after a reload.
  Otherwise the reveal says that none does better.
- Neither jotting nor looking back changes a score, an apple, the notebook or a neighbor's move.

### Adding your own words

- When a word that you're spelling or jotting is refused as unlisted, and for no other reason, you can
  press "Add to the list". Enter in the field never adds a word.
- That adds just that spelling, whatever its capitals and outer spaces. The word stays in its field,
  and isn't played or jotted.
- It then counts as listed against every neighbor, in every season. It ranks in a tie as an everyday
  word does, and the notebook can have it as missed, but no neighbor learns it.
- "How to play" lists your words alphabetically, and you can remove any, which unlists it. A built-in
  word can't be removed, so if a later list has one of yours, it's no longer shown there.
- Adding or removing a word changes no total, no notebook and no round that has been played.

### Leaving and coming back

- The game is saved in the browser after every move, and so are your words and jottings. An unplayed
  fence or word is saved too, and waits on its own lawn.
- What's typed for a jotting isn't saved. If it's refused or dropped, it stays in its field for as long
  as you're on that step.
- If the page opens on a game that it can't read, it starts afresh with all six neighbors, and says so
  until you make a move or dismiss the notice. Each reload does the same until your first move or
  visit, which saves the new game and keeps the old text under "orchard.unread".
- If your added words can't be read, the page opens with none, and keeps the old text under
  "additions.unread" when you next add one.

### Playing in two tabs

A tab that was frozen can fall behind another, and catches up when you next do something in it.

- A move or a guess is dropped if it was meant for an earlier board.
- So is a change to the fence, the word or the jottings, which is also dropped if another tab has
  changed any of those three.
- A visit goes through, and so does adding or removing a word, which changes just that word. The tab
  can't play or jot a word that another has removed.

### Playing on a phone, or in high contrast

- However far you had scrolled, a round opens with the whole lawn in sight, and with "Build the fence"
  if you're to fence. A move that leads to spelling brings the lawn, the rack, your word and its score
  into sight.
- On a phone, the lawn is a little smaller while you fence or spell, to make room. On a short one the
  jottings stand beside it, which makes it smaller still.
- A tap on an apple or a jotting doesn't bring up the keyboard.
- In high contrast, the chosen neighbor's tab is highlighted, and the scoreboard's dots have shapes. A
  disc is won, a cross lost, half a disc tied, a bull's-eye under way, and a ring still to come.

## Limits

- Stet's pages are experimental, and this one has been tried only in Chromium. Phones and high contrast
  were emulated.
- The list was written for this game, and not taken from a dictionary, so it refuses some real words
  until you add them. Nothing checks that a word which you add is real, or polite.
- A phone that's sideways, or smaller than 375 by 667, may need scrolling.
- The game, the jottings and your words are saved apart, so full storage may lose any of them at the
  next reload. A jotting goes without a notice, and so do added words that can't be read.
- A browser that crashes may lose its last minute of play.
- A save that's edited by hand is its editor's affair. It may have false scores, or stop a move from working.

## What's proved, and what's only tested

### Proved

These are proved of the code in site/src/rules, for any lawn, fence and word.

- **The apples.** Every apple lies on exactly one side. It can be spent only by that side's owner, only
  once in a word, and only as its own letter. Unused apples stay in their places, spent ones go, and the
  lawn is made up to fourteen in the mix given above.
- **Your word.** It's accepted just when it's your turn, it's listed and your apples can spell it. It's
  called unlisted just when the list lacks it and nothing else is wrong. A refused move changes nothing.
- **The season.** The best word on a side is one that was then listed, that the side can spell, and
  that no such word beats. It's coarse only if it beats every word that isn't. Each total goes up by its
  owner's word, once. The roles reverse, and a season ends after eight rounds.
- **The neighbors.** A vocabulary is exactly the built-in everyday words that suit the habit, whatever
  has been played or added, and so has no coarse word. A neighbor chooses, plays and fences by it as
  the rules say. The preview of its pick comes true, and you're told truly whether it knows a jotting,
  but neither before you've guessed the habit.
- **The notebook.** A word is added as found only if the neighbor knows it, as missed only if it breaks
  the habit, and never if it's coarse. A round drops none while there are at most ten found and eight
  missed. A round earns one guess, a wrong guess stays crossed off, and the true habit never is.
- **Visits.** A visit loses no season, notebook or record. A new season keeps the notebook, and adds
  the last one's result to the record. An unplayed fence or word is kept for just its own round, and
  no unplayed work passes to another neighbor or disturbs another's.
- **Jottings.** Which words can be jotted, their order and their sides are as the rules say. So is
  which of them are read back, in this round and the next, even from saves of different ages.
  Removing one leaves the rest.
- **The look back.** You get one, and a better fence, just when the rules say. Of all 158,760 fences,
  none that leaves you one of your words has a greater lead. Had you built it, the neighbor would have
  taken that side and played that word, and your side could have spelled the word of yours that's shown.
- **Your own words.** The list is exactly the built-in words and yours. Adding or removing changes just
  that word, and yours stay in order. Clearing a removed word from the jottings clears it for every
  neighbor, and leaves all other unplayed work.

### Where the proofs stop

- They don't cover the page. That it calls the right rule, with the right list, round, apples and
  fence, and draws the answer, is only tested.
- They don't cover saving, or two tabs.
- They take some definitions as given, which are only tested: which side of a line a point is on, what
  a word scores, which letters are vowels, whether some letters can spell a word, and which words a
  habit allows. A word is coarse only if it's in coarse_words.txt, so a rude one that you add can reach
  the notebook.
- They don't show that a move always finishes. Judging your word, working out a reveal and choosing a
  new apple's letter are proved not to crash. That the apple finds a place to fall is only tested.

### Checked as it's built or run

The build stops if a listed word isn't 3 to 8 small letters, and saved words of yours can be read only
if they're like that and in order. A saved game can't be read if it breaks the claims on a lawn, a round,
a season or a notebook, as by spending another's apple. That doesn't check its scores, its best words,
its mix of letters or whose notebook it is.

### Only tested

Any rule that isn't named above is only tested. Besides the page and its saves, that chiefly means these:

- **The list:** its endings, which words are coarse, and how an added word ranks in a tie.
- **The apples:** where they fall, the rest of how their letters are drawn, and which of two with one
  letter a word spends.
- **The neighbors:** which 90 fences they try, that among equals they prefer an even split, and who has
  won a round or a season.
- **The notebook:** that it does write down what was missed, and which words make way on a full page.
- **Jottings:** the reason for a refusal, when they can be changed or pressed, that a new season has
  none, and that adding a word again doesn't bring back its jotting.
- **Past play:** that jotting, looking back, and adding or removing a word change none of it.

## The code

| Where | What |
|-|-|
| site/src/rules | The rules and their claims, with no vars or views. neighbors.stet gives the habits away |
| site/src/game.stet | The game as the views show it, and all that the player can do |
| site/src/saves.stet | The three saves, and which actions are dropped in a tab that has fallen behind |
| site/src/focus.stet | Where the focus goes, and what's scrolled into sight |
| site/src/app.stet, site/src/views | The page and its views, with their styles beside them. presses.stet says what a press on the lawn does |
| site/style.css | The shared styles and the layout, with the heights that each step needs on a phone |
| site/words | The word list, as stems in a file for each pattern of endings. Add a word there for every player. One in coarse_words.txt is coarse whichever other file gives it |
| *.tests | The tests, beside the file that they test, or in site/src under their subject, such as frozen_tab.tests |
| site/src/helpers.tests, site/src/rules/helpers.tests | The helpers that drive the page, and the lawns and rounds that tests lay out |
| site/src/rules/models.tests | Plain versions of the rules to compare with, which share no code with them on purpose |
| test | Scripts that drive Chromium themselves, to read cursors and pixels |

The page uses Stet's look, icons, tabs, dialogs and data table. It leaves out extra/gestures, which is
for panning and zooming, where the fence needs to know what was grabbed. It leaves out tooltips, since
each message stays beside what it's about, and shortcuts, since typing is for spelling. The notice about
a lost save isn't a toast, which on a phone would cover "Build the fence". The jottings and your own
words aren't a MultiSelect, whose chips sit in a field and take any text.
