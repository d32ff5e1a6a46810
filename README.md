# Your Side of the Fence

A word game played by an old rule: one divides, and the other chooses. Run a straight fence through
fourteen lettered apples. Your neighbor takes a side, and you each spell one word. Unused apples
stay, more fall, and the roles reverse. The higher total after eight rounds wins the season.

Each of the six neighbors knows only one kind of word. Your notebook lists what they found and
missed, and allows one guess a round. Guess right, and you can see which side they'd take while you
place your fence.

    stet run --watch    # serves it at http://127.0.0.1:8080
    stet test           # runs the tests, some of them in Chromium
    stet test --scripts # also runs test/, which needs Python 3
    stet prove          # proves the claims
    stet release        # writes the site to site/dist

It's written in Stet, whose pages are experimental. It has been tried only in Chromium.

## Playing

- **To fence,** drag a post, drag the rail, draw a line on the grass, or use the two sliders.
- **To take a side** of your neighbor's fence, press its "Take it" card, or its sun or cloud at the
  hedge. Nothing else takes one. A press on the grass, the fence or an apple makes no move.
- **To spell,** type a word of 3 to 8 letters, or pick its apples. You may pass for no points. Once
  you've clicked an apple or a jotting, Enter does what it does in the word's field. A button that you
  reach by Tab answers to Enter itself, and a tap doesn't bring up a phone's keyboard.
- **A word scores** its apples, which are worth 1, 2, 3 or 5, and 2 for each letter after the fourth.

### Jottings

- While you place a fence or pick a side, you can jot down up to six words, and remove any. A word
  has to be listed, and the whole lawn has to be able to spell it. Any other is refused with the
  reason, and so is a repeat or a seventh.
- They're shown by score, and then alphabetically. Each says where it can be spelled as the fence
  stands: sunny, shady, both, or cut by the fence. Once you've guessed the habit, each also says
  whether the neighbor knows that very word.
- While you spell, pressing one that your side can spell puts it in the field, in place of what was
  typed or picked. It isn't played until you play it.
- At the next round, those that the new lawn can spell stay, and the rest go for good. A new season
  starts with none. They're saved for each neighbor, as an unplayed word is.
- Whatever the browser managed to save, a jotting is shown, and counts in the look back, only if it's
  listed and its round's lawn can spell it. If an added word is lost, so is its jotting, and adding
  the word again doesn't jot it.

### The look back

After a round that you fenced, *your words* are your jottings and the word that you played. A
fence's *lead* is the best score of your words on the side that the neighbor would leave you, or 0 if
none fits, less the neighbor's best on the side that it would take.

- Of all the fences that you could have built, only those that leave you one of your words count.
- If one has a greater lead than yours, "Show a better fence" draws one with the greatest, on the
  round's full lawn. It's the same one after a reload. Otherwise the reveal says that none does better.
- There's no look back if the neighbor fenced, or if you have no words.
- Neither jotting nor looking back changes a score, an apple, the notebook or a neighbor's move.

### Your own words

- When a word that you're spelling or jotting is refused as unlisted, the reason comes with "Add to
  the list". No other refusal has that button, and Enter in the field never adds a word.
- It adds just that spelling, with no other endings. Capitals and outer spaces don't matter. The word
  stays in its field, and nothing is played or jotted.
- You can then play or jot it against every neighbor, in every season. It can be revealed as a side's
  best word, where it ranks in a tie as an everyday word does, and the notebook can have it as missed.
- No neighbor learns it, even if it suits the habit, so none plays it, or chooses or fences by it.
- "How to play" lists your words alphabetically, and you can remove any. A removed word is unlisted
  again, and a jotting of it goes for good, whichever neighbor it's with. The look back then goes
  without that jotting, but still counts the word if you played it.
- A built-in word can't be removed. If a later list has one of your words, it's shown as yours no longer.
- Adding or removing a word changes no total, no notebook, and no round that has been played.
- Your words are saved in the browser, apart from the game, and older saves open with none. A tab that
  has fallen behind adds or removes just the word that you pressed for, and catches up. It can't play
  or jot a word that another tab has removed.

### Beyond the brief

- Any fence is allowed, even one that leaves a side empty. The page warns you.
- An apple's center decides its side, and one that's exactly on the line is on the shady side.
  Apples are drawn rolled away from the fence, so that there's never any doubt.
- If both sides score the same for a neighbor, it takes the one with more apples, and then the sunny one.
- A neighbor tries 90 fences, and builds the one whose worse side is best for its own vocabulary.
- As many apples fall as were spent, so none does if both players pass. The lawn always has five
  vowels, and no letter three times.
- Picking an apple drops any typed letter that your side can't supply.
- On a phone, the lawn is a little smaller while you fence or spell, so that it shows together with
  the button, and with the rack, your word and its score. A move that leads to spelling scrolls them
  into sight. On a short phone your jottings stand beside the lawn, which makes it smaller still.
- However far you had scrolled, a round opens with the whole lawn in sight, and with "Build the fence"
  if you're to fence.
- In high contrast, the chosen neighbor's tab is highlighted, and the scoreboard's dots have shapes: a
  disc is won, a cross lost, half a disc tied, a bull's-eye under way, and a ring still to come.
- The notebook keeps the newest twelve words that were found, and twelve that were missed.
- Each neighbor's season, notebook and record are saved in the browser after every move. A fence
  that you're placing, or a word that you're spelling, is saved too, and waits on its own lawn.
- A tab that was frozen can fall behind another. A move, a letter, a pick or a drag that's meant for
  an earlier board is dropped, and the tab catches up. So is a change to a fence or a word that
  another tab has changed since. Jotting, removing or pressing a jotting is dropped in the same way,
  and so is a change to the fence or the word if another tab has changed the jottings.
- What's typed for a jotting isn't saved until it's jotted. If it's refused or dropped, it stays in
  the field for as long as you're on that step.
- If the page opens on a save that it can't read, it starts afresh with all six neighbors, and says
  so until you make a move or dismiss the notice. The new game is saved at your first move or visit,
  and the old text is then kept under "orchard.unread". A reload before that starts afresh once more,
  and says so again.
- The list has about 30,000 words in American spelling. Neighbors don't use its uncommon words, but
  you can.
- The words in site/words/coarse_words.txt are yours alone too, for their usual score. The notebook
  doesn't write one down, and the reveal calls one the best only if no other word there scores as
  much, or if you played it. You can jot one, and the look back then counts it. What an older save
  has in its rounds and notebooks is left as it was.

## Limits

- The list was written for this game, and not taken from a dictionary, so it refuses some real words
  until you add them. Nothing checks that a word which you add is real, or polite.
- A phone that's sideways, or smaller than 375 by 667, may need scrolling.
- Full storage may lose a jotting without a notice, and added words that can't be read go without one.
- A browser that crashes may lose its last minute of play.
- A save that's edited by hand is its editor's affair. It may have false scores, or stop a move from working.

## The rules that it keeps

### Proved

These are proved of the rules, for any lawn, fence and word. The page that uses them is only tested.

**A round**

- **Every apple lies on exactly one side** of any fence.
- **An apple can be spent only by its side's owner,** only once in a word, and only as its own letter.
  A saved round that breaks this can't be read.
- **The word that you type is accepted** when it's your turn to spell, it's on the list and your apples
  can spell it, and not otherwise. A refused move changes nothing.
- **The best word on each side** is one that was on the list when the round was played, and that the
  side can spell. No other such word scores more. A coarse word is named only if it beats every word
  there that isn't coarse. A side that can spell nothing has no best word.
- **Unused apples stay,** with their letters and in their places. Spent ones go, and the lawn is
  made up to fourteen again, with five vowels and no letter three times.
- **The roles reverse** each round, and a season ends after eight. Each total goes up by its owner's
  word, once.

**The neighbors**

- **A neighbor's vocabulary is fixed.** It's exactly the built-in everyday words that suit its habit,
  whatever has been played, added or removed.
- **It takes the side with the best word that it knows,** and plays that word. In a tie it takes the
  side with more apples, and then the sunny one.
- **It fences by its own vocabulary too.** Of the fences that it tries, it builds one whose worse side
  scores the most for it.
- **No neighbor plays a coarse word,** or counts one in choosing or fencing, and no round adds one to the
  notebook. That covers only the words in coarse_words.txt. A rude word that you add can reach the notebook.
- **The preview of the neighbor's pick comes true.** You get one just when you've guessed the habit and
  are placing a fence.
- **The notebook** adds a word as found only if the neighbor knows it, and as missed only if it
  breaks the habit. A round drops none while there are at most ten found and eight missed. A wrong guess
  stays crossed off, and the true habit never is. A round earns one guess, and guessing uses it up.
- **Visiting another neighbor loses no season, notebook or record.** A new season keeps the notebook,
  and adds the last season's result to the record.

**Jottings and the look back**

- **A word is jotted** when it's listed, the lawn can spell it, it's new and there are fewer than six,
  and not otherwise. Removing one leaves the rest. They're ordered by score, and then alphabetically.
- **Every jotting that's read back is listed, and the round's lawn can spell it,** even if the game, the
  jottings and your words were saved at different times. One that was kept in this round, and is both,
  is always read back.
- **A jotting is placed on a side exactly when that side's apples can spell it.** Once you've guessed the
  habit, and not before, you're told truly whether the neighbor knows it.
- **The next round keeps just the jottings that its lawn can spell,** and one that has gone doesn't come
  back. None passes to another neighbor. That a new season starts with none is only tested.
- **An unplayed fence or word is kept for just its own round,** and disturbs no other neighbor's.
- **There's a look back** just when you fenced the round, and jotted or played a word.
- **The better fence comes true.** Had you built it, the neighbor would have taken that side and played
  that word. The word shown for you is one that you jotted or played, and your side could spell it. One
  that you played isn't checked against the list again.
- **The better fence is the best** of all 158,760 fences: none that leaves you a word that you jotted or
  played has a greater lead. You're offered one just when such a fence beats yours.

**Your own words**

- **A word that you spell is refused as unlisted** just when it has 3 to 8 letters, your apples can spell
  it, and the list lacks it. Once it's added it's accepted, and once it's removed it's unlisted again.
- **The list is exactly the built-in words and yours,** so the rules above for playing, jotting and the
  best word treat them alike. Adding gives just that spelling, removing takes just that word, and
  yours stay in alphabetical order.
- **Clearing a removed word from the jottings** clears it for every neighbor, and leaves all other
  jottings, fences and unplayed words as they were.

### Where the proofs stop

- **They cover site/src/rules, and not the page.** That the page calls the right rule, with the right
  list, round, apples and fence, and draws its answer, is only tested.
- **They don't cover saving.** The game, the jottings and your own words are saved separately. If the
  browser's storage is full, one may be saved without the others. After a reload, moves, jottings or
  added words may then be gone.
- **They take some definitions as given,** which are only tested: which side of a line a point is on,
  what a word scores, which letters are vowels, whether some letters can spell a word, and which words
  a habit allows.
- **They don't show that a move always finishes.** Judging your word, working out a reveal and choosing
  a new apple's letter are proved not to crash. That the apple finds a place to fall is only tested.

### Checked as it's built or run

The build stops if a listed word isn't 3 to 8 small letters. A save is checked as it's read, and one
that breaks the claims on a lawn, a round, a season or a notebook can't be read. That doesn't check
its scores, its best words, its mix of letters or whose notebook it is. Saved words of yours are
checked to be 3 to 8 small letters and in order. If they can't be read, the page opens with none, and
the old text is kept under "additions.unread" when you next add one.

### Only tested

- The endings in the word list, and that no stem has the usual signs of being in the wrong file.
- That the coarse words include all that the owner named.
- Where apples fall, and the rest of how their letters are drawn.
- That of two apples with one letter, a word spends the one that you picked.
- Which 90 fences a neighbor tries, and that among equals it prefers an even split.
- That the notebook does write down what was missed, and which words make way on a full page.
- Who won a round or a season.
- Which reason a refused jotting gets, that jottings can't be changed once the side is settled, and
  which of them can be pressed.
- That jotting and looking back change no score, apple, notebook or move. Jottings are saved apart
  from those, no move's rule is given them, and the look back saves nothing.
- That adding or removing a word changes no total and no round that has been played. Your words are
  saved apart from the game, and a round is saved with its own words.
- That only an unlisted word has the button, how an added word ranks in a tie, and that no tab loses
  another's word.
- Saving, and that a tab which has fallen behind another changes nothing on a board that it isn't showing.
- The notice about a save that can't be read.
- That adding a lost word again doesn't bring back its jotting.
- That only a side's card, sun or cloud takes it, where the page scrolls to, and what Enter does.
- All that the page draws. That includes starring your own word as the best when it ties with it.

One page test plays a whole season, and another plays each neighbor, and both compare words and
figures with a plain version of the rules. Others try interrupted drags, double clicks, reloads, two
tabs and full storage, and one takes random turns in two tabs to see that unplayed work stays. The
warning is tried in windows from 320 to 1280 pixels wide, and so are the rack, the reveal and the
ledger with the widest words, in the fonts of the machine that runs the tests. Spelling and the notice
are tried on touch screens of 375 by 667 and 390 by 700. Typing, picking and fencing are each tried
in a frozen tab, against each kind of progress that it may have missed, and so are jotting, removing
and pressing a jotting. Six jottings, a newcomer's first screen and the better fence are tried on
those touch screens too, and so is "Add to the list". For each neighbor, a look back is compared with trying every fence.

The lawn is pressed all over while a side is to be picked, by mouse and by finger. Each way of opening a
round is tried on those touch screens, from three places on the screen. Jottings are read back from
every mix of the saves that two short games leave. Two scripts look at what test_tabs can't: the lawn
under the mouse, and the page's pixels in forced colors. Phones and forced colors are emulated.

## The code

| Where | What |
|-|-|
| site/src/rules | The rules and their claims, with no vars or views. neighbors.stet gives the habits away |
| site/src/game.stet | The page's state, and the moves that change it |
| site/src/views | The views, most of them with their styles and tests beside them |
| test | Scripts that drive Chromium themselves, to read cursors and pixels |
| site/words | The word list, as stems in a file for each pattern of endings. Add a missing word there, for every player. A word in coarse_words.txt is coarse whichever other file gives it |

The page uses Stet's look, icons, tabs, dialogs and data table. It leaves out extra/gestures, which
is for panning and zooming, where the fence needs to know what was grabbed. It also leaves out
tooltips, since each message stays beside what it's about, and shortcuts, since typing is for
spelling. The notice about a lost save is the look's alert and not a toast, which on a phone would
cover the button that builds the fence. The jottings aren't widgets/combobox's MultiSelect, whose
chips sit in the field and take any text, where these follow the lawn and outlast the field. Nor are
your own words in "How to play", which have no field.
