# Your Side of the Fence

A word game played by an old rule: one divides, and the other chooses. Run a straight fence through
fourteen lettered apples. Your neighbor takes a side, and you each spell one word. Unused apples
stay, more fall, and the roles reverse. The higher total after eight rounds wins the season.

Each of the six neighbors knows only one kind of word. Your notebook lists what they found and
missed, and allows one guess a round. Guess right, and you can see which side they'd take while you
place your fence.

    stet run --watch    # serves it at http://127.0.0.1:8080
    stet test           # runs the tests, some of them in Chromium
    stet prove          # proves the claims
    stet release        # writes the site to site/dist

It's written in Stet, whose pages are experimental. It has been tried only in Chromium.

## Playing

- **To fence,** drag a post, drag the rail, draw a line on the grass, or use the two sliders.
- **To spell,** type a word of 3 to 8 letters, or pick its apples. You may pass for no points.
- **A word scores** its apples, which are worth 1, 2, 3 or 5, and 2 for each letter after the fourth.

The brief left these open:

- Any fence is allowed, even one that leaves a side empty. The page warns you.
- An apple's center decides its side, and one that's exactly on the line is on the shady side.
  Apples are drawn rolled away from the fence, so that there's never any doubt.
- If both sides score the same for a neighbor, it takes the one with more apples, and then the sunny one.
- A neighbor tries 90 fences, and builds the one whose worse side is best for its own vocabulary.
- As many apples fall as were spent. The lawn always has five vowels, and no letter three times.
- Each neighbor's season, notebook and record are saved in the browser after every move.
- The list has about 29,000 words in American spelling. It was written for this game, and not taken
  from a dictionary, so it has gaps. Neighbors don't use its uncommon words, but you can.

## The rules that it keeps

These are proved, for every call that returns:

- **Every apple lies on exactly one side** of any fence.
- **An apple can be spent only by its side's owner,** and only once in a word. That's a claim on the
  type of a round, so it also holds for one that's read from a save.
- **Your word is accepted** when it's your turn to spell, it's on the list and its apples are yours,
  and not otherwise. A refused move leaves the season as it was.
- **The neighbor chooses by the best word in its own vocabulary.** It never leaves you a side with a
  word that it knows and that beats its best on the side it took, and it plays that best word. Its
  vocabulary is exactly the everyday words that suit its habit, whatever has been played.
- **The word that's revealed as a side's best** is on the list, can be spelled there, and is beaten
  by no other that can. If there's no such word, none is shown.
- **Unused apples stay,** with their letters and in their places. Spent ones go, and the lawn is
  made up to fourteen again.
- **The roles reverse** each round, and a season ends after eight.
- **The notebook** lists a word as missed only if it breaks the neighbor's habit, and never rules out
  the true habit.

Those proofs take some definitions as given, which are only tested: which side of a line a point is
on, what each letter scores, whether some letters can spell a word, and which words a habit allows.
That the neighbor can always pick up the apples for its best word is tested, and checked on every call.

These are only tested too: the endings in the word list, where apples fall and with which letters,
how a neighbor places its fence, the notebook's found words, the preview of the neighbor's pick,
the totals, saving, and all that the page draws. One page test plays a whole season, and compares its
words and figures with a plain version of the rules. Others try interrupted drags, double clicks,
reloads, two tabs, full storage and a phone's screen.

## The code

| Where | What |
|-|-|
| site/src/rules | The rules and their claims, with no vars or views. neighbors.stet gives the habits away |
| site/src/game.stet | The page's state, and the moves that change it |
| site/src/views | The views, most of them with their styles and tests beside them |
| site/words | The word list, as stems in a file for each pattern of endings. Add a missing word there |

The page uses Stet's look, icons, tabs, dialogs and data table. It leaves out extra/gestures, which
is for panning and zooming, where the fence needs to know what was grabbed. It also leaves out
toasts and tooltips, since each message stays beside what it's about, and shortcuts, since typing
is for spelling.
