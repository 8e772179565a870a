# Reviews

## 2027-01-08, at e21c184

One small bug, in what a phone shows. No wrong guess, count or score was found.

### What was tried

All of it was on the built site in Chromium, with phones and touch emulated.

- Thirty games in a row, with waits of 0, 999 and 1,000 ms and of a whole day among them. After each, every listed game was opened and compared with a model written for this review: the tape, the scoreboard, each habit's figures and the predictors' table. All agreed, and looking changed nothing that was saved.
- A game in real time, which opened after a reload just as it had ended. Sorting the table, and copying a result.
- A second tab that pushes a game out or forgets them all, and one that runs the page from before notes were kept.
- Saved text that's cut short or damaged, storage that's full or blocked, and a browser that's killed.
- Double clicks and double taps on "Back" and "Play again", and where the buttons lie on screens from 340 to 1,920 pixels wide.

### Bugs

1. **On a short phone screen, "Play again" and "Back" leave the scoreboard off the top, for the next game and for any that's opened.**
   - Input: on a touch screen of 375 by 667, with nothing remembered, play forty waits of about 300 ms. Scroll down 250 pixels, to reach "Play again", and tap it. Play forty more, tap "Play again", and tap the second game in the list.
   - Right answer: the scoreboard is in view each time, as it was throughout the first game. The game is played for points, and the ticket says of an opened game, "I see the usual closing screen for it: the scoreboard, the tape, the cards and the report."
   - What it did: the page stayed scrolled down by 145 pixels, with the whole scoreboard, "Start over" and "Mute" above the screen. It stayed so for all of the second game, and when that game was opened. Its 400 points were then nowhere on the screen, and the only score in view was "Your best is 447 points." Scrolling up by hand shows them. "Back" does the same, there and at 340 by 640, 375 by 553 and 390 by 664. It doesn't happen at 390 by 844.

### For the owner to decide

Each of these was seen. README.md already gives the rule or the limit behind all but the last.

1. **Should "Forget me" ask, or be undoable, now that it erases notes too?** At 340 by 640, scrolled down 374 pixels, the right edge of "Play again" is just where "Forget me" then appears. A second tap there 0.45 seconds after the first erased all three games, including the one just played. A quick double tap did no harm.
2. **Is it all right that a tab from before notes were kept erases every game's notes?** With three games that opened, finishing one in such a tab left three listed and none that opened, with no warning. It matters only while such tabs are still open.
3. **Is it all right that a killed browser can undo "Forget me"?** When it was killed two seconds after that, the forgotten game was back. A game that finished two seconds before a kill was lost.
4. **Should "Forget me" reach a game that's under way in another tab?** That game was then saved with figures from the forgotten one, and its notes still say "In earlier games, 40 out of 40."
5. **Should a double click on "Back" wake the box?** At 1,280 by 720 it does, so someone who wanted the list gets a new game. "Start over" brings the list back, and nothing is lost.
