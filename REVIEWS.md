# Reviews

## 2027-01-08, at e21c184

One small bug, in what a phone shows. No wrong guess, count or score was found.

### What was tried

All of it was on the built site in Chromium, with phones and touch emulated.

- Thirty games in a row, with waits of 0, 999 and 1,000 ms and of a whole day among them. After each, every listed game was opened and compared with a model written for this review: the tape, the scoreboard, each habit's figures and the predictors' table. All agreed, and looking changed nothing that was saved.
- A game in real time, which opened after a reload just as it had ended. Sorting the table, and copying a result.
- A second tab that pushes a game out or forgets them all, and one that runs the page from before notes were kept.
- Saved text that's cut short or damaged, storage that's full or blocked, and a browser that's killed.
- Double clicks and double taps on "Back" and "Play again", and where the buttons lie on screens from 340 to 1,920 pixels wide.

### Bugs

1. **On a short phone screen, "Play again" and "Back" leave the scoreboard off the top, for the next game and for any that's opened.**
   - Input: on a touch screen of 375 by 667, with nothing remembered, play forty waits of about 300 ms. Scroll down 250 pixels, to reach "Play again", and tap it. Play forty more, tap "Play again", and tap the second game in the list.
   - Right answer: the scoreboard is in view each time, as it was throughout the first game. The game is played for points, and the ticket says of an opened game, "I see the usual closing screen for it: the scoreboard, the tape, the cards and the report."
   - What it did: the page stayed scrolled down by 145 pixels, with the whole scoreboard, "Start over" and "Mute" above the screen. It stayed so for all of the second game, and when that game was opened. Its 400 points were then nowhere on the screen, and the only score in view was "Your best is 447 points." Scrolling up by hand shows them. "Back" does the same, there and at 340 by 640, 375 by 553 and 390 by 664. It doesn't happen at 390 by 844.

### For the owner to decide

Each of these was seen. README.md already gives the rule or the limit behind all but the last.

1. **Should "Forget me" ask, or be undoable, now that it erases notes too?** At 340 by 640, scrolled down 374 pixels, the right edge of "Play again" is just where "Forget me" then appears. A second tap there 0.45 seconds after the first erased all three games, including the one just played. A quick double tap did no harm.
2. **Is it all right that a tab from before notes were kept erases every game's notes?** With three games that opened, finishing one in such a tab left three listed and none that opened, with no warning. It matters only while such tabs are still open.
3. **Is it all right that a killed browser can undo "Forget me"?** When it was killed two seconds after that, the forgotten game was back. A game that finished two seconds before a kill was lost.
4. **Should "Forget me" reach a game that's under way in another tab?** That game was then saved with figures from the forgotten one, and its notes still say "In earlier games, 40 out of 40."
5. **Should a double click on "Back" wake the box?** At 1,280 by 720 it does, so someone who wanted the list gets a new game. "Start over" brings the list back, and nothing is lost.

## 2027-01-08, at 4935637

A second look at the same code, where the review above didn't go. Two small bugs, both with the mouse. No wrong guess or score was found.

### What was tried

All of it was on the built site in Chromium, with phones and touch emulated.

- What the page shows during play. Forty-five games, caught from 4 to 40 times, were compared with a new model at about 16,000 frames: the climbing score, the bulb, the meter, the finger's lurking and waiting, and the line about the followed predictor. So were each report's hits and bets, the counts on its cards, its odds for a coin and its best score. All agreed, over some sixty different habits.
- Clicking on past the fortieth round, a swipe that starts on the box, a long touch, two fingers, two mouse buttons, Space with Alt, Ctrl or Meta, and tabbing round the report.
- In mid-game, freezing the tab, leaving the page and coming back, and turning the phone. A whole game of 950 and 1,050 ms waits on a processor slowed six times, with a full memory. Every wait was read rightly.
- Phones on their side, short windows, and text set half as large again.

### Bugs

1. **One click too many can close the report before it's seen, by pressing a "Play again" that's still invisible.**
   - Input: at 1,280 by 720, with nothing remembered, keep the mouse at (700, 270), which is on the finger's knuckle when it's out. Click to wake the box, and then a second after each time that the switch goes off. Keep that beat for a forty-first click.
   - Right answer: the click does nothing, and the report appears. SPEC.md says that after forty rounds the box shows the habits that it found. Nothing that could be seen there was a button to leave by, and the project's own test says "a player who presses on doesn't lose it", though it tries only Space.
   - What it did: it went to the start screen, with the scoreboard at zero. The report was still wholly transparent at the click, so neither it nor "A new best" was ever seen. A forty-second click woke the box for a new game. The game was saved, and is in the start screen's list. It takes a pointer that's resting on that small patch, which also lies within the box's button at 1,024 by 768, 1,366 by 650, 1,440 by 800 and 1,920 by 950.
2. **One click plays two rounds if another mouse button is down when it's released.**
   - Input: click to wake the box. Half a second into the first wait, hold the left button on the box, press the wheel 0.2 seconds later, and release the left button 0.2 seconds after that, and then the wheel.
   - Right answer: one round, as the same click gives without the wheel. README.md says that each click counts once, at the time when it was made.
   - What it did: 2 / 40, and caught twice. The release played the second round.

### For the owner to decide

Both were seen. They're numbered on from the five above.

6. **Should a swipe that starts on the box count as a press?** It both scrolls the page and presses. At 375 by 553, a newcomer has to scroll to finish the instructions, and swiping up from the box wakes it and takes them away. In mid-game, such a swipe plays a round, which can't be undone. That matters more while the first review's bug makes players scroll to see their score. Counting a press on the way down is deliberate.
7. **Is it all right that a remark on two lines hides the switch and the finger?** At 360 by 740, with the browser's text at 24 pixels, "Please don’t touch the switch." covers the switch's knob and most of the bulb. "Go on, then. Short wait, or long?" covers most of the finger too. With text of the usual size, I saw it only at 568 by 320, after a wait of five seconds. Taps aren't blocked.
