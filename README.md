# The Box That Knows You

This is a game for one player, on a web page. A little box wants only to be switched off. You switch it on, and earn points until its finger comes out to undo that. Before each press, the box guesses whether you'll wait a short time or a long one, and the better it knows you, the sooner its finger is there. After forty rounds, its lid opens on the habits that it found, and how often each betrayed you. It remembers your last three games, and uses them against you.

The page is HTML and SVG, written in Stet. It has no server of its own, and keeps your games, your best score and whether it's muted in the browser.

## A first game

You need Stet, and Node 22.15 or later. Run this in the project's folder:

    stet run --watch

1. Open http://127.0.0.1:8080. If you've played there before, press "Forget me".
2. Tap the box or press Space. It wakes, and switches itself off again.
3. Each time that the light goes out, wait a second and a half, and press again. Do that forty times.

You fool the box twice, since it starts by guessing short. Then it catches you every time, and the lid opens on a report that says:

> **You’re an open book.**
>
> The box caught you in 38 of 40 rounds. Tossing a coin would do this badly in under 1% of games.
>
> **Given the choice, you go long.** You did that 40 times out of 40. 38 hits in 38 bets
>
> **Blind guesses** With no habit to go on, it guesses short. 0 hits in 2 bets

With perfectly even waits, you score 685 points. Uneven ones can earn a few more, by coming before the finger is ready. To do better, press "Play again", mix short waits with long ones, and watch the finger.

## The rules

Each subject ends with the rules that are **proved** for every game, and the files that have their claims. The rest are only tested. [What's proved and what's only tested](#whats-proved-and-whats-only-tested) says how far each goes.

### Rounds and points

The first press only wakes the box. It has no wait before it to guess, so it isn't one of the forty rounds, and earns nothing.

A wait is short if it's under a second, and otherwise long. It's timed from when the switch goes off, and not from the last press. That's what the needle shows, and it leaves both choices open in every round. There's no pause, so walking away is just a long wait. When you're caught, what you earn depends on how far the finger had crept.

"Start over" doesn't ask first. Like a reload, it drops the game or closes its report, and an unfinished game can't be brought back.

These are proved (`rules/session.stet`, `rules/chase.stet`):

- A press during a wait adds exactly one round, with that wait. Any other press plays no round. A game ends after the fortieth, and never before.
- A round is worth 10 to 30 points if you're caught. If not, it's worth 100, and 25 more for each further escape in a row, up to 200.
- The switch stays on for a hundredth of a second a point, and the score climbs at that rate. It never falls, and whenever the switch is off, it's the sum of the rounds.

### How the box guesses

The box has six *predictors*, and each looks for one kind of *habit*. From the simplest, those are your favorite wait, what follows your last one, two, three or four waits, and how you react to being caught or getting away. What sets a habit off is its *cue*.

A predictor's *record* is how many presses it got right, in the remembered games and in this one, whether or not it was being followed. After the first round, a line under the tape gives the followed one's record, as in "6 of 10 right. Came in with 38 of 40."

These are proved (`rules/game.stet`, `rules/guess.stet`, `rules/predictor.stet`, `rules/habit.stet`):

- The box commits first. Each round is judged against the guess that was sealed before its press, and earlier rounds never change.
- Nothing is random. With the same games remembered and the same waits so far, the box makes the same guess, whatever you do next.
- Each guess comes from the predictor with the best record, and a tie goes to the simplest. The guess is credited to that predictor's habit. If it has none, the guess is *blind*, and short.
- A predictor bets only on the kind of habit that it's named for, or on a shorter run of waits. The habit's cue has just come, and you've kept it at least twice and more often than not, over this game and the remembered ones. If there's any such habit, the predictor bets on one.
- A habit's figures, such as "11 times out of 13", are counted exactly.

### The finger

The finger lurks in the same way whatever the guess, and pounces about a third of a second before it expects you. It goes by your recent waits, which reach back into earlier games. If you stall to read the pounce, it learns to come later, but still gives you that third of a second.

So a quick player can see the pounce and take the other wait. That's a fair skill, and it limits itself, since the box's *confidence* sets how far the finger comes, even on a blind guess. At 0, the finger stays in until you press.

These are proved (`rules/guess.stet`, `rules/chase.stet`, `scene/pose.stet`):

- The box's confidence is the followed predictor's right answers less its wrong ones in this game, plus its *head start*, kept between 0 and 3. The head start is the same lead in the remembered games, also kept between 0 and 3.
- Confidence is 0 whenever that predictor has three more wrong than right in this game. It's also 0 in the first two rounds against a *stranger*, who has no games remembered.
- At a confidence of 3, a press of the guessed kind finds the finger at the switch and earns 10 points, unless it's over 100 ms sooner than expected.
- Until 350 ms before the box expects your press, the finger, the lid and the lever give away nothing but the record that's already on the screen. If you're expected sooner than 350 ms, the pounce is under way as the wait begins, and this doesn't apply.

### The report

A habit *betrays* you when the box bets on it and is right, which is a *hit*. The report counts this game alone, and says separately what came from earlier ones, as in "In earlier games, 22 out of 26". It judges a habit by the whole game, and not by how that ended. Only one that you kept no more than half the time "didn’t hold over the whole game".

Your worst habits spring out of the box on cards, each with its habit and its count as the report gives them. A cue is drawn as it was played, oldest on the left, and then come an arrow and the wait that follows. If no habit betrayed you, one card says "I’ve got nothing on you."

These are proved (`rules/report.stet`):

- The bets and hits for each habit, for the blind guesses and for each predictor are exactly those of the rounds played. The habits and the blind guesses add up to all the rounds and all the hits.
- Just the habits that were bet on are listed, once each, with the most hits first and the blind guesses last.
- The habits on the cards are the report's first lines, three at most, and never the blind guesses. Each did betray you, just as often as its count says, and no habit that did is left out while there's room.

### What the box remembers

The box keeps your last three finished games through a reload. A game counts from its fortieth press. Games from different tabs all count, in the order that they finish. Finishing adds that game alone, so one that was forgotten or pushed out never comes back. Only a higher score replaces your best.

Each predictor comes in with its right answers from those games, as they were scored at the time. A habit's evidence is added up over them and this one, but a cue never reaches from one game into the next.

"Forget me" erases the games and their notes at once, without asking, and can't be undone. Your best score and muting stay. If any of the kept games can't be read, you're a stranger. If a game can't be saved, play goes on, and that game isn't remembered.

These are proved (`rules/session.stet`, `rules/game.stet`, `rules/memory.stet`, `remembered.stet`, `best.stet`):

- A game and its report's figures draw on what was remembered when you woke the box, whatever is saved or forgotten meanwhile.
- Only a finished game can be remembered, or set the best score.
- A game is remembered as it was played, with its forty rounds, its points, its times caught and each predictor's right answers. It's kept with the same figures that its report ended with, including those from earlier games.
- Adding a game keeps the two before it and no others, and the saved text reads back the same.

### Opening a remembered game

The start screen lists the remembered games, and each is a button for a click, a tap, Space or Enter. It opens the lid at once, with its usual sound, on the screen that the game ended with. "Copy result" copies that game's result.

The notes say what they said at the time, even about earlier games that have since been pushed out or forgotten. For that, a game is kept with the totals that its report quotes from them, and never with their presses. Those totals play no part in a later game.

Looking changes nothing, whether that's what the box remembers, your best score or your next game. The best score is never called new there. "Back" takes the place of "Play again", and returns to the start screen, where Space wakes the box. So do "Start over" and a reload. Until then the notes stay open, whatever another tab does.

These are proved (`rules/session.stet`, `play.stet`, `app.stet`):

- An opened game's lid stays open, and its score is the sum of its rounds. A press changes nothing, and doesn't wake the box.
- The steps that open and close it save nothing, and only a press that did something can save a game or a best score.

### Clicks and taps

None of these rules is proved.

- A click or tap on the box is one press, made as the left button or the finger goes down, whatever other button is held. So a swipe that starts on the box is a press too. It presses nothing else when it's let go. A screen reader's click is a press as well.
- For 0.6 seconds after a click or tap on "Play again" or "Back", no click or tap wakes the box, opens a game or forgets anything. That doesn't hold up "Mute", and "Start over" doesn't start it.
- The report's buttons ignore clicks and taps until it has fully appeared. That's 1.1 seconds after the lid opens, for a remembered game too. With reduced motion, they work at once.
- Both delays go by when a click or tap begins, however late it's let go. Neither holds up a key or a screen reader.

### The screen

None of these rules is proved.

- "Play again", "Back", "Start over" and opening a remembered game each show the page from its top. It never scrolls by itself during play.
- The box's remark is always whole, and clear of the bulb, the switch, the finger and the scoreboard. That holds from 340 pixels wide, on a phone on its side, and with text up to 24 pixels. There's always room for the longest, so from the waking until the lid opens, the box stays in one place.
- On a phone on its side, the box sits at the top.
- The predictors' table stays a table on a phone, with one row of headings and one row for each predictor.

## Known limits

**Playing**

- The switch stays on longer after some rounds than others, so a steady beat may be read as a mix of short and long waits.
- On a busy machine, the report's buttons can start to work a couple of frames before it has fully appeared.
- Two pointers or buttons at once can confuse the delays. A tap that began too soon counts if the mouse goes down in good time before the finger lifts. And anywhere but on the box, a click is timed from when the mouse's first button went down.

**The screen**

- With enlarged text on a narrow phone, or one on its side, the scoreboard can run off the right edge. At 360 by 740 with 24-pixel text, a four-digit score cuts off the "Caught" heading.
- The predictors' table fits from 340 pixels wide with ordinary text. With enlarged text, it can scroll sideways.
- With enlarged text, the box can shift a few pixels as it's woken.
- Waking the box puts the instructions away. If that leaves the page too short for where you'd scrolled to, you're left at its foot.

**Remembering**

- The box takes everyone at one browser for the same player. After "Forget me", a memorized list of waits works again.
- "Forget me" doesn't reach a game that's under way in another tab, whose notes may then quote totals from forgotten games.
- A game that was remembered before notes were kept doesn't open. It still counts, and is listed as plain text. A tab that's still running the page from that time drops every game's notes when it saves one.
- A browser that's killed can lose its last minute of saves, whether that was a game or a "Forget me".

**What hasn't been tried**

- Stet's pages are experimental, and this one has been tried only in Chromium, with emulated phones and no real screen reader.
- The sounds run in a test without an error, but nobody has listened to them.

## What's proved and what's only tested

The rules that are marked above are proved. Chief among them, the box commits to each guess before your press, it follows the predictor with the best record, and the report's counts match the rounds played.

The proofs are about the game's rules and figures, and they stop here:

- No proof says that the page hands the rules the right time, the saved games or each press once, or that it draws what they return.
- The rules for guessing, pressing, scoring and counting the bets are proved never to panic, which is to stop with an error. The rest isn't, including the drawing, the wording, the sound, and saving a game with its notes. The proved rules say nothing of a step that panics.
- The proofs take it that memory doesn't run out, and that some unproved code in Stet's library works. Those about when something is saved also rest on Stet's experimental model of a page.

These are only tested:

- **Which habit a predictor prefers, and when the finger expects you.** Whole games, a stranger's and five in a row, are compared with a plain model of the box, in `rules/model.tests`.
- **The finger's path,** including that it stays in at a confidence of 0, and what a catch earns while it's on its way. So is how long the box takes to wake.
- **That the face, the remarks and the tape don't give the sealed guess away.**
- **All that the page shows.** Tests play whole games, and read back the scoreboard, the tape, the remarks, the cards and the report, with its comparison to a coin. In forty drawn games, they count each habit again from its heading, and compare the cards with the report.
- **The layout and the scrolling.** Tests measure the cards' marks and the table's cells, try a high-contrast theme, and check remarks on nine screens with three sizes of text.
- **That each key, click or tap counts once, at the time when it was made.** Tests try a busy page, a hidden tab, held keys, hammering, two thumbs, and two mouse buttons in every order. Every button on the start screen and in the report is clicked and tapped too soon, and then in good time.
- **Saving and erasing.** Each finished game is saved just once, and only "Forget me" erases the games. Tests try a reload, the Back button, two tabs at once, damaged text and full storage. After every event, they check that a report calls only its own score a new best.
- **That each listed game opens its own notes, and leaves your next game alone.** In eighteen drawn games, each opens with the words and figures that it ended with, for as long as it's listed.
- **The speed.** With a full memory, a late press takes under 0.1 seconds of the processor's time, and opening a game takes under 0.4. They took about 0.02 and 0.1 when they were measured.
- **That the game goes on** if the sound can't start, or the browser refuses to copy a result.

## Working on it

    stet prove          # proves the claims
    stet test           # runs the tests, some of which need Chromium
    stet test --scripts # also runs test/, which needs Python 3.11 or later
    stet release        # writes the site to site/dist

The code is all in site/src.

| Where | What |
|-|-|
| `rules/` | The game, with no vars or views. Start at `game.stet`. |
| `play.stet` | The page's state, and its clock |
| `pointer.stet` | Which clicks and taps count |
| `remembered.stet`, `best.stet` | The games and the best score that are kept in the browser |
| `app.stet`, `stage.stet`, `tape.stet` | The page, the button that the box is, and the tape of rounds |
| `recollection.stet` | The start screen's list of games |
| `scene/`, `temper.stet` | The drawing of the box, and its moods and remarks |
| `notes/` | The closing report, which is written from the transcript in `rules/transcript.stet` |

A file's tests are beside it. `forgetting.tests`, `looking_back.tests` and `scrolling.tests` each follow one subject across several files. The shared helpers are in `player.tests`, and the sample games in `rules/samples.tests`. The scripts in test/ drive the built site in Chromium, through `test/chromium.py`, for what a page test can't set up. The spec functions, `rules/model.tests` and the recount in `notes/habits.tests` repeat the code that they check on purpose, so keep them apart from it.

The page uses Stet's look, data_table, icons, toasts and tooltips. It leaves out widgets/shortcuts, since the only keys are those that press the switch's button, and widgets/dialog, since the report has to sit beside the open box and not cover it. The remembered games are a short list and not a data_table, since there are three at most and their order is fixed.
