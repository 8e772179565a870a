# The Box That Knows You

A little box wants only to be switched off. Tap it or press Space to switch it on, and you earn points until its finger comes out to undo that. Before each press, it guesses whether your wait will be short (under a second) or long. If it's right, you get 10 to 30 points, depending on how far the finger had crept. If you fool it, you get 100, rising to 200 for a streak. After forty rounds, the lid opens on the habits that it found, and how often each betrayed you. It remembers your last three games, and uses them against you. You can open their notes again from the start screen.

The page is HTML and SVG, written in Stet. Stet's pages are experimental, and this one has been tried only in Chromium. It keeps those games, your best score and whether it's muted in the browser.

    stet run --watch    # serves it, and needs Node 22.15 or later
    stet prove          # proves the claims
    stet test           # runs the tests, a few of which need Chromium
    stet test --scripts # also runs test/, which needs Python 3.11 or later
    stet release        # writes the site to site/dist

## Where the brief was open

- **A wait is timed from when the switch goes off,** and not from the last press. That's what the needle shows, and it leaves both choices open in every round. But the switch stays on longer after some rounds than others, so a steady beat may be read as a mix of short and long. There's no pause, so walking away is just a long wait.
- **The first press only wakes the box.** It has no wait before it to guess, so it isn't one of the forty, and earns nothing.
- **A click or tap on the box is one press, made as the left button or the finger goes down,** whatever other button is held. So a swipe that starts on the box is a press too. It presses nothing else when it's let go, and a screen reader's click counts as well.
- **A predictor's record** is how many earlier presses it got right, in this game and the remembered ones, whether or not it was being followed. A tie goes to the simplest. There are six: your favorite wait, what follows your last one, two, three or four waits, and how you react to being caught or getting away.
- **A habit** has to have been kept at least twice, and more often than not. With none to go on, the box guesses short. A habit *betrays* you when the box bets on it and is right, and the report lists those that it bet on.
- **The finger has a tell.** It lurks in the same way whatever the guess, and pounces about a third of a second before it expects you. For a stranger, it stays in for two rounds. It comes further out the more its predictor's right answers outnumber its wrong ones, even on a blind guess. If you stall to read the pounce, it learns to come later, but still gives you that third of a second.
- **The pounce can be read,** so a quick player can see it and take the other wait. Watching the finger is a fair skill, and it limits itself, since a box that keeps losing stops coming out. The finger stays in until the press whenever the best predictor has been right no more often than wrong in this game, once its head start is added.
- **Nothing is random,** so with the same games remembered, the same waits always meet the same guesses.
- **Start over doesn't ask, and a reload drops the game or closes its report.** An unfinished game can't be brought back. A finished one can be opened for as long as it's remembered.
- **"Play again", "Back", "Start over" and opening a remembered game each show the page from its top.** It never scrolls by itself during play. Waking the box puts the instructions away, though, and if that leaves the page too short for where you'd scrolled to, you're left at its foot.
- **For 0.6 seconds after a click or tap on "Play again" or "Back",** no click or tap wakes the box, opens a game or forgets anything. That goes by when it begins, however late it's let go. Keys work at once.
- **The report's buttons ignore a click or tap that begins before it has fully appeared.** That's 1.1 seconds after the lid opens, for a remembered game too, or at once with reduced motion. Keys don't wait.
- **The report judges a habit by the whole game,** and not by how it ended. Only one that was kept no more than half the time in this game "didn’t hold over the whole game".
- **Only a habit that betrayed you gets a card.** There are three at most, in the report's order, and each gives its habit and its count as the report does. A cue is drawn as it was played, oldest on the left, then an arrow and the wait that follows. Blind guesses get no card. If no habit betrayed you, one card says "I’ve got nothing on you."
- **A remark hides none of the game.** It's whole, and clear of the bulb, the switch, the finger and the scoreboard, from 340 pixels wide, on a phone on its side, and with text up to 24 pixels. There's always room for the longest, so from the waking until the lid opens, the box stays in one place.
- **The predictors' table stays a table on a phone.** Down to 340 pixels wide with ordinary text, it has one row of headings and one row for each predictor, and doesn't scroll sideways.
- **The 0.6 seconds doesn't hold up "Mute" or a screen reader,** and "Start over" doesn't start it.
- **On a phone on its side, the box sits at the top.**

Enlarged text has three limits. On a narrow phone, or one on its side, the scoreboard can run off the right edge: at 360 by 740 with 24-pixel text, a four-digit score cuts off the "Caught" heading. The predictors' table can scroll sideways. And the box can shift a few pixels as it's woken.

## What it remembers

- **It keeps your last three finished games,** through a reload. A game counts from its fortieth press, and an unfinished one never does. Games from different tabs all count, in the order that they finish.
- **A game and its report draw on what was remembered when you woke the box,** whatever another tab does meanwhile. Finishing adds that game alone, so one that was forgotten or pushed out never comes back.
- **A habit's evidence is added up** over the remembered games and this one. A cue never reaches from one game into the next, but the recent waits that tell the finger when to expect you do.
- **Each predictor comes in with its right answers** from those games, as they were scored at the time. Its lead there, of right answers over wrong, gives the finger a head start of 0 to 3. The line that names the followed predictor still appears after the first round.
- **The report counts this game alone.** What comes from earlier games is said separately, as "Came in with 38 of 40" or "In earlier games, 22 out of 26".
- **"Forget me" erases the games at once,** without asking, and can't be undone. Your best score and muting stay. It doesn't reach a game that's under way in another tab, whose notes may then quote totals from forgotten games.
- **If any of what's kept can't be read, you're a stranger.** If a game can't be saved, play goes on, and that game isn't remembered.

It has limits. The box takes everyone at one browser for the same player. After "Forget me", a memorized list of waits works again. A tab that's still running the page from before notes were kept drops them from every game when it saves one. And a browser that's killed can lose its last minute of saves, whether that was a game or a "Forget me".

## Opening a remembered game

- **Each game in the start screen's list is a button,** for a click, a tap, Space or Enter. It opens the lid at once, with its usual sound, on the closing screen that the game ended with. "Copy result" copies that game's result.
- **The notes say what they said at the time,** even about earlier games that have since been pushed out or forgotten. For that, a game is kept with the totals that its report quotes from them, and never with their presses. Those totals play no part in a later game, and "Forget me" erases them with the rest.
- **Looking changes nothing:** not what the box remembers, your best score or your next game. The box isn't woken, the switch does nothing, and the best score is never called new.
- **"Back" takes the place of "Play again".** It returns to the start screen, where Space wakes the box, and so do "Start over" and a reload. Until then the notes stay open, whatever another tab does.
- **A game that was remembered before notes were kept doesn't open.** It still counts, and is listed as plain text.

## What's proved

These hold for every game. They're about the game's rules and figures: what the page draws from them is only tested.

**Guessing**

- **The box commits first.** Each round is judged against the guess that was sealed before its press, and earlier rounds never change. With the same games remembered and the same waits so far, it makes the same guess, whatever you do next. (`rules/game.stet`)
- **It follows the best record.** Each guess comes from the predictor with the most right answers, in this game and the remembered ones, and a tie goes to the simplest. The guess is credited to that predictor's habit. If it has none, the guess is blind, and short. (`rules/guess.stet`)
- **The habits are real.** A predictor bets only on the kind of habit that it's named for, or on a shorter run of waits. The habit's cue has just come, and you've kept it at least twice and more often than not, over this game and the remembered ones. If there's any such habit, the predictor bets on one. The "11 times out of 13" figures are exact. (`rules/predictor.stet`, `rules/habit.stet`)

**Playing**

- **A press is recorded as it happened.** A press during a wait adds exactly one round, timed from when the switch went off. Any other press plays no round. A game ends after the fortieth, and never before. (`rules/session.stet`)
- **A round is worth 10 to 30 points if you're caught.** If not, it's 100, and 25 more for each further escape in a row, up to 200. The switch stays on for a hundredth of a second a point, and the score climbs at that rate. It never falls, and whenever the switch is off, it's the sum of the rounds. (`rules/chase.stet`, `rules/session.stet`)
- **The finger comes further as the box does better.** The box's confidence is the followed predictor's right answers less its wrong ones in this game, plus its head start, kept between 0 and 3. It's 0 in a stranger's first two rounds, and whenever that predictor has three more wrong than right. That the finger stays in at 0 is only tested. (`rules/guess.stet`)
- **The finger is there waiting.** At a confidence of 3, a press of the guessed kind finds the finger at the switch and earns 10 points, unless it's over 100 ms sooner than expected. Working out when to expect it is only tested. (`rules/chase.stet`, `scene/pose.stet`)
- **The finger doesn't give the guess away before it pounces.** Until 350 ms before the box expects your press, the finger, the lid and the lever show only the record that's already on the screen, such as "6 of 10 right. Came in with 38 of 40." If you're expected sooner than 350 ms, the pounce is under way as the wait begins, and this doesn't apply. (`scene/pose.stet`)

**The report**

- **Its counts match the rounds.** The bets and hits for each habit, for the blind guesses and for each predictor are exactly those of the rounds played. The habits and the blind guesses add up to all the rounds and all the hits. Just the habits that were bet on are listed, once each, with the most hits first and the blind guesses last. (`rules/report.stet`)
- **The habits on the cards did betray you,** each at least once and just as often as its count says. They're the report's first lines, three at most, and no habit that betrayed you is left out while there's room. (`rules/report.stet`)

**Remembering**

- **A game keeps the memory that it was woken with,** whatever is saved or forgotten while it's played. (`rules/session.stet`)
- **Only a finished game can be remembered, or set the best score.** That each one is saved, just once, and that only a higher score replaces your best, are only tested. (`remembered.stet`, `best.stet`)
- **A game is remembered as it was played,** with its forty rounds, its points, its times caught and each predictor's right answers. It's kept with the same figures that its report ended with, including those from earlier games. Adding it keeps the two games before it and no others, and the saved text reads back the same. (`rules/game.stet`, `rules/session.stet`, `rules/memory.stet`)
- **Looking at a game plays nothing.** Its lid stays open, its score is the sum of its rounds, and a press changes nothing. The steps that open and close it save nothing, and only a press that did something can save a game or a best score. That each button opens its own game, that only "Forget me" erases the games, and that your next game is unaffected, are only tested. (`rules/session.stet`, `play.stet`, `app.stet`)

### Where the proofs stop

- No proof says that the page hands the rules the right time, the saved games, or each press once. Writing to the browser's storage, and erasing it, are only tested too.
- The rules for guessing, pressing, scoring and counting the bets are proved never to panic, which is to stop with an error. The rest isn't, including the drawing, the wording, the sound, and saving a game with its notes. The rules above say nothing of a step that panics.
- The proofs take it that memory doesn't run out, and that some unproved code in Stet's library works. Those about when something is saved also rest on Stet's experimental model of a page.

## What's only tested

- Which habit a predictor prefers when it has several, and when the finger expects the press. Whole games, a stranger's and five in a row, are compared with a plain model of the box, in `rules/model.tests`.
- The finger's path to the switch, what a catch earns while it's on its way, how long the box takes to wake, and the comparison with a coin.
- That the face, the remarks and the tape don't give the sealed guess away.
- That each key, click or tap counts once, at the time when it was made, even on a busy page. Two mouse buttons are tried in every order.
- That stray clicks are ignored. Every button on the start screen and in the report is clicked and tapped too soon, and then in good time.
- That each new screen starts at the top of the page, and that play doesn't scroll it.
- That a remark hides nothing and doesn't move the box, on nine screens with three sizes of text.
- Keeping the best score, and that a report calls only its own score a new best. Page tests check that after every event.
- Keeping and forgetting games: through a reload or the Back button, in two tabs at once, with damaged text and with full storage.
- Opening a remembered game: by mouse, touch and keyboard, while another tab pushes it out or forgets it, and beside a game that has no notes. In eighteen drawn games, each opens with the same words and figures that it ended with, for as long as it's listed.
- That opening a game takes under 0.4 seconds of the processor's time. It was about 0.1 when this was written.
- That a late press with a full memory takes under a tenth of a second of the processor's time. It was about 20 ms at most when this was written.
- That the game goes on if the sound can't start.
- All that the page shows. Page tests play whole games, and read back the scoreboard, the tape, the cards and the report. In forty drawn games, they count each habit again from its heading, and compare the cards with the report. They measure where the cards' marks and the table's cells are on the screen. They also try held keys, hammering, touch, a hidden tab, starting over, full storage, a phone's screen and a high-contrast theme.

The sounds run in a test without an error, but nobody has listened to them. The page hasn't been tried with a real screen reader.

## The code

It's all in site/src. The scripts in test/ drive the built site in Chromium, for what a page test can't set up.

| | |
|-|-|
| `rules/` | The game, with no vars or views. Start at `game.stet`. |
| `play.stet` | The page's state, and its clock |
| `pointer.stet` | Which clicks and taps count |
| `remembered.stet`, `recollection.stet` | The games that are kept in the browser, and their buttons on the start screen |
| `app.stet`, `stage.stet`, `tape.stet` | The page, the button that the box is, and the tape of rounds |
| `scene/` | The drawing of the box |
| `notes/` | The closing report, which is written from the transcript in `rules/transcript.stet` |

It uses Stet's look, data_table, icons, toasts and tooltips. It leaves out widgets/shortcuts, since the only keys are those that press the switch's button, and widgets/dialog, since the report has to sit beside the open box and not cover it. The remembered games are a short list and not a data_table, since there are three at most and their order is fixed.
