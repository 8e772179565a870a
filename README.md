# The Box That Knows You

A little box wants only to be switched off. Tap it or press Space to switch it on, and you earn points until its finger comes out to undo that. Before each press, it guesses whether your wait will be short (under a second) or long. If it's right, you get 10 to 30 points, depending on how far the finger had crept. If you fool it, you get 100, rising to 200 for a streak. After forty rounds, the lid opens on the habits that it found, and how often each betrayed you.

The page is HTML and SVG, written in Stet. Stet's pages are experimental, and this one has been tried only in Chromium. It keeps your best score and whether it's muted in the browser.

    stet run --watch    # serves it, and needs Node 22.15 or later
    stet prove          # proves the claims
    stet test           # runs the tests, a few of which need Chromium
    stet release        # writes the site to site/dist

## Where the brief was open

- **A gap is timed from when the switch goes off,** and not from the last press, since the box decides how long it stays on. There's no pause, so walking away is just a long wait.
- **The first press only wakes the box.** It has no wait before it to guess, so it isn't one of the forty, and earns nothing.
- **A predictor's record** is how many earlier presses it got right, whether or not it was being followed. A tie goes to the simplest. There are six: your favorite wait, what follows your last one, two, three or four waits, and how you react to being caught or getting away.
- **A habit** has to have been kept at least twice, and more often than not. With none to go on, the box guesses short. A habit *betrays* you when the box bets on it and is right, and the report lists those that it bet on.
- **The finger has a tell.** It lurks in the same way whatever the guess, and pounces about a third of a second before it expects you. You can try to read that, but if you stall to watch, it learns to come later.
- **Nothing is random, and each game starts afresh,** so the same waits always meet the same guesses.

## What's proved

These hold for every game, in the rules' code, for calls that return.

- **The box commits first.** Each round is judged against the guess that was sealed before its press, and earlier rounds never change. Two games that begin with the same waits get the same next guess, whatever comes after. (`rules/game.stet`)
- **It follows the best record.** Each guess is the prediction of a predictor whose record so far no other beats. (`rules/guess.stet`, `rules/predictor.stet`)
- **The report's counts match the rounds.** The bets and hits for each habit, for the blind guesses and for each predictor are exactly those of the rounds played. The habits and the blind guesses add up to all the rounds and all the hits. (`rules/report.stet`)
- **A game has at most forty rounds.** A press during a wait plays exactly one, and any other press plays none. (`rules/game.stet`, `rules/session.stet`)
- **A round is worth 10 to 30 points if you're caught, and 100 to 200 if not.** (`rules/chase.stet`)

## What's only tested

- That the predictors find the habits that they're named for, how ties are broken, and the "You did that 11 times out of 13" figures.
- Timing the waits, adding up the score, the finger's movement, and the comparison with a coin.
- All that the page shows. Page tests play whole games, and read back the scoreboard, the tape, the cards and the report. They also try held keys, hammering, touch, a hidden tab, starting over and a phone's screen.

The sounds run in a test without an error, but nobody has listened to them. The page hasn't been tried with a real screen reader.

## The code

It's all in site/src.

| | |
|-|-|
| `rules/` | The game, with no vars or views. Start at `game.stet`. |
| `play.stet` | The page's state, and its clock |
| `app.stet`, `stage.stet`, `tape.stet` | The page, the button that the box is, and the tape of rounds |
| `scene/` | The drawing of the box |
| `notes/` | The closing report |

It uses Stet's look, data_table, icons, toasts and tooltips. It leaves out widgets/shortcuts, since the only keys are those that press the switch's button, and widgets/dialog, since the report has to sit beside the open box and not cover it.
