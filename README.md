# The Centipede's Drum Roll

A listening puzzle. A centipede's drum fill stumbles, and each of its feet is secretly waiting for certain others.

1. **Hold and listen.** Tap one or two drums to sit a snail on those feet, and press Listen. The changed fill plays beside the original, and the score shows which beats came late. Each new experiment is a *take*, and the notebook keeps it.
2. **Draw.** Drag between two letters on the centipede, or tap both, to say that one waits for the other. Then press Check. A wrong drawing is answered with a take that it can't explain.
3. **Even it out.** Change a few pauses until the stumble becomes an even roll.

There are seven centipedes to learn from, and 9,999 wild ones that are called up by number. The page synthesizes its own sound, can be played muted or from the keyboard, and keeps your progress in the browser.

    stet run --watch      # serves the page
    stet test             # add --browser for the one test that uses real Web Audio
    stet prove
    stet release          # writes the site to site/dist

It's written in Stet, whose pages are experimental. It has only been tried in Chromium.

## The rules that it keeps

| Rule | What's proved | What's only tested |
|-|-|-|
| Each foot strikes a whole number of ticks after the last foot that it waits for. | The strike times keep this rule, for any links and pauses (timing.stet). | That a hold lengthens the right pause, and that the sound and the score follow those times. |
| Waiting never forms a loop. | A link always points from head to tail. That's part of its type, and is checked at run time wherever it isn't proved. | |
| One or two feet are held at a time. | The snails are never on more than two feet, and their ticks never add up to more than their limit (holds.stet). | That they're given this centipede's limit. |
| Links that can never affect the timing aren't required. | A drawing is accepted just when it joins the same feet, directly or through others (answer.stet, game.stet). An accepted drawing gives the centipede's own timing for any pauses of a tick or more. A refused one gives a different timing, either as it is or with one foot held as long as it may be (fairness.stet). | Choosing the take that shows up a wrong drawing, the notebook's objections, and which threads are dotted. |
| The even roll can always be reached. | Every puzzle has pauses from 1 to 9 that give evenly spaced beats, because that's checked each time one is made (puzzle.stet, roll.stet). No more pauses can be changed than that roll needs, and from any position a hint is an allowed change that gets one pause closer to it (tuning.stet). | That the seven centipedes pass that check, that the search for a wild one ends, and that every other even roll wins too. |

The proofs are about calls that return. Nothing is proved about the views, the gestures, saving, the stars or the sound. Page tests read back the score, the notebook, the threads and the notes that are played.

## Where the brief was silent

- A foot only waits for feet nearer the head. One that waits for nobody counts from tick 0.
- The two snails share as many ticks as the original fill lasts. A third held foot takes the place of the first.
- Pauses are hidden until the drawing is right. A link that can never be heard may be drawn or left out.
- An even roll has one foot on each beat and equal gaps, in any order and at any speed. The gold lines mark one such roll.
- There's a star for staying within par, one for no wrong guesses and one for no hints. Replaying a take is free, and so is checking a drawing that the notebook already contradicts. A take that the centipede adds counts toward par.
- Progress is saved, but the sound switches and the snails' places aren't.

## The code

It's all in site/src. The rules have no vars or views: they're the files named above, with evidence, levels, wild, progress, music and synth. The state is in session, pen, player and speaker, and the views start at app.

It uses Stet's look, icons, tabs, dialog, tooltips and shortcuts. It leaves out extra/data_table, since the score is a timeline and the notebook is a list of buttons. It leaves out toasts, since a verdict has to stay on the screen while you think about it.
