# The Centipede's Drum Roll

This is a listening puzzle. A centipede's drum fill stumbles, and each of its feet is secretly waiting for certain others. You hold feet back to hear which beats come late, draw who waits for whom, and then change a few pauses until the stumble becomes an even roll.

There's a band of seven centipedes to learn from, and there are 9,999 wild ones that are called up by number. The page synthesizes its own sound, and can be played muted or from the keyboard. It's written in Stet, whose pages are experimental.

To start it, run this and open the address that it prints. `stet release` writes the site to site/dist.

    stet run --watch

## Playing Pip

The page opens on Pip, whose feet A, B, C and D strike on ticks 2, 4, 7 and 9.

1. Tap C's drum to sit a snail on that foot, move its slider to 9 ticks, and press Listen. That's your first *take*. The changed fill plays beside the original, and the score shows that C and D are both 9 late. So D waits for C.
2. Tap C's drum again to let go, and tap A's and then B's. Move A's slider to 1 and B's to 8, and press Listen. B is 9 late, and the others are 1 late. So they all wait for A, and none waits for B. The notebook says "Nothing in doubt".
3. Tap the letters A and B on the centipede, or drag from one to the other, to draw a *thread* that says that B waits for A. Join A and C, and then C and D. Press Check.
4. The drawing is right, so the page shows the pauses, which are 2, 2, 5 and 2. Press − in C's row. The beats now fall on ticks 2, 4, 6 and 8, which is an even roll, and you've earned three stars and a crown.

## The rules

### Listening

- Each foot strikes its own *pause*, a whole number of ticks, after the last foot that it waits for. One that waits for nobody counts from tick 0. A foot only waits for feet nearer the head, so waiting never forms a loop.
- A take holds one or two feet, and a third held foot takes the place of the first. The two snails share as many ticks as the original fill lasts.
- The notebook keeps the original and every take. Hearing one again is free.

### Drawing

- A drawing is right if it joins the same feet as the centipede does, directly or through others. So a link that can never be heard may be drawn or left out, and is shown dotted.
- Check answers a wrong drawing with a take that it can't explain. That's free if the notebook already has one. Otherwise it's a *wrong guess*, and the centipede adds a take.
- A pair of feet is *certain* if every drawing that fits the notebook joins it, and *ruled out* if none does. Otherwise it's *in doubt*. The notebook counts the pairs in doubt, for free and whatever you've drawn. Each take, even the original or one that the centipede added, shows how many it settled when it was first heard.
- A drag belongs to the finger that began it, and other fingers can't end it. Check, Hint and Undo each drop a half-drawn thread.

### Evening out

- The pauses are hidden until the drawing is right. You may then set them from 1 to 9, but may change no more of them than the centipede's *cure* needs. The cure is the even roll that it was made with, which the gold lines mark.
- Any even roll wins. It has one foot on each beat and equal gaps, in any order and at any speed.

### Hints

While you're evening out, Hint sets one pause to the cure's. While you're drawing, it does the first of these that applies, and the caption says what and why.

1. It erases one thread whose pair is ruled out.
2. It draws one thread for a certain pair that the drawing doesn't yet join.
3. If anything's in doubt, it sets the snails for a new take, which depends on the notebook alone. You still press Listen.
4. It says to press Check.

In 1 and 2 it takes the waiting foot nearest the head, and then the awaited foot nearest that one. Tab and Enter reach Hint, but it has no key of its own, since a slip would cost a star.

### Stars and crowns

- A finished game earns one star for staying within par, one for no wrong guesses and one for no hints. Takes that a hint set up or the centipede added count toward par. The hint that says to press Check is free.
- The *snails' score*, beside par, is the number of takes that following hints uses, from a fresh game until nothing's in doubt. The snails imagine 24 centipedes that fit the notebook, and choose the take that tells the most of them apart. They score 2, 2, 2, 2, 3, 3 and 4 on the band, and average 3.35 on Wild Nos. 1 to 100.
- A crown goes to a finished game that has three stars, left nothing in doubt and used no more takes than the snails' score. The finish says which of those were missed.
- Only the game since the last Start over is judged, so you may earn these from memory. The lineup keeps each centipede's best stars and any crown.
- "Another", and "Next centipede" after the band, may open any wild centipede.

### Undo

- Undo takes back the latest change to the threads or the pauses, and the caption says what that was. One change is a thread drawn or erased, one press of − or +, "Put pauses back", or what one hint did to the threads or pauses. There's no limit on steps, and no Redo.
- It takes back nothing else. Takes stay in the notebook, the snails stay where they are, and a lost star stays lost.
- Taking back a pause stops the fill, as changing one does. Taking back a thread lets it play on.
- The steps are cleared by a reload, Start over, a right Check or opening another centipede, but not by choosing the one that's open. With no steps the button is disabled, and once the roll is even it's gone.
- The steps are also cleared when another tab changes this centipede's threads or pauses, gets its drawing right or starts it over. They're kept if that tab only adds a take, loses a star or leaves the game just as this tab last saw it.
- Ctrl+Z (Cmd+Z on a Mac) does the same as the button, except in the Wild No. box or while a dialog is open. Holding it down takes back just one change.

### Contrast themes and larger text

- In a contrast theme (forced colors), the score shows all that it does in the ordinary look. Its marks keep their hues, darkened on a light page. A hold is solid, a wait is striped, a hold that hasn't been heard is hollow, and a changed pause is underlined. The chosen take has the theme's highlight, and the stage keeps its own colors.
- Until the roll is even, pressing − or + leaves those buttons where they are, at widths from 320 to 1,280 px and font sizes from 16 to 24 px.

### Saving

Every move is saved in the browser, including a hint or an Undo, but the sound switches and the snails' places aren't. Each centipede has an *entry* in the save, which holds its game, its best stars and its crown. An entry with no record of a crown is taken for an older one, and brings no notice. Its game is judged, and the record is written, when it first shows in the lineup.

**Tabs share one save.** A tab follows another's moves on the same centipede, and drops its own snails and half-drawn thread when it does. A move that's made before it has caught up is dropped without a word.

**Play goes on when storage is full.**

- The page says that it couldn't save. Once that's dismissed, it isn't said again until a save has worked and another has failed.
- Once there's room, the tab's next move or change of centipede saves all of its unsaved moves, beside whatever other tabs have saved. A reload before then loses them.
- Unsaved games are kept if the save is removed to make room.
- If another tab saves a different game of the same centipede meanwhile, that game wins, and damage to the saved game starts it afresh. Any stars or crown that the unsaved game had earned are kept.

**Damage costs only what can't be read.**

- An entry keeps whichever of its game, stars and crown can be read. A lost game starts afresh, and lost stars or a lost crown become those that its game has earned.
- An entry is dropped and counted if its name can't be read, or if it's damaged and has the name of another that's kept.
- Every entry is lost if the text isn't JSON, or if its list of entries is missing or can't be read. An empty list is sound.
- A notice says what was lost. It stays, in every tab and through reloads, until it's dismissed.
- If the page can't read which centipede was open, it opens Pip, though a page that's already open stays where it is. If it can't read the last wild number, that's 1. Neither brings a notice.
- What's left is saved as soon as the damage is met, even in a page that still showed the lost game. The damaged text is first kept whole under `progress.unread`, and later ones under `progress.unread.2` and so on. If there's no room for that, nothing is saved, the page says so, and a reload brings the notice back.
- Half a surrogate pair is damage like any wrong letter, but the copy has U+FFFD in its place.

## What's proved, and what's only tested

    stet prove
    stet test             # add --browser for the one test that plays real Web Audio
    stet test --scripts   # also records, times and looks at the built page, which needs Python and Chromium

The proofs are about calls that return, so they don't rule out a panic. `stet prove` says that it assumes that some functions return, such as `Puzzle.play`, since claims call them.

Nothing is proved about the views, the gestures, the browser's storage or the synthesizer, or about the state that passes the rules their values. So it's only tested that the page shows, says, plays and saves what the rules work out. Page tests read back the score, the notebook, the threads, the captions and the notes that are played, and one plays the example above.

### The game

**Timing.** It's proved that the original, every take and the tuned fill keep the rule of pauses, that a hold lengthens only its own foot's pause, and that a chain of links runs from head to tail. That a single link does is part of its type, and is checked at run time wherever it isn't proved.

**Sound.** It's proved that each foot has one note in each fill, on its own tick and in its fill's ear, and that a fill that's played second starts after a rest. Which fill is passed as the original, the tempo and the finale are only tested. test/sound.py records the built page, and checks when each beat sounds and in which ear.

**Takes.** It's proved that every take, whether it's the player's, the centipede's or a save's, holds at most two of this centipede's feet, for no more ticks than its fill lasts (or 2, if that's more). That relies on a check at every Listen, that the snails have this centipede's limit and sit on its feet. It's also proved that a take can be set up again exactly. How a slider shares out the ticks, and that a repeated take is recognized, are only tested.

**Check.** It's proved that a drawing is accepted just when it's right, and then gives what the page plays whichever feet are held. A refused one differs in the original or in a take that the player may try. The take that Check names does contradict the drawing, and no take contradicts a right one. Only a wrong drawing that fitted every earlier take adds one and costs a star. Which links an answer can do without is proved too. That those are the dotted ones, and the foot and numbers that are given as a reason, are only tested.

**Doubt.** It's proved that a pair is certain or ruled out just when the rules say, and that each other pair is counted once. This is worked out from the takes alone, which the centipede's own links always fit. How many pairs each take settled is only tested, against trying every drawing of five feet.

**Drawing hints.** It's proved that a hint is the first of the four steps that applies, on the pair that comes first. It erases only a pair that isn't really joined, draws only one that is, sets only a new take within the limits, and says to press Check only of a right drawing. All but that last cost the star. From any notebook and any threads, following hints ends in a right drawing with no new wrong guess. That two centipedes that sound alike get the same hint is only tested.

**The even roll.** It's proved that every even roll wins after a right drawing, and nothing else does. Until then a change is allowed just when the rules say, and leaves the other pauses alone. There's always a hint, which is an allowed change, and taking hints ends on an even roll. That a cure is even is checked each time a centipede is made, and a test makes all 10,006.

**Stars and crowns.** It's proved that a game earns each star, and a crown, just when it meets the terms. It's only tested that the snails' score is the number of takes that hints use, and is within par, on the band and Wild Nos. 1 to 100. Each par is only tested too, as is that the links can be known within it, for the band and a sample of wild ones.

**Undo.** It's proved that undoing a change gives back the same threads and pauses, leaves the earlier steps and the takes alone, and forgives no guess or hint. It's also proved that the steps are cleared by a right Check, an even roll or taking up a game whose threads or pauses another tab has changed. That a step fits its game is checked at every Undo. That each change is recorded, and the other times when steps are kept or cleared, are only tested. Generated presses are compared with what the page has shown, and test/steps.py takes back 1,500 changes.

### The save

Finding a centipede's entry is proved, but reading its game, stars and crown from that entry is only tested.

**Moves.** It's proved that a move is accepted just when it was made in the game that's saved, and otherwise leaves the save alone. Saving a game keeps every other entry, never lowers its best stars, and gives a crown just when there was one or this game earns one. Writing down an older save's crowns changes nothing else. It's only tested that every move is checked and written, that a dropped one shows and plays nothing, and that the best stars are no more than a game has earned.

**Reloads.** It's proved that even a forged save can't break the limits on takes and pauses or get past a wrong drawing, and that restoring one forgives no guess or hint that it records. That the game comes back exactly is only tested, after generated moves and in two tabs. A save names its puzzle only by name or number, so a test pins every puzzle.

**Full storage.** It's proved that merging a tab's unsaved moves into a newer save gives each centipede that it played this tab's game, unless the newer save has changed that game, which then stays. The merge keeps the better stars and either crown, and leaves alone every other entry, and a list of losses that has changed. That the page merges the right saves and writes the result is only tested, against a plain model of two tabs. So is a Dismiss that wasn't saved.

**Damage.** It's proved that mending keeps every entry that could be read in full. A damaged entry with a name of its own keeps the parts that could be read, and is named for the rest. One whose name can't be read is counted, a list that can't be read is noted as the loss of everything, and nothing new is noted if every entry could be read. A move or a change of centipede keeps the losses, and Dismiss clears only those that it's given. Seeing the damage, reading the text, keeping its copy and the notice are only tested. test/half_pairs.py tries half a surrogate pair.

### Looks and speed

These are only tested.

- test/contrast.py measures each mark, text and icon off the stage, in four scenes and two emulated contrast themes.
- test/still_buttons.py presses − and + at about 90 pairs of width and font size, on three centipedes.
- test/speed.py checks that opening, hints and Undo take under half a second, on six centipedes with ten feet.

### Limits

- A notebook of about a thousand takes or more is slower than that half second.
- On a phone with larger text, the ruler's numbers can run together.
- After "Another", only its number leads back to a wild game, and the page no longer shows that.
- A browser that's killed, or two tabs that save within a few milliseconds, may lose the latest moves with no notice.
- A tab that has stayed open across a new release won't save over anything that only the new one can read. It says that it couldn't save, until it's reloaded.
- A changed save that can still be read brings no notice. So a removed or renamed entry goes unseen, a changed digit can undo a finished game, and players can give themselves stars.
- A misspelled crown record is taken for an older entry's, which can cost the crown. An older wild game that's damaged before it has been in the lineup loses a crown that was never shown.
- One missing quote or brace loses everything, even if it's only the last brace.
- Two entries that damage has run together may be counted as one loss, and damage to the list of losses may drop a notice that hadn't been dismissed.

### What nobody has tried

Nobody has listened to the drums. Their timing and loudness have been measured, but not their tone. The page has only been tried in Chromium, and never on a real phone, in a real contrast theme or with a real screen reader.

## The code

It's all in site/src. The rules have no vars or views, and their claims are written beside them.

| To find | Look in |
|-|-|
| Timing, holds and the even roll | timing.stet, holds.stet, roll.stet, tuning.stet |
| The centipedes | levels.stet, wild.stet, puzzle.stet, notation.stet |
| Judging a drawing | answer.stet, evidence.stet |
| Doubt, drawing hints and the snails' score | doubt.stet, drawing_hints.stet, snails.stet |
| Pause hints | tuning.stet |
| One game, its stars, its crown and Undo | game.stet, crown.stet, history.stet |
| The longer proofs | fairness.stet, dotted.stet, certainty.stet, guidance.stet |
| What's in a save | progress.stet, and its parts saved_crowns.stet, merging.stet and salvage.stet |
| The browser's storage | saving.stet |
| The state of play | session.stet, pen.stet, player.stet |
| The sound | music.stet, synth.stet, speaker.stet |
| The views and the keys | app.stet, which leads to the rest, and keys.stet |
| What the caption says | caption.stet, words.stet |

The tests are beside the code, in files named for their subjects, such as undoing.tests and failed_saves.tests. What they share is in helpers.tests. The scripts are in test/, and drive the built page through test/chromium.py.

The page uses Stet's look, icons, tabs, dialog, tooltips and shortcuts. It leaves out extra/data_table, since the score is a timeline and the notebook is a list of buttons. It leaves out toasts, since a verdict has to stay on the screen while you think about it. The notice of a damaged save stays during play too, and as a toast it would cover the notebook, or the score on a phone.
