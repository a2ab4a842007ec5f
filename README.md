# The Centipede's Drum Roll

A listening puzzle. A centipede's drum fill stumbles, and each of its feet is secretly waiting for certain others.

1. **Hold and listen.** Tap one or two drums to sit a snail on those feet, and press Listen. The changed fill plays beside the original, and the score shows which beats came late. Each new experiment is a *take*, and the notebook keeps it.
2. **Draw.** Drag between two letters on the centipede, or tap both, to say that one waits for the other. Then press Check. A wrong drawing is answered with a take that it can't explain.
3. **Even it out.** Change a few pauses until the stumble becomes an even roll.

There are seven centipedes to learn from, and 9,999 wild ones that are called up by number. The page synthesizes its own sound, can be played muted or from the keyboard, and keeps your progress in the browser.

    stet run --watch      # serves the page
    stet test             # add --browser for the one test that plays real Web Audio
    stet test --scripts   # also records, times and looks at the built page, which needs Python and Chromium
    stet prove
    stet release          # writes the site to site/dist

It's written in Stet, whose pages are experimental. It has only been tried in Chromium.

## Doubt, hints and the crown

**What's in doubt.** Take every drawing that fits all the notebook's takes, the original included, as Check judges fit. A pair of feet is *certain* if all of them join it, directly or through others, and *ruled out* if none does. Otherwise it's *in doubt*. The notebook counts the pairs in doubt, for free and whatever you've drawn, and each take shows how many it settled when it was first heard.

**Hint, while drawing,** does the first of these that applies, and the caption says what and why.

1. It erases one thread whose pair is ruled out.
2. It draws one thread for a certain pair that the drawing doesn't yet join.
3. If anything's in doubt, it sets the snails for a new take, which depends on the notebook alone. You still press Listen, and the take counts toward par.
4. It says to press Check.

In 1 and 2 it takes the follower nearest the head, and then the leader nearest that follower. Steps 1 to 3 cost the star for no hints, and step 4 is free. A hint drops a half-drawn thread, and is saved or dropped like any move.

**The snails' score,** beside par, is the number of takes that following hints uses, from a fresh game until nothing's in doubt. The snails imagine 24 centipedes that fit the notebook, and choose the take that tells the most of them apart. They score 2, 2, 2, 2, 3, 3 and 4 on the band, and average 3.35 on Wild Nos. 1 to 100.

**A crown** goes to a finished game that has three stars, left nothing in doubt, and used no more takes than the snails' score. The finish says which of those were missed. The lineup shows a crown beside the stars, and it's kept as they are. A finished game in an older save has its crown if it meets the terms.

## Undo

**Undo,** beside the caption under the centipede, takes back the latest change to the threads or the pauses that hasn't yet been taken back, and the caption says what that was. One change is a thread drawn or erased, one press of − or +, "Put pauses back", or what one Hint did to the threads or pauses. There's no limit on steps, and no Redo.

- It drops a half-drawn thread too.
- It takes back nothing else. Takes stay in the notebook, the snails stay where they are, and a wrong guess or a hint still costs its star.
- Its result is saved, but the steps aren't. A reload, Start over, opening another centipede and a right Check each clear them. Choosing the centipede that's already open doesn't.
- It never takes back another tab's work. The steps are cleared when another tab changes this centipede's threads or pauses, gets its drawing right or starts it over. They're kept if that tab only adds a take or loses a star, or if its moves leave the game just as this tab last saw it.
- With nothing to take back, the button is disabled. Once the roll is even, there's no Undo.
- Ctrl+Z (Cmd+Z on a Mac) does the same as the button, except in the Wild No. box or while a dialog is open. Holding it down takes back just one change.
- Taking back a pause stops the fill, as changing one does. Taking back a thread lets it play on.

## The rules that it keeps

The middle column says how much of each rule is proved. A centipede's *cure* is the even roll that it was made with, which the gold lines mark. Its *entry* is its part of the save: its game, its best stars and its crown.

| Rule | What's proved | What's only tested, or checked as it runs |
|-|-|-|
| Each foot strikes a whole number of ticks after the last foot that it waits for. | The original, every take and the tuned fill keep this rule, and a hold lengthens its own foot's pause and no other (timing.stet, holds.stet, puzzle.stet, game.stet). | That the score shows those times. |
| The changed fill is heard beside the original. | Played alone, together or in turn, each foot has one note in each fill, on its own tick and in its fill's ear. In turn, the second fill starts after a rest (music.stet). | Which fill the page passes as the original, the tempo, the finale, and the way from notes to sound. |
| Waiting never forms a loop. | A chain of links always runs from head to tail (answer.stet). | That a single link does is part of its type, and is checked at run time wherever it isn't proved. |
| One or two feet are held at a time. | Every take holds at most two of this centipede's feet, for no more ticks in all than its fill lasts (or 2, if that's more). That goes for the player's takes, the ones that the centipede adds and the ones in a save. A take can be set up again exactly (holds.stet, puzzle.stet, game.stet). | That the snails have this centipede's limit and sit on its feet is checked at every Listen, and the proof relies on that. How a slider shares out the ticks, and that a repeated take is recognized, are tested. |
| Links that can never affect the timing aren't required. | A drawing is accepted just when it joins the same feet, directly or through others (answer.stet, game.stet). An accepted drawing gives what the page plays, whichever feet are held. A refused one differs from it, in the original or in a take that the player may try (fairness.stet). The page can tell exactly which links an answer can do without (dotted.stet). | That those are the ones that are drawn dotted. |
| The evidence is honest. | The take that a check names does contradict the drawing, and no take contradicts a right drawing. A check adds a take and costs a star only if the drawing is wrong and fitted every earlier take (evidence.stet, fairness.stet, game.stet). | The foot and the numbers that are given as the reason, and that the page replays the named take. |
| What's in doubt is never wrong. | A pair is certain just when every drawing that fits the notebook joins it, and ruled out just when none does. Each other pair is counted once. This is worked out from the takes alone, which the centipede's own links always fit (doubt.stet, certainty.stet, game.stet). | How many pairs each take settled, and that the page shows these numbers. They're compared with trying every drawing, on centipedes with five feet. |
| A drawing hint is never wrong, and hints end in a right drawing. | A hint is the first of the four steps that applies, on the pair that comes first. It erases only a pair that isn't really joined, draws only one that is, sets only a new take within the limits, and says to press Check only of a right drawing. All but that last cost the star. From any notebook and any threads, following hints ends, and Check then accepts with no new wrong guess (hints.stet, snails.stet, guidance.stet, game.stet). | That the page moves the snails, the caption's words, and that a hint comes into view. A hint is given only the takes and the threads, and a test checks that two centipedes that sound alike get the same one. |
| The snails' score is a fair target. | Nothing. | That it's the number of takes that hints use, and within par, on the band and Wild Nos. 1 to 100, and that those wild ones average 4 at most. test/speed.py checks that opening, hints and Undo take under half a second, on six centipedes with ten feet. A notebook of about a thousand takes or more is slower than that. |
| The even roll can always be reached. | After a right drawing, every even roll wins and nothing else does (roll.stet, game.stet). Until it's won, a change is allowed just when the pause is from 1 to 9 and no more pauses are changed than the cure needs. It leaves the other pauses alone. From any such position there's a hint, which is an allowed change, and taking hints ends on an even roll (tuning.stet, game.stet). | That a puzzle's cure is even is checked each time one is made. A test makes all seven and all 9,999, so each passes that check and each search ends. |
| A change followed by Undo leaves the threads and pauses as they were. | Undoing a change gives back the same threads and pauses, and leaves the earlier steps as they were, however many there are. Undo never alters the takes, or forgives a guess or a hint. A right Check or an even roll clears the steps. So does taking up a game in which another tab has changed the threads or the pauses (history.stet, game.stet). | That a step fits its game is checked at every Undo. The rest is tested: that the page records each change and saves the result, that the steps outlast another tab's take and are cleared at the other times, the caption, the key and a phone's screen. Generated presses are compared with a list of what the page has shown, and test/steps.py takes back 1,500 changes. That a game without Undo goes as it did before there was one rests on the older tests. |
| Stars are earned. | A finished game has one star just when it's within par, one just when it had no wrong guess, and one just when it had no hint (game.stet). Saving a game never lowers its centipede's best stars, and keeps every other centipede's entry (progress.stet). | That the best stars in the lineup are the most that a game has earned, and no more. Each centipede's par, and that its links can be known within par. The last is tested for the seven, and for a sample of the wild ones. |
| A crown is earned, and kept. | A game earns one just when it has three stars, has nothing in doubt, and used no more takes than the snails' score. Saving a game gives its centipede a crown just when it had one or that game earns one. Writing down an older save's crowns changes nothing else in it (crown.stet, progress.stet). | Looking up a crown, judging an older save's game, and what the finish and the lineup show. |
| A save brings back the same game. | Even a forged save can't break the limits on takes and pauses, or get past a wrong drawing. Restoring a save forgives no guess or hint that it records (game.stet), though someone who edits theirs can give themselves stars. | That a move is written into the save at all, and that the game comes back exactly. Both are tested after generated moves and in two tabs. A save names its puzzle only by name or number, so a test pins every puzzle. |
| Damage to one centipede's save costs no other anything. | Mending a save keeps every entry that could be read in full, as it was. A damaged entry keeps whichever of its game, stars and crown could be read, if its name could be read and no other entry has it (progress.stet). | Reading the entries from the text, looking one up, and that the damaged text is kept first. test/half_pairs.py checks that half a surrogate pair costs just what a wrong letter does. The rule holds only while the text is still JSON: one missing quote or brace loses everything. |
| A save whose games can't be found never opens without a notice, and damage that's found is told. | Mending a save notes each game, best stars or crown that couldn't be read as a loss. It names the centipede if no other entry has that name, and counts it if the name can't be read. If the list of entries couldn't be read, it notes that everything was lost, and if every entry could, it notes nothing new. A move or a change of centipede keeps the losses, and Dismiss clears only those that it's given (progress.stet). | That the page sees the damage and mends the save, which is tested for the list of entries and for each part of an entry. Some damage isn't seen, or is undercounted (see Limits). Tests check the notice's words, that it's an alert that fits a phone, and that Dismiss is given the losses that were shown. It hasn't been tried with a real screen reader. |
| One tab doesn't undo another's work. | A move is accepted just when it was made in the game that's saved, and otherwise the save is left alone (progress.stet). | Looking up the saved game, that every move goes through this check, that the screen then shows the saved game, and that a dropped move shows and plays nothing of itself. A browser can still lose one of two saves that are made within a few milliseconds. |
| When storage has room, a move that the page accepts is saved, whatever failed before. | Merging a tab's unsaved moves into a newer save gives each centipede that it played this tab's game, unless the newer save has changed that game, which then stays. It keeps the better stars and either crown, leaves every other entry alone, and leaves the list of losses alone if that has changed (progress.stet). | Looking up a game, its stars and its crown, that the page merges the right saves, and that it writes the result. Generated turns in two tabs, with storage full or not, are compared with a plain model. A Dismiss that wasn't saved is only tested. |
| Whatever the score shows in the ordinary look, it shows in a contrast theme. | Nothing. | test/contrast.py measures each mark, text and icon off the stage, in four scenes and Chromium's two emulated themes. No real contrast theme has been tried. |
| Pressing − or + doesn't move those buttons. | Nothing. | test/still_buttons.py tries about 90 pairs of width and font size, on three centipedes. No real phone has been tried. |

The proofs are about calls that return, so they don't rule out a panic. `stet prove` says that it assumes that some functions return, such as `Puzzle.play`, `Progress.game_at` and `snails_score`, since claims call them.

Nothing is proved about the views, the gestures, the browser's storage, the synthesizer, or session.stet and player.stet, which pass the rules their values. Page tests read back the score, the notebook, the threads, the captions and the notes that are played. test/sound.py records the built page in Chromium, and checks when each beat sounds and in which ear. Nobody has judged the drums' tone: their timing and loudness have been measured, but nobody has listened to them.

## Where the brief was silent

- A foot only waits for feet nearer the head. One that waits for nobody counts from tick 0.
- The two snails share as many ticks as the original fill lasts. A third held foot takes the place of the first.
- Pauses are hidden until the drawing is right. A link that can never be heard may be drawn or left out.
- An even roll has one foot on each beat and equal gaps, in any order and at any speed. The gold lines mark one such roll.
- There's a star for staying within par, one for no wrong guesses and one for no hints. Replaying a take is free, and so is checking a drawing that the notebook already contradicts. A take that the centipede adds counts toward par.
- Stars are for the game since the last Start over, so a player may earn them from memory.
- The original is a take too, so it shows how many pairs it settled. So does a take that the centipede adds.
- Hint is a button beside Check, which Tab and Enter reach. It has no key of its own, since a slip would cost a star.
- "Another", and "Next centipede" after the band, may draw any wild centipede from 1 to 9999.
- Progress is saved, within the limits below, but the sound switches and the snails' places aren't.
- A tab follows another tab's moves on the same centipede, and drops its own snails and half-drawn thread when it does. A move made before it has caught up is dropped too, and says nothing of itself.
- A drag belongs to the finger that began it, and other fingers can't end it.

## Contrast themes and larger text

- In a contrast theme (forced colors), the score shows all that it does in the ordinary look. Its marks keep their hues, darkened on a light page. A hold is solid, a wait is striped, a hold that hasn't been heard is hollow, and a changed pause is underlined. The chosen take has the theme's highlight, and the stage keeps its own colors.
- Until the roll is even, pressing − or + leaves those buttons where they are, at widths from 320 to 1,280 px and font sizes from 16 to 24 px.

## When storage is full

- Play goes on, and the page says that it couldn't save. Once that's dismissed, it isn't said again until a save has worked and another has failed.
- Once there's room, the tab's next move or change of centipede saves all of its unsaved moves, beside whatever other tabs have saved. A reload before then loses them.
- Unsaved games are kept if the save is removed to make room.
- If another tab saves a different game of the same centipede meanwhile, that game wins and this tab follows it. Damage to the saved game starts it afresh in the same way. Any stars or crown that the unsaved game had earned are kept.

## When a save is damaged

- Each centipede's save stands alone. One whose game can't be read starts afresh, and keeps its best stars and its crown. If only its stars' or its crown's record can't be read, it keeps its game, and what this game has earned.
- An entry with no record of a crown is taken for an older one, and brings no notice. Its game is judged, and the record written, when it first shows in the lineup. So an older wild game that's damaged before it's been called up again loses a crown that was never shown.
- An entry is dropped and counted if its name can't be read, or if it's damaged and has the name of another that's kept.
- If the page can't read which centipede was open, it opens Pip, and if it can't read the last wild number, that's 1. Neither brings a notice. A page that's already open stays on its centipede.
- If the text isn't JSON, as when it's cut short or a quote is missing anywhere in it, everything starts afresh. Every game does if the list of entries is missing, misnamed, null or otherwise can't be read. An empty list is sound.
- A notice says what was lost. It stays, in every tab and through reloads, until it's dismissed or its own record is damaged.
- What's left is saved as soon as the damage is met, even in a page that's open and still showed the lost game. The damaged text is first kept whole under `progress.unread`, and later ones under `progress.unread.2` and so on. Half a surrogate pair is damage like any wrong letter, but the copy has U+FFFD in its place. If there's no room for that, nothing is saved, the page says so, and a reload brings the notice back.
- A save that can be read as a whole opens with no notice, even if it has been changed. So the page can't tell when an entry has been removed, or given another centipede's name.

## Limits

- Two entries that damage has run together may be counted as one loss.
- Damage to the list of losses may drop a notice that hadn't been dismissed.
- A misspelled crown record is taken for an older entry's, and a changed digit may still make a sound save. Either may go unnoticed, though it can cost a crown or undo a finished game.
- A save that lacks only its last brace loses everything, and says so.
- A browser that's killed, or two tabs that save at the same moment, may lose the latest moves, with no notice.
- After "Another", only its number leads back to a wild game, and the page no longer shows that.
- On a phone with larger text, the ruler's numbers can run together.
- A tab that has stayed open across a new release won't save over anything that only the new one can read. It says that it couldn't save, until it's reloaded.

## The code

It's all in site/src. The rules have no vars or views: they're the files named above, with levels, wild, salvage and synth. The state is in session, pen, player and speaker, and the views start at app.

It uses Stet's look, icons, tabs, dialog, tooltips and shortcuts. It leaves out extra/data_table, since the score is a timeline and the notebook is a list of buttons. It leaves out toasts, since a verdict has to stay on the screen while you think about it. The notice of a damaged save stays during play too, and as a toast it would cover the notebook, or the score on a phone.
