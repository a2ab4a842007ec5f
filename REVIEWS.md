# Reviews

## 2027-01-09, second review, at 71a7462

Five more bugs. Each needs something unusual: full storage, a damaged save, a contrast theme or larger text. None was found in the rules, or in play with the browser's default settings. The code hasn't changed since the review below, so its two bugs are still open.

### Bugs

**1. After one failed save, a move in another tab stops this tab from ever saving again.**

- Input: open Pip in one tab and Mabel in another. Fill local storage under another key, and draw AB on Pip. The page rightly says that it couldn't save. Remove that key, and draw AB on Mabel. On Pip, dismiss the notice, draw AC and CD, press Check and shorten C, for three stars. Reload, and open Pip.
- Right answer: Pip has its game and its three stars. There was room for every move after the first, and README.md says that progress is saved and that one tab doesn't undo another's work. Without the other tab's move, saving does resume, and nothing is lost.
- What it did: Pip has no threads and no stars. None of the later moves was saved, and the notice didn't come back for any of them.

**2. One bad character in the save stops all saving, through every reload.**

- Input: finish Pip, and draw AB on Mabel. Put half of a surrogate pair into the save, by `localStorage.progress = localStorage.progress.replace("was_hinted", "was_\ud800inted")`, and reload. Dismiss both notices, finish Mabel for three stars, and reload.
- Right answer: Pip's game is lost, once, and Mabel keeps her stars. README.md says that what's left is saved as soon as the damage is met, unless there's no room, and that damage to one centipede's save costs no other anything. With `\u4e2d` in that place, the save is mended and later moves are kept.
- What it did: it said "Your changes couldn't be saved on this device", though storage was almost empty. Mabel's stars and new threads were gone, and both notices came back at each reload. Start over doesn't help. The text under `progress.unread` also differs from the damaged text.

**3. In a contrast theme, the score doesn't show the changed fill or the gold lines.**

- Input: emulate `forced-colors: active`, which is what Windows' contrast themes set. On Pip, hold C and press Listen. Then get a drawing right.
- Right answer: C's and D's late beats are drawn on ticks 10 and 12, beside the original's, and evening out shows the tuned beats and the gold lines that its instructions name. README.md says that the game can be played muted, which rests on the score.
- What it did: only the original's rings are drawn, so C is on tick 7 beside the words "3 late". The changed beats, the holds, the pauses' bars, the gold lines and the "all" row are invisible. So is the title of the chosen take in the notebook, in both the dark theme and the light.

**4. With larger text, a second tap on + changes the next foot's pause.** This one is minor, since Undo mends it.

- Input: on a touch screen of 384 by 800, with the browser's font size at 20 px, open Wild No. 1007. Draw AC, AD, CD, BE, DE, BF, BG, DG, BH, CH, BI, CI, HI, CJ and FJ, and press Check. Tap B's + twice in the same place, 0.6 s apart.
- Right answer: the pauses begin 4 4 2, with one changed, as they do at the default size.
- What it did: they begin 4 3 3, with two changed. The score jumped up by 25 px, a whole row, at the first tap. It does the same at 640 px wide, and at the default size with DejaVu Serif as the serif font. It doesn't at 390 px.

**5. The notice of damage can count two lost games as one.** This one is minor too.

- Input: finish Pip, draw AB and AC on Mabel, and draw AB on Otto. In the save, replace the `},{` between Pip's entry and Mabel's with `,`, and reload. The text is still JSON.
- Right answer: the notice tells of both games, or doesn't give a number. README.md says that nothing is dropped as unreadable without a word.
- What it did: Pip's game and stars and Mabel's game were all gone, and it said "One centipede’s game was lost, with any stars or crown."

### For the owner to decide

- One press of "Another" leaves a wild game, and nothing on the page then says which number it had. The game is still saved, with any stars or crown, but only a player who remembers the number can get back to it.
- A changed digit can undo a finished game with no notice. With `"follower":3` changed to `"follower":8` in Pip's entry, Pip was back at the drawing, and kept the best stars. README.md excuses this.
- When Chromium was killed a second after Pip was finished, the whole game was lost. It was kept when the browser was killed after eight seconds, or closed at once in the usual way.

### What was tried

The released page was driven in Chromium, by mouse, touch and keys, with the screens and the contrast themes emulated. No real phone, screen reader or other browser was tried.

- The sound, measured as it played, but not listened to: together, in turn, slow, muted and unmuted midway, stopped, cut off by a change of centipede, and after the audio was suspended. The finale's 60 beats were evenly spaced within each round. Nothing clipped, and the loudest sample was 0.96, with three feet on one tick in both fills.
- All 9,999 wild centipedes, called up in the page itself, with a hint on each. None failed, and the slowest step took 0.2 s.
- The keys for holds, threads and Listen, from the lineup, a slider and a button that had gone or been disabled. Ctrl+Shift+Z, Ctrl+Alt+Z and a German Ctrl+Y don't undo, and holding Enter on Start over clears nothing.
- Escape, Undo and a dialog in the middle of a drag, a long press, overlapping taps, and the sliders on replaying takes at their limits.
- Undo with the centipede in view, on five phone screens from 320 by 568 to 844 by 390, and whether the − and + buttons keep still, at widths from 320 to 1,280 px.
- 21 odd saves, with huge numbers, a nest 100,000 deep, a byte order mark and a repeated centipede among them. None crashed the page. Also a damaged save with full storage, storage cleared by another tab, and a wild crown from an older save, which outlasted Start over.

## 2027-01-09, at a41726f

Two bugs, both of which need a damaged save. None was found in ordinary play, or in Undo.

### Bugs

**1. One wrong letter in the save loses every game and star, with no notice.**

- Input: on Pip, draw AB, AC and CD, press Check and shorten C, for three stars. On Mabel, draw AB and AC. In the text under `progress` in local storage, change `"entries"` to `"entrier"`, and reload.
- Right answer: a notice that everything was lost, with the text kept under `progress.unread`. README.md promises both when the list of entries can't be read, and that nothing is dropped as unreadable without a word. The same slip in `"best_stars"` does bring a notice. README.md excuses a save that "can be read as a whole", but both games are still in this text, and neither is read.
- What it did: Pip has no stars, Mabel has no threads, and there's no notice and no `progress.unread`. The next move saves over the text, leaving a copy under `progress.replaced`, which README.md doesn't mention.

**2. A notice that wasn't dismissed can vanish without a word.** This one is minor.

- Input: replace Otto's saved `game` with `"x"`, and reload. The notice says that Otto's game was lost. Leave it up, change the save's `"losses":[{"game":{"band":"otto"}}]` to `"losses":[{"game":{"band":"otto"}},"x"]`, and reload.
- Right answer: the notice still names Otto, or at least says that part of the save couldn't be read. README.md says that it stays through reloads until it's dismissed.
- What it did: it set the text aside as damaged, under `progress.unread.2`, showed no notice, and saved an empty list of losses.

### For the owner to decide

These look deliberate. Each was tried, and each could cost a player something.

- With `"entries":null` in place of the list, every game and star goes with no notice. A test counts this as a forged save that can be read.
- With `"has_crown"` changed to `"has_crowm"`, a centipede that has been started over loses its crown with no notice, since its entry is taken for an older one.
- A save that lacks only its last `}` loses everything, though every entry in it is whole. The notice does say so.
- When two tabs moved in the same millisecond, on different centipedes, one move was lost with no notice in 20 tries of 20. It took a script to time them.

### What was tried

The built page was driven in Chromium, by mouse, touch and keys. The sound wasn't recorded or listened to.

- 42 whole games of random play, about 6,800 moves with Undo and reloads among them, against a model written for this review. They agreed on the beats, the pairs in doubt, what each take settled, which takes fit, the verdicts, the threads, the pauses and the stars, and no hint was wrong.
- All 10,006 centipedes, with the rules built outside the page. They all differ, each has an even roll, and the snails' score, from 1 to 7, is always under par.
- Ctrl+Z from a slider, a switch, the lineup and both dialogs, with Caps Lock and a Russian layout, and Cmd+Z on a pretended Mac.
- Double taps and quick taps on Check, Hint, Undo and a thread's button, on screens from 360 to 1,366 px wide, and odd text in the Wild No. box. Once, on a phone, the second tap on a right Check shortened a pause that had moved under it. That didn't recur in 75 more tries.
- Undo in two tabs, Start over while the other tab finishes, and coming Back to a page whose game has moved on.
- Storage that's full or forbidden, where play goes on and the page says so, and a save with 5,000 finished centipedes, where a move took 0.2 s.
- Three slips at once in a scratch copy, with which `stet prove` still passed: every move gives three best stars, a move saves the game from before it, and another tab's take clears the Undo steps. README.md now says that these are only tested.
