# Reviews

## 2027-01-09, at a41726f

Two bugs, both of which need a damaged save. None was found in ordinary play, or in Undo.

### Bugs

**1. One wrong letter in the save loses every game and star, with no notice.**

- Input: on Pip, draw AB, AC and CD, press Check and shorten C, for three stars. On Mabel, draw AB and AC. In the text under `progress` in local storage, change `"entries"` to `"entrier"`, and reload.
- Right answer: a notice that everything was lost, with the text kept under `progress.unread`. README.md promises both when the list of entries can't be read, and that nothing is dropped as unreadable without a word. The same slip in `"best_stars"` does bring a notice. README.md excuses a save that "can be read as a whole", but both games are still in this text, and neither is read.
- What it did: Pip has no stars, Mabel has no threads, and there's no notice and no `progress.unread`. The next move saves over the text, leaving a copy under `progress.replaced`, which README.md doesn't mention.

**2. A notice that wasn't dismissed can vanish without a word.** This one is minor.

- Input: replace Otto's saved `game` with `"x"`, and reload. The notice says that Otto's game was lost. Leave it up, change the save's `"losses":[{"game":{"band":"otto"}}]` to `"losses":[{"game":{"band":"otto"}},"x"]`, and reload.
- Right answer: the notice still names Otto, or at least says that part of the save couldn't be read. README.md says that it stays through reloads until it's dismissed.
- What it did: it set the text aside as damaged, under `progress.unread.2`, showed no notice, and saved an empty list of losses.

### For the owner to decide

These look deliberate. Each was tried, and each could cost a player something.

- With `"entries":null` in place of the list, every game and star goes with no notice. A test counts this as a forged save that can be read.
- With `"has_crown"` changed to `"has_crowm"`, a centipede that has been started over loses its crown with no notice, since its entry is taken for an older one.
- A save that lacks only its last `}` loses everything, though every entry in it is whole. The notice does say so.
- When two tabs moved in the same millisecond, on different centipedes, one move was lost with no notice in 20 tries of 20. It took a script to time them.

### What was tried

The built page was driven in Chromium, by mouse, touch and keys. The sound wasn't recorded or listened to.

- 42 whole games of random play, about 6,800 moves with Undo and reloads among them, against a model written for this review. They agreed on the beats, the pairs in doubt, what each take settled, which takes fit, the verdicts, the threads, the pauses and the stars, and no hint was wrong.
- All 10,006 centipedes, with the rules built outside the page. They all differ, each has an even roll, and the snails' score, from 1 to 7, is always under par.
- Ctrl+Z from a slider, a switch, the lineup and both dialogs, with Caps Lock and a Russian layout, and Cmd+Z on a pretended Mac.
- Double taps and quick taps on Check, Hint, Undo and a thread's button, on screens from 360 to 1,366 px wide, and odd text in the Wild No. box. Once, on a phone, the second tap on a right Check shortened a pause that had moved under it. That didn't recur in 75 more tries.
- Undo in two tabs, Start over while the other tab finishes, and coming Back to a page whose game has moved on.
- Storage that's full or forbidden, where play goes on and the page says so, and a save with 5,000 finished centipedes, where a move took 0.2 s.
- Three slips at once in a scratch copy, with which `stet prove` still passed: every move gives three best stars, a move saves the game from before it, and another tab's take clears the Undo steps. README.md now says that these are only tested.
