#!/usr/bin/env python3
"""Times the built page in Chromium, as it opens centipedes with ten feet, gives every hint and undoes them."""
import chromium

MOST_MS = 500

# Wild No. 3 starts with a long notebook that has settled little, since it only holds the tail.
LONG_NOTEBOOK = """
const takes = [];
for (let ticks = 1; ticks <= 9; ticks++)
  for (let other = 1; other <= 9; other++) takes.push([{ foot: 8, ticks }, { foot: 9, ticks: other }]);
const game = { takes, drawing: [], is_mapped: false, pauses: [], was_refuted: false, was_hinted: false };
localStorage.progress = JSON.stringify({ entries: [{ level: { wild: 3 }, game, best_stars: 0 }] });
"""

TIMER = """
const times = { opening: [], hint: [], undo: [] };
const caption = () => texts(".caption")[0];

// The time from a press until the page has been drawn again.
async function timed(label) {
  const target = button(label), start = performance.now();
  await click(target);
  return performance.now() - start;
}

async function play(opener) {
  times.opening.push(await timed(opener));
  while (!caption().endsWith("Press Check.")) {
    times.hint.push(await timed("Hint"));
    if (caption().endsWith("Press Listen.")) await press("Listen");
  }

  while (!button("Undo").disabled) times.undo.push(await timed("Undo"));
}
"""

with chromium.open_tab(LONG_NOTEBOOK + TIMER, is_timed=True) as tab:
    times = tab.ask("""
        await play("Maestro");
        await press("Wild");
        for (const number of [3, 7, 43, 99, 9999]) {
          await type(".wild input", number);
          await play("Go");
        }

        times""")

for name, each in times.items():
    print(f"{name}: at most {max(each):.0f} ms, in {len(each)} presses")
    assert max(each) < MOST_MS, f"{name} is too slow"

assert len(times["hint"]) >= 6 * 10, "some centipede wasn't played"
assert len(times["undo"]) >= 6 * 5, "some centipede's threads weren't taken back"
