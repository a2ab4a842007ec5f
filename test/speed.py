#!/usr/bin/env python3
"""Times the built page in Chromium, as it opens centipedes with ten feet, gives every hint and undoes them."""
import json

import chromium

MOST_MS = 500

# Wild No. 3 starts with a long notebook that has settled little, since it only holds the tail.
PLAYER = """
const takes = [];
for (let ticks = 1; ticks <= 9; ticks++)
  for (let other = 1; other <= 9; other++) takes.push([{ foot: 8, ticks }, { foot: 9, ticks: other }]);
const game = { takes, drawing: [], is_mapped: false, pauses: [], was_refuted: false, was_hinted: false };
localStorage.progress = JSON.stringify({ entries: [{ level: { wild: 3 }, game, best_stars: 0 }] });

const button = label => [...document.querySelectorAll("button")].find(it => it.textContent.trim() == label);
const caption = () => document.querySelector(".caption").textContent;
const frame = () => new Promise(done => requestAnimationFrame(() => setTimeout(done)));

// The time from a press until the page has been drawn again.
async function press(label) {
  const start = performance.now();
  button(label).click();
  await frame();
  return performance.now() - start;
}

(async () => {
  const times = { opening: [], hint: [], undo: [] };
  async function play(opener) {
    times.opening.push(await press(opener));
    while (!caption().endsWith("Press Check.")) {
      times.hint.push(await press("Hint"));
      if (caption().endsWith("Press Listen.")) await press("Listen");
    }

    while (!button("Undo").disabled) times.undo.push(await press("Undo"));
  }

  await until(() => button("Maestro"));
  await play("Maestro");
  await press("Wild");
  for (const number of [3, 7, 43, 99, 9999]) {
    const field = document.querySelector(".wild input");
    field.value = number;
    field.dispatchEvent(new Event("input", { bubbles: true }));
    await frame();
    await play("Go");
  }

  await fetch("/result", { method: "POST", body: JSON.stringify(times) });
})();
"""

times = json.loads(chromium.run(PLAYER, is_timed=True))
for name, each in times.items():
    print(f"{name}: at most {max(each):.0f} ms, in {len(each)} presses")
    assert max(each) < MOST_MS, f"{name} is too slow"

assert len(times["hint"]) >= 6 * 10, "some centipede wasn't played"
assert len(times["undo"]) >= 6 * 5, "some centipede's threads weren't taken back"
