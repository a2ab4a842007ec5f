#!/usr/bin/env python3
"""Makes a long run of changes in the built page, in Chromium, and takes every one of them back."""
import json

import chromium

STEPS = 1500

PLAYER = """
const button = label => [...document.querySelectorAll("button")].find(it => it.textContent.trim() == label);
const letters = () => document.querySelectorAll(".on-letter");
const threads = () => [...document.querySelectorAll(".drawn")].map(it => it.textContent).join();

async function press(target) {
  target.click();
  await new Promise(done => {
    const { port1, port2 } = new MessageChannel();
    port1.onmessage = done;
    port2.postMessage(0);
  });
}

(async () => {
  await press(await until(() => button("Maestro")));
  await until(() => letters().length == 10);
  const shown = [];
  let start = performance.now();
  for (let step = 0; step < STEPS; step++) {
    shown.push(threads());
    const one = step % 10;
    for (const foot of [one, (one + 1 + (step % 7)) % 10]) await press(letters()[foot]);
  }

  const result = { kinds: new Set(shown).size, undone: 0, change_ms: (performance.now() - start) / STEPS };
  start = performance.now();
  while (!button("Undo").disabled) {
    await press(button("Undo"));
    if (threads() !== shown.pop()) break;
    result.undone++;
  }

  result.undo_ms = (performance.now() - start) / STEPS;
  await fetch("/result", { method: "POST", body: JSON.stringify(result) });
})();
"""

result = json.loads(chromium.run(f"const STEPS = {STEPS};" + PLAYER))
print(f"a change took {result['change_ms']:.1f} ms and an Undo {result['undo_ms']:.1f} ms, on average")
assert result["kinds"] > 50, "the threads hardly changed"
assert result["undone"] == STEPS, f"only {result['undone']} steps came back"
