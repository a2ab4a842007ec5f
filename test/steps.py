#!/usr/bin/env python3
"""Makes a long run of changes in the built page, in Chromium, and takes every one of them back."""
import chromium

STEPS = 1500

# Waiting for a frame after each of 4,500 clicks would take 75 s, and would hide what a step costs.
# So this waits only for the page to update, and reads nothing that needs a layout, as `texts` and
# `button` do.
STEPPER = """
const threads = () => all(".drawn").map(it => it.textContent).join();

// A browser holds repeated timeouts back by 4 ms, but not messages.
const update = () => new Promise(done => {
  const { port1, port2 } = new MessageChannel();
  port1.onmessage = done;
  port2.postMessage(0);
});

async function changeAndUndo(steps) {
  const letters = [..."ABCDEFGHIJ"].map(name => button(`Thread ${name}`)), undo = button("Undo");
  const shown = [];
  let start = performance.now();
  for (let step = 0; step < steps; step++) {
    shown.push(threads());
    const one = step % 10;
    for (const foot of [one, (one + 1 + (step % 7)) % 10]) await click(letters[foot], update);
  }

  const result = { kinds: new Set(shown).size, undone: 0, change_ms: (performance.now() - start) / steps };
  start = performance.now();
  while (!undo.disabled) {
    await click(undo, update);
    if (threads() !== shown.pop()) break;
    result.undone++;
  }

  result.undo_ms = (performance.now() - start) / steps;
  return result;
}
"""

with chromium.open_tab(STEPPER) as tab:
    result = tab.ask(f'await press("Maestro"); await changeAndUndo({STEPS})')

print(f"a change took {result['change_ms']:.1f} ms and an Undo {result['undo_ms']:.1f} ms, on average")
assert result["kinds"] > 50, "the threads hardly changed"
assert result["undone"] == STEPS, f"only {result['undone']} steps came back"
