#!/usr/bin/env python3
"""Checks that pressing − or + leaves those buttons where they are, in Chromium with larger text."""
import time

import chromium

OPEN_WILD = """
await press("Wild");
await type(".wild input", 1007);
await press("Go");
await draw("AC AD CD BE DE BF BG DG BH CH BI CI HI CJ FJ");
await press("Check");
"""

# Copies of the page are kept from before and after each press, to be laid out on every screen.
RECORDER = """
const presses = [];
const copy = () => all("main")[0].cloneNode(true);

async function record(...labels) {
  for (const label of labels) {
    const before = copy(), caption = texts(".caption")[0];
    if (button(label).disabled) throw Error(`${label} is disabled`);
    await press(label);
    if (/^(Shorten|Lengthen)/.test(label)) presses.push([`${label} after "${caption}"`, before, copy()]);
  }
}

// The page's size counts too, since it may be scrolled to its end.
function places(main) {
  all("main")[0].replaceWith(main);
  const boxes = all(".stepper button").map(it => it.getBoundingClientRect());
  const { scrollWidth, scrollHeight } = document.documentElement;
  return JSON.stringify([boxes.map(it => [it.x + scrollX, it.y + scrollY, it.width, it.height]), scrollWidth, scrollHeight]);
}

const jumps = () => presses.filter(([_, before, after]) => places(before) != places(after)).map(it => it[0]);
"""

# Between them, these press after every caption, while the fill plays, and into gaps of two digits.
PRESSES = OPEN_WILD + """
await record("Lengthen B", "Lengthen C", "Lengthen E", "Undo", "Lengthen E", "Put pauses back", "Undo", "Shorten E");
await record("Put pauses back", "Hint", "Lengthen B", "Listen", "Shorten B", "Pip");
await draw("AB AC CD");
await record("Check", "Lengthen D", "Shorten D", "Mabel");
await draw("AB AC BD CD DE");
await press("Check", ...Array(7).fill("Lengthen B"));
await record("Lengthen B");
"""


def set_screen(tab, width, font_size, is_phone):
    tab.send("Emulation.setDeviceMetricsOverride", width=width, height=800, deviceScaleFactor=1, mobile=is_phone)
    tab.send("Emulation.setTouchEmulationEnabled", enabled=is_phone)
    tab.send("Page.setFontSizes", fontSizes={"standard": font_size})


def tap_twice(tab, width):
    set_screen(tab, width, 20, True)
    tab.start_afresh()
    assert tab.ask("getComputedStyle(document.documentElement).fontSize") == "20px"
    point = tab.ask(OPEN_WILD + """
        button("Lengthen B").scrollIntoView({ block: "center", behavior: "instant" });
        await frame();
        const box = button("Lengthen B").getBoundingClientRect();
        ({ x: box.x + box.width / 2, y: box.y + box.height / 2 })""")
    for _ in range(2):
        tab.send("Input.dispatchTouchEvent", type="touchStart", touchPoints=[point])
        tab.send("Input.dispatchTouchEvent", type="touchEnd", touchPoints=[])
        time.sleep(0.6)

    pauses = tab.ask('await frame(); texts(".stepper b").join(" ")')
    assert pauses == "4 4 2 2 3 8 8 3 8 9", f"at {width} px, the pauses are {pauses}"
    assert tab.ask('texts(".tally")[0]').startswith("1 of")


def jumps_on(tab, screens):
    jumps = []
    for width, font_size in screens:
        set_screen(tab, width, font_size, width < 700)
        jumps += [f"{width} px, font {font_size} px: {press}" for press in tab.ask("jumps()")]

    return jumps


def press_while_scrolling(tab):
    """A browser scrolls by itself to follow whatever moves at the top of the window."""
    set_screen(tab, 320, 24, True)
    tab.start_afresh()
    moved = tab.ask(OPEN_WILD + """
        await press("Lengthen B", "Lengthen C");
        const moved = [], place = () => button("Lengthen E").getBoundingClientRect().y;
        for (let top = 0; place() > 0; top += 25) {
          scrollTo({ top, behavior: "instant" });
          await frame();
          for (const label of ["Lengthen E", "Shorten E"]) {
            const before = place();
            await press(label);
            if (place() != before) moved.push(top);
          }
        }

        moved""")
    assert not moved, f"the buttons moved with the page scrolled to {moved}"


with chromium.open_tab(RECORDER) as tab:
    for width in [384, 640]:
        tap_twice(tab, width)

    press_while_scrolling(tab)
    tab.start_afresh()
    tab.ask(PRESSES)
    screens = [(width, size) for size in range(16, 25, 2) for width in [320, *range(274 + 4 * size, 1280, 60), 1280]]
    jumps = jumps_on(tab, screens)

    # In a wider font, these widths are where the row of Listen or Stop is about to wrap.
    tab.ask('document.documentElement.style.cssText = "--font-sans: DejaVu Sans; --font-heading: DejaVu Serif"')
    jumps += jumps_on(tab, [(404, 16), (840, 21), (570, 24)])
    assert not jumps, f"{len(jumps)} presses moved the buttons:\n" + "\n".join(jumps)
