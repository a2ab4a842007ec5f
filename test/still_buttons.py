#!/usr/bin/env python3
"""Checks that pressing − or + leaves those buttons where they are, in Chromium with larger text."""
import time

import chromium

OPEN_WILD = """
await press("Wild");
await type(".wild input", 1007);
await press("Go");
await draw("AC AD CD BE DE BF BG DG BH CH BI CI HI CJ FJ");
await press("Check");
"""


def set_screen(tab, width, font_size, is_phone):
    tab.send("Emulation.setDeviceMetricsOverride", width=width, height=800, deviceScaleFactor=1, mobile=is_phone)
    tab.send("Emulation.setTouchEmulationEnabled", enabled=is_phone)
    tab.send("Page.setFontSizes", fontSizes={"standard": font_size})


def tap_twice(tab, width):
    set_screen(tab, width, 20, True)
    tab.start_afresh()
    assert tab.ask("getComputedStyle(document.documentElement).fontSize") == "20px"
    point = tab.ask(OPEN_WILD + """
        button("Lengthen B").scrollIntoView({ block: "center", behavior: "instant" });
        await frame();
        const box = button("Lengthen B").getBoundingClientRect();
        ({ x: box.x + box.width / 2, y: box.y + box.height / 2 })""")
    for _ in range(2):
        tab.send("Input.dispatchTouchEvent", type="touchStart", touchPoints=[point])
        tab.send("Input.dispatchTouchEvent", type="touchEnd", touchPoints=[])
        time.sleep(0.6)

    pauses = tab.ask('await frame(); texts(".stepper b").join(" ")')
    assert pauses == "4 4 2 2 3 8 8 3 8 9", f"at {width} px, the pauses are {pauses}"
    assert tab.ask('texts(".tally")[0]').startswith("1 of")


with chromium.open_tab() as tab:
    for width in [384, 640]:
        tap_twice(tab, width)
