#!/usr/bin/env python3
"""Puts half a surrogate pair in the save, which a Stet test can't, since no Text can hold one."""
import chromium

FINISH_PIP = 'await draw("AB AC CD"); await press("Check", "Shorten C")'
FINISH_MABEL = 'await draw("AC BD CD DE"); await press("Check", "Lengthen B", "Shorten C", "Shorten C")'
NOTICES = 'texts("[role=alert]").filter(Boolean)'
STARRED = 'texts(".lineup [role=tab]:has(.stars)").map(it => it.replace("\\n", " "))'

with chromium.open_tab() as tab:
    tab.ask(FINISH_PIP + '; await press("Mabel"); await draw("AB")')
    sound = tab.ask("localStorage.progress")
    tab.ask('localStorage.progress = localStorage.progress.replace("was_hinted", "was_\\ud800hinted"); 0')
    tab.reload()
    assert tab.ask(NOTICES) == ["Part of your save couldn’t be read. Pip’s game was lost."], tab.ask(NOTICES)
    assert tab.ask(STARRED) == ["Pip ★★★"]
    tab.ask('await press("Dismiss");' + FINISH_MABEL)
    tab.reload()
    assert tab.ask(NOTICES) == []
    assert tab.ask('texts(".stepper b").join(" ")') == "2 2 4 2 2"
    assert tab.ask(STARRED) == ["Pip ★★★", "Mabel ★★★"]
    assert tab.ask('localStorage["progress.unread"]') == sound.replace("was_hinted", "was_\ufffdhinted", 1)
