#!/usr/bin/env python3
"""Puts half a surrogate pair in the save, which a Stet test can't, since no Text can hold one."""
import json
import re

import chromium

FINISH_PIP = 'await draw("AB AC CD"); await press("Check", "Shorten C")'
FINISH_MABEL = 'await draw("AC BD CD DE"); await press("Check", "Lengthen B", "Shorten C", "Shorten C")'
NOTICES = 'texts("[role=alert]").filter(Boolean)'
STARRED = 'texts(".lineup [role=tab]:has(.stars)").map(it => it.replace("\\n", " "))'

with chromium.open_tab() as tab:
    tab.ask(FINISH_PIP + '; await press("Mabel"); await draw("AB")')
    sound = tab.ask("localStorage.progress")
    tab.ask('localStorage.progress = localStorage.progress.replace("was_hinted", "was_\\ud800hinted"); 0')
    tab.reload()
    assert tab.ask(NOTICES) == ["Part of your save couldn’t be read. Pip’s game was lost."], tab.ask(NOTICES)
    assert tab.ask(STARRED) == ["Pip ★★★"]
    tab.ask('await press("Dismiss");' + FINISH_MABEL)
    tab.reload()
    assert tab.ask(NOTICES) == []
    assert tab.ask('texts(".stepper b").join(" ")') == "2 2 4 2 2"
    assert tab.ask(STARRED) == ["Pip ★★★", "Mabel ★★★"]
    assert tab.ask('localStorage["progress.unread"]') == sound.replace("was_hinted", "was_\ufffdhinted", 1)

    def after_damage(at, character, is_reloaded):
        """What's told and saved after a move on Otto, in a save with one more character."""
        tab.ask(f"localStorage.clear(); localStorage.progress = {json.dumps(sound)}")
        if not is_reloaded:
            tab.reload()
        tab.ask(f"localStorage.progress = {json.dumps(sound[:at] + character + sound[at:])}; 0")
        if is_reloaded:
            tab.reload()
        tab.ask('await press("Otto"); await draw("EF")')
        assert '"leader":4,"follower":5' in tab.ask("localStorage.progress"), (sound[:at], character)
        return tab.ask(NOTICES), tab.ask("localStorage.progress"), tab.ask("Object.keys(localStorage).sort()")

    # Wherever half a pair is, it costs what a wrong letter would there, and the next move is saved.
    # The places are in each different name or word of the save, and outside them all.
    places = [sound.index(word) + 2 for word in dict.fromkeys(re.findall(r'"\w+"', sound))] + [0, len(sound)]
    for number, at in enumerate(places):
        is_reloaded = number % 3 > 0
        expected = after_damage(at, "x", is_reloaded)
        for half in ["\ud800\udfff"[number % 2], "\\ud800"]:
            found = after_damage(at, half, is_reloaded)
            assert found == expected, (sound[:at], half, found, expected)
