#!/usr/bin/env python3
"""Looks at the built page's pixels in Chromium's contrast themes, dark and light."""
import chromium

THEMES = ["dark", "light"]

# The least contrast for a mark and for text, by WCAG.
PLAIN, READABLE = 3, 4.5

VIEWER = """
const pictures = {};

async function keep(name, png) {
  const image = await createImageBitmap(new Blob([Uint8Array.from(atob(png), it => it.charCodeAt(0))]));
  const canvas = new OffscreenCanvas(image.width, image.height).getContext("2d");
  canvas.drawImage(image, 0, 0);
  pictures[name] = canvas.getImageData(0, 0, image.width, image.height);
}

function light(name, x, y) {
  const { data, width } = pictures[name], at = 4 * (Math.floor(y) * width + Math.floor(x));
  const linear = it => it <= 10 ? it / 3295 : ((it / 255 + 0.055) / 1.055) ** 2.4;
  return 0.05 + 0.2126 * linear(data[at]) + 0.7152 * linear(data[at + 1]) + 0.0722 * linear(data[at + 2]);
}

const contrast = (...lights) => Math.max(...lights) / Math.min(...lights);
const ink = (x, y) => contrast(light("page", x, y), light("page", 1, 1));

function points(box) {
  const found = [];
  for (let x = box.left; x < box.right; x++) for (let y = box.top; y < box.bottom; y++) found.push([x, y]);
  return found;
}

// The contrast at a tick of one row of the score, some pixels across and down from its middle.
function inkAt(row, tick, across = 0, down = 0) {
  const box = all(".staff:not(.ruler) .track")[row].getBoundingClientRect();
  const ticks = all(".score")[0].style.getPropertyValue("--ticks");
  return ink(box.left + box.width * tick / ticks + across, box.top + box.height / 2 + down);
}

const mostInk = element => Math.max(...points(element.getBoundingClientRect()).map(it => ink(...it)));
const spread = box => contrast(...points(box).map(it => light("page", ...it)));

// Each piece of text, with the contrast in its own box.
function lines(selector) {
  const nodes = all(selector).flatMap(it => [...it.childNodes]).filter(it => it.nodeType == 3 && it.data.trim());
  return nodes.flatMap(node => {
    const range = new Range();
    range.selectNode(node);
    return [...range.getClientRects()].filter(box => box.width > 1).map(box => [node.data, spread(box)]);
  });
}

const sheet = new CSSStyleSheet();
document.adoptedStyleSheets = [sheet];
const restyle = rules => sheet.replaceSync(`* { transition: none !important } ${rules}`);
const kindOf = element => [element.tagName, ...element.classList].filter(it => !it.startsWith("foot-")).join(".");
const shapes = () => all(".score *, .legend *").filter(it => !it.textContent);

// The most that the two pictures differ in an element's box.
const difference = element =>
  Math.max(...points(element.getBoundingClientRect()).map(at => contrast(light("page", ...at), light("without", ...at))));
"""

# A take, one that's still playing, the tuning of ten feet, and a finish.
SCENES = [
    'await draw("AB"); await press("Mute", "Hold C", "Listen", "Stop")',
    'await draw("AB AC CD"); await press("Hold A", "Hold B", "Listen")',
    'await press("Maestro"); await draw("BC AD BD AE BF EF CG CH FH DI GI HJ"); await press("Check", "Lengthen B", "Listen")',
    'await draw("AB AC CD"); await press("Check", "Hint")',
]


def set_theme(tab, theme):
    features = {"prefers-reduced-motion": "reduce"}
    if theme:
        features |= {"forced-colors": "active", "prefers-color-scheme": theme}
    tab.send("Emulation.setEmulatedMedia", features=[{"name": name, "value": value} for name, value in features.items()])


def look(tab, name="page"):
    png = tab.send("Page.captureScreenshot", optimizeForSpeed=True)["data"]
    tab.ask(f'await keep("{name}", "{png}")')


def play(tab, moves):
    tab.start_afresh()
    tab.ask(moves)


def marked(tab, row, ticks, *offset):
    return [tick for tick in ticks if tab.ask(f"inkAt({row}, {tick}, ...{list(offset)})") >= PLAIN]


def check_take(tab):
    play(tab, 'await press("Hold C"); await type(".sliders input", 3); await press("Listen", "Stop")')
    look(tab)
    for row, (original, now) in enumerate([(2, 2), (4, 4), (7, 10), (9, 12)]):
        assert any(marked(tab, row, [original], 3, down) for down in (-10, -9)), f"row {row} has no ring"
        assert marked(tab, row, range(1, 19), 3, 4) == [now], f"row {row} has no beat"

    assert all(tab.ask(f"inkAt(2, 8.5, {across})") >= PLAIN for across in range(14)), "the hold isn't solid"
    wait = [tab.ask(f"inkAt(3, 10.5, {across}, 2)") >= PLAIN for across in range(-7, 7)]
    assert any(wait) and not all(wait), "the wait isn't striped"
    assert [it >= PLAIN for it in tab.ask('all(".legend i").map(mostInk)')] == [True] * 4, "the key lacks a mark"
    lines = tab.ask('lines(".take[aria-current=true] *")')
    assert lines[0][0] == "Held C by 3" and all(it >= READABLE for _, it in lines), lines


def check_tuning(tab):
    play(tab, 'await draw("AB AC CD"); await press("Check", "Stop")')
    look(tab)
    wide = set(marked(tab, 4, range(1, 12), -1, 14)) & set(marked(tab, 4, range(1, 12), 1, 14))
    assert wide == {2, 4, 6, 8}, f"the gold lines are on {wide}"
    for row, (cue, now) in enumerate([(0, 2), (2, 4), (2, 7), (7, 9)]):
        halves = [tick + 0.5 for tick in range(11)]
        assert marked(tab, row, halves, 0, 2) == halves[cue:now], f"row {row} has no pause"
        assert marked(tab, row, range(1, 12), 4, 3)[-1] == now, f"row {row} has no beat"

    assert marked(tab, 4, range(1, 12), 4, 3) == [2, 4, 7, 9], "the last row lacks a beat"


def painted(tab):
    """How plain each shape in the score is, by kind, as found by hiding that kind."""
    look(tab)
    found = {}
    for kind in tab.ask("[...new Set(shapes().map(kindOf))]"):
        tab.ask(f'restyle("{kind} {{ visibility: hidden }} {kind} > * {{ visibility: visible }}")')
        look(tab, "without")
        found[kind] = tab.ask(f'restyle(""); shapes().filter(it => kindOf(it) == "{kind}").map(difference)')

    return found


def faults_in(tab, moves):
    """Whatever shows in the ordinary look, and is lost or faint in a contrast theme."""
    set_theme(tab, None)

    # A copy of the page keeps still while the fill plays, and its playhead goes to the same place each time.
    play(tab, moves + """;
        const [main] = all("main");
        main.replaceWith(main.cloneNode(true));
        all(".playhead")[0]?.style.setProperty("--at", 0.5);
        restyle("")""")
    ordinary = painted(tab)
    for theme in THEMES:
        set_theme(tab, theme)
        for kind, contrasts in painted(tab).items():
            # The grid is only a guide, which mustn't be taken for the gold lines.
            least = 1.5 if "track" in kind else PLAIN
            if any(before > 1 and now < least for before, now in zip(ordinary[kind], contrasts)):
                yield f"{theme}: {kind}"

        # A theme has its own faint color for what's disabled, and the stage keeps its ordinary look.
        for text, contrast in tab.ask('lines("main :not(:disabled, :disabled *, .stage *)")'):
            if contrast < READABLE:
                yield f"{theme}: {text}"

        icons = 'all("main svg:not(:disabled *, .stage *)").map(it => [kindOf(it.parentNode), spread(it.getBoundingClientRect())])'
        yield from (f"{theme}: the icon in {owner}" for owner, contrast in tab.ask(icons) if contrast < PLAIN)
        for state in ["changed", "unheard"]:
            if tab.ask(f'window.shown = all(".score .{state}")[0]; shown?.classList.toggle("{state}")') is not None:
                look(tab, "without")
                tab.ask(f'shown.classList.add("{state}")')
                if tab.ask("difference(shown)") < PLAIN:
                    yield f"{theme}: what's {state} looks like what isn't"


with chromium.open_tab(VIEWER) as tab:
    tab.send("Emulation.setDeviceMetricsOverride", width=1000, height=1000, deviceScaleFactor=1, mobile=False)
    faults = {fault for moves in SCENES for fault in faults_in(tab, moves)}
    assert not faults, "\n".join(sorted(faults))
    for theme in THEMES:
        print(f"Pip, in the {theme} theme")
        set_theme(tab, theme)
        check_take(tab)
        check_tuning(tab)
