@import "stet/look";

@palette { color: #ffc857 }

:root {
  --font-heading: "Iowan Old Style", "Palatino Linotype", Palatino, Georgia, serif;
  --radius: 10px;
  --night: #0c1c1f;
  --panel: #142b2d;
  --edge: #2b4a49;
  --cream: #fbf1dc;
  --faint: #a5bfb7;
  --gold: #ffc857;
  --late: #ff8f7a;
  --snail: #c9adff;
  --good: #8fe3a4;
}

main.dark { background: none; color: inherit; }
html, body { background: var(--night); color: var(--cream); }
h1, h2 { font-family: var(--font-heading); }

button:not(.plain, .primary, .danger, [role="tab"]) {
  background: #ffffff17;
  color: var(--cream);
}
button:not(.plain, .primary, .danger, [role="tab"]):enabled:hover { background: #ffffff2b; }
button.primary { background: var(--gold); color: var(--night); font-weight: 700; }
dialog { background: var(--panel); color: var(--cream); }

.panel {
  display: flex;
  flex-direction: column;
  gap: 10px;
  padding: 12px 14px;
  border: 1px solid var(--edge);
  border-radius: 16px;
  background: var(--panel);
  outline: none;
}
.panel-title { display: flex; align-items: center; justify-content: space-between; gap: 12px; }
.panel-title h2 { margin: 0; font-size: 1.25rem; }
.tally { color: var(--faint); font-size: 0.85rem; }

/* A foot has the same color on its boot, on its drum and in the score. */
.foot-0 { --foot: #ff8a80; }
.foot-1 { --foot: #ffd166; }
.foot-2 { --foot: #7fdc9c; }
.foot-3 { --foot: #6ec6ff; }
.foot-4 { --foot: #f6a0e0; }
.foot-5 { --foot: #c8e86a; }
.foot-6 { --foot: #5fe0d6; }
.foot-7 { --foot: #ffab66; }
.foot-8 { --foot: #a3b1ff; }
.foot-9 { --foot: #e9dcc3; }
