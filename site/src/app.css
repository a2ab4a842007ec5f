main, .game {
  display: grid;
  grid-template-columns: minmax(0, 1fr);
  gap: 8px;
  margin: 0;
  padding: 0;
}
main { max-width: 1320px; margin-inline: auto; padding: 12px 20px 32px; }
header { display: flex; flex-wrap: wrap; align-items: center; gap: 4px 16px; }
h1 { margin: 0 auto 0 0; font-size: clamp(1.15rem, 4.6vw, 1.7rem); }
h1 em { color: var(--gold); }
.toolbar { display: flex; gap: 6px; }
.desk { display: grid; grid-template-columns: minmax(0, 1fr) minmax(320px, 36%); gap: 10px; }

@media (max-width: 820px) { .desk { grid-template-columns: minmax(0, 1fr); } }
@media (max-width: 600px) { main { padding-inline: 8px; } }
@media (forced-colors: active) {
  .toolbar .icon[aria-pressed="true"]:enabled { background: Highlight; color: HighlightText; }
}
