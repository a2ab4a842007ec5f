.under-stage { display: flex; align-items: center; gap: 8px; }
button { flex: none; }
.caption {
  display: grid;
  flex: 1;
  place-items: center;
  min-height: 1.9em;
  max-width: none;
  margin: 0;
  font: italic 1.1rem / 1.25 var(--font-heading);
  text-align: center;
}
.wrong { color: var(--late); }

/* The words are centered in the room that's kept, so the browser mustn't scroll to follow them. */
.caption > span { grid-area: 1 / 1; overflow-anchor: none; }
.room { visibility: hidden; }
.room::before { content: attr(data-text); }

/* At the usual size there's room for the longest line, so the controls below don't jump. */
@media (max-width: 1100px) { .caption { min-height: 2.5em; } }
@media (max-width: 600px) {
  .caption { min-height: 3.75em; font-size: 1rem; }
  button { flex-direction: column; gap: 0; min-height: 48px; padding: 4px 8px; font-size: 0.8rem; }
}
@media (max-width: 380px) { .caption { min-height: 5em; } }
