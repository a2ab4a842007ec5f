.losses { display: flex; align-items: center; gap: 12px; margin: 0; scroll-margin: 8px; }
p { flex: 1; max-width: none; margin: 0; outline: none; }

/* A ring round the words would look like a box to type in, so a bar at the edge shows the focus. */
.losses:has(p:focus-visible) { box-shadow: inset 4px 0 var(--gold); }
@media (forced-colors: active) { p:focus-visible { outline: 2px dotted; } }

/* A long list of names scrolls, so that it can't push the game off the screen. */
p { max-height: 25vh; overflow-y: auto; }
