.transport { display: flex; flex-wrap: wrap; align-items: center; gap: 8px 12px; }

/* With no padding, Listen and Stop both fit this width in a wide font, so the row wraps alike. */
.play { min-width: 6.5rem; min-height: 40px; padding-inline: 0; font-size: 1rem; }
label { margin: 0; color: var(--faint); }
