.losses { display: flex; align-items: center; gap: 12px; margin: 0; scroll-margin: 8px; }
p { flex: 1; max-width: none; margin: 0; border-radius: 2px; outline-offset: 5px; }

/* A long list of names scrolls, so that it can't push the game off the screen. */
p { max-height: 25vh; overflow-y: auto; }
