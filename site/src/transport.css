.transport { display: flex; flex-wrap: wrap; align-items: center; gap: 8px 12px; }
.play { min-width: 6.5rem; min-height: 40px; font-size: 1rem; }
label { margin: 0; color: var(--faint); }
