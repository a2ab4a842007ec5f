ul { display: grid; gap: 8px; margin: 0 0 6px; padding: 0; list-style: none; }
li { display: flex; align-items: center; gap: 12px; margin: 0; color: var(--faint); }
.earned { color: var(--cream); }
.star :global(svg) { display: block; width: 34px; height: 34px; stroke-width: 1.2; }
.earned :global(svg) { fill: var(--gold); stroke: var(--gold); }

@media (prefers-reduced-motion: no-preference) {
  .earned .star { animation: spin-in 0.7s ease-out; }
}
@keyframes spin-in { from { scale: 0; rotate: -200deg; } }
