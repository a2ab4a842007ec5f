ul { display: grid; gap: 8px; margin: 0 0 6px; padding: 0; list-style: none; }
li, .crown { display: flex; align-items: center; gap: 12px; margin: 0; color: var(--faint); }
.earned, .crowned { color: var(--cream); }
.star :global(svg) { display: block; width: 34px; height: 34px; stroke-width: 1.2; }
.earned :global(svg), .crowned :global(svg) { fill: var(--gold); stroke: var(--gold); }
.crown { margin-bottom: 6px; padding-top: 12px; border-top: 1px solid var(--edge); }
.crown p { margin: 0; font-size: 0.9rem; }

@media (prefers-reduced-motion: no-preference) {
  .earned .star, .crowned .star { animation: spin-in 0.7s ease-out; }
}
@keyframes spin-in { from { scale: 0; rotate: -200deg; } }
@media (forced-colors: active) {
  .earned :global(svg), .crowned :global(svg) { stroke: CanvasText; }
}
