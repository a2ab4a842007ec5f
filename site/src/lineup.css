.lineup { gap: 2px; max-width: 100%; margin: 0; overflow-x: auto; border: 0; box-shadow: none; }
.lineup :global([role="tab"]) {
  display: grid;
  flex: none;
  grid-template-columns: auto auto;
  place-content: center;
  place-items: center;
  gap: 0;
  height: 40px;
  padding: 0 11px;
  border: 0;
  border-radius: 10px;
  box-shadow: none;
  color: var(--faint);
  line-height: 1.15;
}
.lineup :global([aria-selected="true"]) { background: var(--edge); color: var(--cream); }
span:first-child, .stars:last-child { grid-column: span 2; }
.stars, .coronet { color: var(--gold); font-size: 0.7rem; }
.stars:not(:last-child) { justify-self: end; }
.coronet { justify-self: start; margin-inline-start: 2px; }
.coronet :global(svg) { display: block; width: 12px; height: 12px; fill: var(--gold); }

.wild, .wild label {
  display: flex;
  flex-direction: row;
  align-items: center;
  justify-content: center;
  gap: 8px;
  max-width: none;
  margin: 0;
}
.wild { flex-wrap: wrap; }
.wild input { background: var(--panel); width: 5rem; }

@media (max-width: 1060px) { .lineup { order: 1; flex-basis: 100%; } }
@media (max-width: 600px) { .lineup { display: grid; grid-template-columns: repeat(4, 1fr); } }
