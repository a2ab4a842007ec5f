.doubt { margin: -6px 0 0; color: var(--snail); font-size: 0.9rem; font-weight: 700; }
.settled { color: var(--good); }
ol {
  display: grid;
  gap: 6px;
  max-height: 300px;
  margin: -3px;
  padding: 3px;
  overflow-y: auto;
  list-style: none;
}
li { margin: 0; }
.take {
  display: flex;
  flex-wrap: wrap;
  justify-content: space-between;
  gap: 1px 12px;
  width: 100%;
  padding: 7px 10px;
  border: 1px solid transparent;
  border-radius: 10px;
  background: #ffffff0a;
  font-size: 0.82rem;
  text-align: left;
}
.take:hover { background: #ffffff17; }
.take[aria-current="true"] { border-color: var(--snail); }
.outcome { color: var(--faint); }
.worth { flex-basis: 100%; color: var(--snail); }
.fit { display: flex; flex-basis: 100%; align-items: center; gap: 5px; color: var(--good); }
.objection { color: var(--late); }

/* A contrast theme leaves the colors of whatever is chosen to the page. */
@media (forced-colors: active) {
  .take[aria-current="true"] { border-color: Highlight; background: Highlight; }
  .take[aria-current="true"] * { color: HighlightText; }
}
