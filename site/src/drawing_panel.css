.panel-title { gap: 6px; }
.panel-title h2 { flex: 1; }
.panel-title button { flex: none; }
.links {
  display: flex;
  flex-wrap: wrap;
  align-content: start;
  gap: 6px;
  min-height: 74px;
  padding-bottom: 12px;
  border-bottom: 1px solid var(--edge);
  outline: none;
}
.drawn { border-radius: 99px; }
p { margin: 0; color: var(--faint); font-size: 0.85rem; }
