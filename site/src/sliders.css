.sliders {
  display: flex;
  flex-wrap: wrap;
  align-items: center;
  gap: 0 16px;
  min-height: 54px;
  padding: 4px 12px;
  border-radius: 10px;
  background: #c9adff14;
}
label { flex: 1 1 9rem; gap: 0; margin: 0; font-size: 0.85rem; }
b { color: var(--snail); }
input { width: 100%; }
p { flex: 1 1 11rem; margin: 0; color: var(--faint); font-size: 0.85rem; }
