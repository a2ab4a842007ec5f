p { margin: 0; color: var(--faint); font-size: 0.9rem; }
.gaps { display: flex; gap: 5px; margin: 4px 0; padding: 0; list-style: none; }
.gaps li {
  flex: 0 1 44px;
  margin: 0;
  border-radius: 8px;
  background: #ffc8571f;
  color: var(--gold);
  font-size: 1.25rem;
  font-weight: 700;
  line-height: 40px;
  text-align: center;
}
