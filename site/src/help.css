h2 { outline: none; }
p, ol, details { margin-block: 0 12px; }
li { margin-block: 8px; }
b { color: var(--gold); }
