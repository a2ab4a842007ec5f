.thread, .loose, .picked {
  fill: none;
  stroke: var(--foot);
  stroke-width: 3.5;
  stroke-linecap: round;
}
.idle { stroke-dasharray: 1 9; opacity: 0.5; }
.loose { stroke: var(--gold); }
.picked { stroke: white; stroke-width: 6; }
.arrowhead { fill: var(--foot); }
