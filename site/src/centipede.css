.skin {
  fill: oklch(75% 0.15 var(--skin-hue));
  stroke: oklch(32% 0.08 var(--skin-hue));
  stroke-width: 3;
}
.skin.darker { fill: oklch(68% 0.15 var(--skin-hue)); }
.feeler, .line, .leg, .shine, .whorl, .hoop { fill: none; stroke-linecap: round; }
.feeler { stroke: oklch(75% 0.15 var(--skin-hue)); stroke-width: 5; }
.line { stroke: #4a1a12; stroke-width: 3.5; }
.leg { stroke: oklch(80% 0.12 var(--skin-hue)); stroke-width: 8; }
.shine { stroke: oklch(93% 0.06 var(--skin-hue)); stroke-width: 4; opacity: 0.55; }
.bobble { fill: var(--gold); }
.spot { fill: var(--foot); stroke: oklch(32% 0.08 var(--skin-hue)); stroke-width: 3; }
.letter { fill: var(--night); font-size: 22px; font-weight: 800; text-anchor: middle; }
.boot, .barrel { fill: var(--foot); }
.hoop { stroke: #0c1c1f55; stroke-width: 3; }
.drumhead { fill: var(--cream); stroke: #8a6a48; stroke-width: 3; }
.ripple { fill: #fff6; stroke: var(--foot); stroke-width: 5; }
.shell-back { fill: var(--snail); stroke: #4d3583; stroke-width: 2; }
.whorl { stroke: #4d3583; stroke-width: 2; }

@media (prefers-reduced-motion: no-preference) {
  .head { animation: sway 3s ease-in-out infinite alternate; }
  .head.happy { animation-duration: 0.4s; }
  .eye { transform-origin: 0 -12px; animation: blink 5s infinite; }
  .snail { animation: land 0.25s ease-out; }
}

@keyframes sway { from { rotate: -3deg; } to { rotate: 4deg; } }
@keyframes blink { 0%, 94%, 100% { scale: 1 1; } 97% { scale: 1 0.1; } }
@keyframes land { from { translate: 0 -24px; } }
