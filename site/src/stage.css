.stage {
  position: relative;
  overflow: hidden;
  border: 1px solid var(--edge);
  border-radius: 16px;
  background:
    radial-gradient(ellipse 75% 17% at 50% 102%, #3b6244 0, #24452f 98%, transparent 100%),
    radial-gradient(ellipse 45% 90% at 50% 75%, #ffd98a2b, transparent),
    url(/grass.svg) bottom left / auto 75% repeat-x,
    linear-gradient(#0e2430, #14383a);
}

.picture {
  position: relative;
  max-width: calc(var(--aspect) * clamp(230px, 35vh, 380px));
  margin-inline: auto;
  user-select: none;
  -webkit-user-select: none;
}
svg { display: block; width: 100%; }

.buttons { position: absolute; top: 37%; bottom: 2%; translate: -50%; }
.buttons button {
  position: absolute;
  left: 0;
  width: 100%;
  min-height: 0;
  padding: 0;
  border-radius: 14px;
  background: none;
}
.on-letter { top: 0; height: 36%; cursor: crosshair; touch-action: none; }
.on-drum { top: 36%; height: 64%; cursor: pointer; }
@media (hover: hover) { .buttons button:hover { background: #ffffff1a; } }

.firefly {
  position: absolute;
  width: 4px;
  height: 4px;
  border-radius: 50%;
  background: #f4ffb0;
  box-shadow: 0 0 10px 3px #d9f56b88;
  opacity: 0.4;
}
@media (prefers-reduced-motion: no-preference) {
  .firefly { animation: drift 6s ease-in-out infinite alternate; }
}
@keyframes drift { from { opacity: 0.05; } to { opacity: 0.7; translate: 18px -14px; } }

.confetti {
  position: absolute;
  top: -16px;
  width: 7px;
  height: 12px;
  border-radius: 2px;
  background: var(--foot);
}
@media (prefers-reduced-motion: no-preference) {
  .confetti { animation: flutter 2.6s linear infinite; }
}
@keyframes flutter { to { transform: translate(30px, 420px) rotate3d(1, 1, 1, 900deg); } }
