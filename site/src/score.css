.score { --row: clamp(25px, 170px / var(--feet), 40px); --margin: 3.6rem; font-size: 0.8rem; }
.staff {
  display: grid;
  grid-template-columns: 22px 1fr var(--margin);
  align-items: center;
  gap: 8px;
  height: var(--row);
}
.name {
  border-radius: 50%;
  background: var(--foot);
  color: var(--night);
  line-height: 22px;
  text-align: center;
}

/* Each thing on a track is placed by its tick, --at. A span runs on to the tick --to. */
.track {
  position: relative;
  height: 100%;
  background:
    linear-gradient(#ffffff1c, #ffffff1c) center / 100% 1px no-repeat,
    linear-gradient(90deg, #ffffff12 1px, transparent 1px) 0 0 / calc(100% / var(--ticks)) 100%;
}
.track > * {
  position: absolute;
  top: 50%;
  left: calc(100% * var(--at) / var(--ticks));
  translate: -50% -50%;
}
.track > .span { width: calc(100% * (var(--to) - var(--at)) / var(--ticks)); translate: 0 -50%; }

.ruler { height: 20px; color: var(--faint); font-size: 0.72rem; }
.ruler .track { background: none; }
.ruler span { white-space: nowrap; }
.ruler i {
  top: 100%;
  height: calc(var(--row) * var(--feet));
  translate: -50% 0;
  pointer-events: none;
}
.playhead { z-index: 1; width: 2px; background: var(--gold); box-shadow: 0 0 10px var(--gold); }

.beat { width: 13px; height: 13px; border-radius: 50%; background: var(--foot, var(--cream)); }
.ghost-beat { width: 20px; height: 20px; border: 1.5px solid var(--faint); border-radius: 50%; }
.span { width: 20px; height: 7px; }
.held { background: var(--snail); }
.waited { background: repeating-linear-gradient(120deg, var(--late) 0 4px, transparent 4px 7px); }
.unheard { opacity: 0.4; }

.lateness { color: var(--faint); text-align: right; white-space: nowrap; }
.late { color: var(--late); font-weight: 700; }

.score:has(.stepper) { --margin: 5.4rem; }
.goal { width: 5px; background: #ffc85738; }
.ruler .goal { height: calc(var(--row) * (var(--feet) + 1)); }
.pause { border-radius: 4px; background: var(--foot, var(--cream)); opacity: 0.6; }
.all-feet { border-top: 1px solid var(--edge); color: var(--faint); }

/* A cue drops from the leader's beat, and runs on for as long as the foot waits for someone slower. */
.track > .cue {
  width: calc(100% * (var(--to) - var(--at)) / var(--ticks));
  height: calc(var(--row) * var(--rows));
  border-bottom: 2px dotted var(--foot);
  border-left: 2px dotted var(--foot);
  translate: -1px calc(1px - 100%);
}

.stepper { display: flex; align-items: center; justify-content: space-between; }
.stepper button {
  width: 32px;
  height: calc(var(--row) - 2px);
  min-height: 0;
  max-height: 32px;
  padding: 0;
  border-radius: 7px;
}
.changed b { color: var(--gold); }
.stepper.changed button { border: 1px solid var(--gold); }

.legend {
  display: flex;
  flex-wrap: wrap;
  gap: 4px 16px;
  margin: 0;
  color: var(--faint);
  font-size: 0.78rem;
}
.legend span { display: flex; align-items: center; gap: 6px; }

/* A contrast theme would drop every background, so the marks keep their own hues, darkened on a light
   page. A gap in the page's color sets a beat or a cue apart from the gold line that it's on. */
@media (forced-colors: active) {
  .score, .legend { --lightness: l; --rule: color-mix(in srgb, CanvasText 28%, transparent); }
  .name, .track, .legend i { forced-color-adjust: none; color: CanvasText; }
  .track {
    background-image:
      linear-gradient(var(--rule), var(--rule)),
      linear-gradient(90deg, var(--rule) 1px, transparent 1px);
  }

  .name, i {
    --hue: var(--foot, CanvasText);
    --mark: oklch(from var(--hue) var(--lightness) c h);
  }
  .held { --hue: var(--snail); }
  .waited { --hue: var(--late); }
  .goal { --hue: var(--gold); }

  .name, .beat, .pause, .held, .goal { background: var(--mark); opacity: 1; }
  .name { color: Canvas; }
  .beat { z-index: 1; outline: 1px solid Canvas; }
  .ghost-beat { border-color: CanvasText; }
  .waited { background: repeating-linear-gradient(120deg, var(--mark) 0 4px, Canvas 4px 7px); }
  .unheard { border: 1px solid var(--mark); background: Canvas; }
  .track > .cue {
    border-color: var(--mark);
    background: linear-gradient(90deg, Canvas 2px, transparent 2px) border-box;
  }
  .playhead { background: Highlight; box-shadow: none; }
  .stepper.changed button { border: 3px solid Highlight; }
  .changed b { text-decoration: underline 2px; }
}
@media (forced-colors: active) and (prefers-color-scheme: light) {
  .score, .legend { --lightness: 0.52; }
  .goal { --lightness: 0.6; }
}
