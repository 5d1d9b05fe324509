.map { display: grid; gap: 0.4rem; }
.plot { display: grid; grid-template: "speeds frame" auto ". angles" 1.3rem / 2.2rem minmax(0, 1fr); }

.speeds, .angles { position: relative; color: var(--muted-foreground); font-size: 0.78rem; line-height: 1; }
.speeds { grid-area: speeds; }
.speeds > * { position: absolute; right: 0.4rem; font-weight: normal; }
.speeds span { translate: 0 -50%; }
.angles { grid-area: angles; }
.angles span { position: absolute; top: 0.35rem; translate: -50% 0; }

.frame {
  position: relative;
  grid-area: frame;
  aspect-ratio: 1;
  overflow: hidden;
  border-radius: 6px;
  outline: 1px solid var(--line);
  background: var(--sky);
}

canvas { position: absolute; inset: 0; width: 100%; height: 100%; cursor: crosshair; touch-action: pan-y; }
canvas:focus-visible { outline-offset: -2px; }
canvas.zoomed { touch-action: none; }
canvas.over-dot { cursor: pointer; }

.marker, .welcome, .readout { position: absolute; pointer-events: none; }
.marker { width: 14px; height: 14px; translate: -50% -50%; border-radius: 50%; }
.hovered { border: 2px solid white; box-shadow: 0 0 0 2px var(--sky); }
.ghost-mark { width: 20px; height: 20px; border: 2px solid white; border-radius: 0; outline: 1.5px solid var(--sky); rotate: 45deg; }
.dancing { border: 2px dashed white; background: var(--sky); }

/* Four ticks, which leave the dot between them in view. */
.crosshair {
  --ticks: white 8px, transparent 0 26px, white 0;
  width: 34px;
  height: 34px;
  background:
    linear-gradient(to right, var(--ticks)) center / 100% 2px no-repeat,
    linear-gradient(to bottom, var(--ticks)) center / 2px 100% no-repeat,
    radial-gradient(transparent 7px, rgb(var(--sky-rgb) / calc(192 / 255)) 8px);
}

.welcome { inset: 28% 14% auto; color: var(--muted-foreground); text-align: center; text-wrap: balance; }
.readout { top: 0.4rem; left: 0.4rem; margin-right: 0.4rem; padding: 0.15rem 0.5rem; border-radius: 6px; background: rgb(var(--sky-rgb) / calc(224 / 255)); font-variant-numeric: tabular-nums; }

/* The zoom buttons sit in the legend's empty corner, where they hide no dots. */
.key { position: relative; padding-bottom: 0.9rem; }
.key > :global(:not(ul)) { right: 0; bottom: 0; }

.legend { display: grid; grid-template-columns: repeat(3, 1fr); gap: 0.15rem 0.4rem; margin: 0; padding: 0; white-space: nowrap; font-size: 0.9rem; list-style: none; }
.legend li { display: flex; gap: 0.35rem; align-items: center; margin: 0; font-variant-numeric: tabular-nums; }

@media (max-width: 26rem) {
  .legend { grid-template-columns: 1fr 1fr; font-size: 0.8rem; }
  .heading > :global(*) { flex: none; }
  #throw-count { flex: 1; font-size: 0.8rem; line-height: 1.1; }
}
