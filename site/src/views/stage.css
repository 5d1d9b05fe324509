.stage {
  position: relative;
  display: grid;
  align-content: end;
  min-height: 20rem;
  overflow: hidden;
  border: 1px solid var(--line);
  border-radius: var(--panel-radius);
  background:
    radial-gradient(70% 60% at 78% 18%, #2a1a4a55, transparent),
    radial-gradient(70% 70% at 15% 90%, #0c2c4a66, transparent),
    var(--sky);
}

canvas { position: absolute; inset: 0; width: 100%; height: calc(100% - var(--playback-strip)); }
canvas.aiming { cursor: crosshair; touch-action: none; }

.clock, .caption { position: absolute; pointer-events: none; }
.clock { top: 0.6rem; left: 1rem; width: 10.5rem; color: var(--muted-foreground); font-variant-numeric: tabular-nums; }
.clock p { text-shadow: 0 0 2px var(--sky), 0 0 4px var(--sky), 0 0 6px var(--sky); }
.clock strong { color: var(--foreground); }
.track { height: 2px; margin-top: 0.3rem; background: var(--line); }
.track div { height: 100%; background: var(--foreground); }
.standing { padding-top: 0.2rem; font-size: 0.88rem; line-height: 1.2; white-space: nowrap; }
.is-told { color: var(--foreground); }

.caption { inset: auto 0 0; padding: 1.2rem 1rem 0.8rem; text-align: center; background: linear-gradient(transparent, rgb(var(--sky-rgb) / 0.8)); }
.caption p { color: var(--muted-foreground); text-wrap: balance; }
.verdict { animation: rise 0.5s ease-out; }
.verdict h2 { font: 1.5rem/1.3 var(--font-heading); }
.verdict .badge { margin: 0.35rem 0.2rem 0; }
.verdict .swatch { margin-right: 0.55rem; vertical-align: 0.15em; }

@keyframes rise { from { opacity: 0; translate: 0 0.5rem; } }
@media (prefers-reduced-motion: reduce) { .verdict { animation: none; } }

@media (max-width: 36rem) {
  .clock { left: 0.7rem; width: 7.6rem; font-size: 0.88rem; white-space: nowrap; }
  .caption { padding: 0.4rem 0.4rem 0.5rem; }
  .stage:has(.clock) .caption { bottom: var(--playback-strip); }
  .verdict h2 { font-size: min(1.25rem, 5vw); }
  .verdict p { font-size: min(1rem, 3.75vw); }
}
