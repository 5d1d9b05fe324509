@import "stet/look";

@palette { color: #5aaaff; gray: cool }

:root {
  --font-heading: "Iowan Old Style", "Palatino Linotype", Palatino, Georgia, serif;
  --font-size: 14px;
  --line: #232842;
  --sky-rgb: 5 6 15;
  --sky: rgb(var(--sky-rgb)); /* paint/dots.stet reads this too. */
  --panel: #10132a;
  --panel-radius: 12px;
  --playback-strip: 0px;
  background: #090b1a;
}

body { background: none; }
.page main :is(h2, p), .page h1 { margin: 0; }

.page {
  --secondary: #222747;
  --muted-foreground: #9aa1bd;
  display: grid;
  grid-template: auto 1fr / minmax(0, 1fr);
  gap: 0.75rem;
  min-height: 100dvh;
  padding: 0.75rem 1.25rem 1rem;
  background: none;
}

.page > header { display: flex; flex-wrap: wrap; gap: 0.5rem 1.5rem; align-items: center; }
.tools { --gap: 0.25rem; margin-left: auto; }
.page h1 { font: italic 1.7rem/1.2 var(--font-heading); letter-spacing: 0; }
.page main { display: grid; }

/* The map is square, so the window's height limits its column as well as the width does. */
.ballroom {
  display: grid;
  grid-template: 1fr auto / minmax(0, 1fr) clamp(23rem, min(36vw, 58dvh), 44rem);
  gap: 0.9rem 1.5rem;
  padding: 0;
}

.floor { display: grid; grid-template: 1fr / minmax(0, 1fr); gap: 0.75rem; }
.side { grid-area: 1 / 2 / 3; display: flex; flex-direction: column; gap: 0.75rem; }

.heading { display: flex; gap: 0.6rem; align-items: center; min-height: 1.75rem; }
.heading h2 { font: 1.15rem/1.3 var(--font-heading); letter-spacing: 0; }

.swatch { display: inline-block; flex: none; width: 0.7rem; height: 0.7rem; border-radius: 50%; }

@media (max-width: 60rem) {
  .page { padding-inline: 0.75rem; }
  .ballroom { grid-template: none / minmax(0, 1fr); }
  .floor { grid-template-rows: calc(max(20rem, min(105vw, 62dvh)) + var(--playback-strip)); }
  .side { grid-area: auto; width: 100%; max-width: 38rem; margin-inline: auto; }
}

@media (max-width: 44rem) {
  .page > header { column-gap: 0; }
  .page > header [role="tablist"] { order: 1; width: 100%; }
  .page h1 { font-size: 1.5rem; }

  /* The buttons' words stay for screen readers. */
  .tools > button span { position: absolute; width: 1px; overflow: hidden; clip-path: inset(50%); white-space: nowrap; }
}

@media (max-width: 36rem) { :root { --playback-strip: 2.75rem; } }

@media (max-width: 24rem) { .page [role="tab"] { font-size: 0.85rem; } }
