.help { width: min(38rem, 100vw - 2rem); max-width: none; background: var(--panel); }
h2 { font: italic 1.6rem/1.2 var(--font-heading); outline: none; }
h3 { margin-block: 1rem 0.2rem; font: 1.1rem/1.3 var(--font-heading); }
p { margin-block: 0.2rem; color: #c3c8dc; }
footer { margin-top: 1rem; text-align: right; }
