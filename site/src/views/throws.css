/* The list takes whatever height is left, and scrolls inside that. */
.throws { display: flex; flex: 1; flex-direction: column; }
ol { flex: 1 0 3.5rem; min-height: 0; margin: 0; padding: 0; overflow-y: auto; list-style: none; contain: size; }
li { margin: 0; }
.line { display: flex; gap: 0.55rem; align-items: center; width: 100%; min-height: 1.75rem; padding: 0 0.5rem; border-radius: 6px; }
button.line:hover { background: var(--panel); }
button.line:focus-visible { outline-offset: -2px; }
.muted .swatch { border: 1.5px solid; }
small { margin-left: auto; color: var(--muted-foreground); font-variant-numeric: tabular-nums; }

@media (max-width: 60rem) {
  ol { flex: none; max-height: 14rem; contain: none; }
  .line { min-height: 2.25rem; }
}
