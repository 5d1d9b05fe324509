.pinned { display: flex; flex: none; gap: 0.7rem; align-items: center; height: 2.5rem; padding-left: 0.2rem; outline: none; }
.diamond { flex: none; width: 0.7rem; height: 0.7rem; border: 2px solid; rotate: 45deg; }
p { display: flex; flex: 1; flex-wrap: wrap; column-gap: 0.6rem; align-items: baseline; line-height: 1.2; }
strong { font-weight: 600; }
small { color: var(--muted-foreground); font-variant-numeric: tabular-nums; }

/* In one column, the map would put it out of sight of the dance. */
@media (max-width: 60rem) { .pinned { order: -1; } }
