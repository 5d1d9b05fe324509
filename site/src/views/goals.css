.goals { display: grid; grid-template-columns: repeat(4, 1fr); gap: 0.4rem; margin: 0; padding: 0; list-style: none; }
li { display: grid; margin: 0; }

.goal {
  display: grid;
  grid-template-columns: auto 1fr;
  gap: 0.1rem 0.4rem;
  align-content: start;
  align-items: center;
  padding: 0.4rem 0.6rem;
  border: 1px solid var(--line);
  border-radius: 8px;
  line-height: 1.25;
  text-align: left;
}

.goal :global(svg) { color: var(--muted-foreground); }
strong { font-weight: 600; }
small { grid-column: 1 / -1; color: var(--muted-foreground); font-size: 0.82rem; }

.met { border-color: #ffc85766; background: #ffc85712; animation: flare 1.2s ease-out; }
.met:hover { background: #ffc85724; }
.met :global(svg) { color: #ffc857; fill: currentColor; }

@keyframes flare { from { background: #ffc85766; } }
@media (prefers-reduced-motion: reduce) { .met { animation: none; } }
@media (max-width: 40rem) { .goals { grid-template-columns: 1fr 1fr; } }
