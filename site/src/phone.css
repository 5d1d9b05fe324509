/* What Throw and the notices need on a phone. Other files draw them, so these rules are global. */

@media (max-width: 36rem) and (orientation: portrait) {
  /* phone.stet reads this. */
  :global(:root) { --screen: upright-phone; }

  /* Stet's own notice that nothing could be saved would lie over a link's Throw. */
  :global(#notices) { top: 0.25rem; bottom: auto; }
}

/* Throw is scrolled to a little above the foot of the screen. */
:global(#throw) { scroll-margin-bottom: 0.75rem; }

/* The gap above a notice mustn't take a tap that's meant for what shows through it. */
:global(.toasts) { pointer-events: none; }
:global(.toast) { pointer-events: auto; }

/* A notice may hold a link, which has no spaces to break at. */
:global(.toast) { overflow-wrap: anywhere; }
