/* The margin is room for a field's advice. */
.nudges { display: flex; flex-wrap: wrap; gap: 0.4rem; align-items: center; margin-bottom: 0.7rem; }
label { display: flex; gap: 0.4rem; align-items: center; margin: 0 0 0 auto; font-weight: normal; }
select { width: auto; background-color: var(--panel); }
.ways { display: flex; gap: 0.3rem; }

@media (max-width: 36rem) {
  .ways { width: 100%; }
  .ways button { flex: auto; padding-inline: 0; }
}
