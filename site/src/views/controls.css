.controls { display: grid; grid-template-columns: 1fr 1fr auto; gap: 0.6rem 1.5rem; align-items: center; max-width: none; }
.dial { display: grid; grid-template-columns: 1fr auto; gap: 0.25rem; align-items: center; }
.dial .input { width: 7.75rem; padding-right: 0.6rem; background: var(--panel); white-space: nowrap; }
.dial .input input { min-width: 0; text-align: right; font-variant-numeric: tabular-nums; }
.dial [type="range"] { grid-column: 1 / -1; width: 100%; }
.throw { height: 3.25rem; padding-inline: 2rem; font-size: 1.1rem; }

@media (max-width: 36rem) {
  .controls { grid-template-columns: 1fr 1fr; column-gap: 1rem; }
  .dial .input { width: 7rem; }
  .throw { grid-column: 1 / -1; width: 100%; height: 2.75rem; }
}
