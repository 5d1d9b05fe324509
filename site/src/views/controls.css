.controls { display: grid; grid-template-columns: 1fr 1fr auto; gap: 0.6rem 1.5rem; align-items: center; max-width: none; }
.dial { position: relative; display: grid; grid-template-columns: 1fr auto; gap: 0.25rem; align-items: center; }
.dial .input { width: 7.75rem; padding-right: 0.6rem; background: var(--panel); white-space: nowrap; }
.dial .input input { min-width: 0; text-align: right; font-variant-numeric: tabular-nums; }
.dial .input:has([aria-invalid="true"]) { border-color: #ff5468; outline-color: #ff5468; }
.dial [type="range"] { grid-column: 1 / -1; width: 100%; }
.throw { height: 3.25rem; padding-inline: 2rem; font-size: 1.1rem; }

/* It appears as a press takes the focus from its field, so it mustn't move what's being pressed. */
.advice { position: absolute; right: 0; bottom: calc(100% + 3px); pointer-events: none; }
.advice:not(:empty) { padding: 0 0.35rem; border-radius: 4px; background: #5c1622; color: #ffe3e6; font-size: 0.8rem; }

@media (max-width: 36rem) {
  .controls { grid-template-columns: 1fr 1fr; column-gap: 1rem; }
  .dial .input { gap: 0.25rem; width: 7rem; padding-inline: 0.35rem; }
  .dial .input input { padding-inline: 0; }
  .throw { grid-column: 1 / -1; width: 100%; height: 2.75rem; }
}

/* The aim's label and unit are shorter, so it gives the speed some of its half. */
@media (max-width: 24rem) {
  .controls { grid-template-columns: auto auto; column-gap: 0.6rem; }
  .dial:first-child .input { width: 5.75rem; }
  .advice:not(:empty) { padding: 0 0.2rem; font-size: 0.7rem; white-space: nowrap; }
  .dial:first-child .advice { right: auto; left: 0; }
}
