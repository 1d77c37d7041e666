footer { grid-area: timeline; display: flex; gap: 0.3rem 1rem; padding: 0.6rem 0 0.2rem 1rem; }
.controls { display: grid; gap: 0.4rem; place-content: center; text-align: center; }
time { font: 2.6rem/1 var(--font-heading); font-variant-numeric: lining-nums tabular-nums; color: var(--cream); }

.day { position: relative; flex: 1; min-width: 0; font-size: 0.7rem; color: var(--muted-foreground); }
canvas { display: block; width: 100%; height: clamp(64px, 15vh, 170px); border-radius: 0.4rem 0.4rem 0 0; }
.hours { display: flex; }
.hours span { flex: 1; padding-left: 0.2rem; border-left: 1px solid var(--border); }
.west, .east { position: absolute; left: 0.3rem; }
.west { top: 0; }
.east { bottom: 1.5em; }

/* The slider lies unseen over the chart, whose needle stands for its thumb. */
.slider { position: absolute; inset: 0; width: 100%; height: 100%; margin: 0; opacity: 0; appearance: none; cursor: ew-resize; }
.slider::-webkit-slider-thumb { appearance: none; width: 2px; border: 0; }
.slider::-moz-range-thumb { width: 2px; border: 0; }
.day:has(:focus-visible) canvas { outline: 2px solid var(--primary); }

@media (max-width: 560px) {
  footer { flex-direction: column-reverse; padding: 0.4rem 1rem; }
  .controls { display: flex; justify-content: space-between; align-items: center; }
  time { font-size: 2rem; }
}
