footer { grid-area: timeline; display: flex; gap: 1rem; padding: 0.6rem 1rem 0.3rem; }
.controls { display: grid; gap: 0.4rem; place-content: center; text-align: center; }
time { font: 2.4rem/1 var(--font-heading); font-variant-numeric: lining-nums tabular-nums; color: var(--cream); }
.day { position: relative; flex: 1; min-width: 0; }
.day input { width: 100%; }
.hours { display: flex; font-size: 0.7rem; color: var(--muted-foreground); }
.hours span { flex: 1; padding-left: 0.2rem; border-left: 1px solid var(--border); }
