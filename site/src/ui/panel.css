.panel { margin: 0; flex: 1 1 auto; display: flex; flex-direction: column; gap: 0.9rem; padding: 0.3rem 1rem; overflow-y: auto; }
hgroup { display: grid; gap: 0.3rem; }
hgroup p { grid-area: 2 / 1; min-height: 5.8em; margin: 0; font-size: 0.93em; line-height: 1.4; }
.countries { display: grid; grid-template-columns: 1fr 1fr; gap: 0.4rem; }

h3 { display: flex; justify-content: space-between; margin: 0 0 0.35rem; font-size: 0.85em; color: var(--cream); }
h3 span { font-weight: 400; color: var(--muted-foreground); }

.dial { display: flex; align-items: center; gap: 0.5em; }
.dial span { width: 4.4em; }
.slider { flex: 1; min-width: 0; }
.dial output { width: 3em; text-align: right; white-space: nowrap; font-variant-numeric: tabular-nums; }

ul { display: grid; gap: 0.35rem; margin: 0; padding: 0; list-style: none; }
li { display: grid; grid-template-columns: 1fr auto; margin: 0; padding: 0.3rem 0.6rem; border-radius: 0.4rem; background: rgb(255 255 255 / 0.05); }
li p { grid-column: 1 / -1; margin: 0; font-size: 0.86em; color: var(--muted-foreground); }
li b { color: var(--cream); }
li .trouble { font-style: italic; color: #ffab9a; }
.reason { grid-column: 1 / -1; display: flex; justify-content: space-between; align-items: baseline; gap: 0.4em; }
.reason button { flex: none; font-size: 0.86em; }
.tally { display: flex; align-items: center; gap: 0.2em; font-variant-numeric: tabular-nums; }
.hint { margin: auto 0 0; font-size: 0.82em; color: var(--muted-foreground); }

.stamp {
  grid-area: 2 / 1;
  display: flex;
  align-items: center;
  gap: 0.6em;
  padding: 0 0.8em;
  border: 1px solid #7fae45;
  border-radius: 0.4rem;
  font-size: 0.93em;
  line-height: 1.3;
  background: #22381f;
  animation: stamp 0.3s ease-out;
}

.stamp b { display: block; font: italic 1.4em var(--font-heading); color: #d3f78f; }
.stamp button { flex: none; margin-left: auto; }
@keyframes stamp { from { opacity: 0; scale: 1.08; } }
