.map { grid-area: map; position: relative; overflow: clip; user-select: none; container-type: size; }
canvas { position: absolute; width: 100%; height: 100%; touch-action: none; cursor: crosshair; }
.over-acorn { cursor: pointer; }
canvas:focus-visible { outline-offset: -2px; }
.prompt { position: absolute; inset: auto 0 0; margin: 0; text-align: center; background: rgb(18 26 36 / 0.8); pointer-events: none; }
.no-gpu { position: absolute; inset: 45% 0; text-align: center; }

.sign {
  position: absolute;
  translate: -50% -50%;
  padding: 0 0.5em;
  border-radius: 0.3em;
  font: clamp(8px, min(1.3cqw, 2.2cqh), 16px)/1.4 var(--font-heading);
  letter-spacing: 0.03em;
  white-space: nowrap;
  background: rgb(18 26 36 / 0.8);
  pointer-events: none;
}

/* A tunnel's name has a line of its own, since a phone has no room for wider signs. */
.sign b { display: block; }
.sign:has(b) { padding-block: 0.1em; line-height: 1.1; text-align: center; }
