/* --width and --height are the drawing's at full size, and --fit is the share of that which fits.
   The frame of a wide drawing is taller than it needs to be, so that there's room to move around. */
.family {
  position: relative;
  box-sizing: content-box;
  height: min(60svh, max(var(--height) * 1px, min(var(--width) * 0.6px, 20rem)));
  border: 1px solid var(--border);
  border-radius: var(--radius);
  background: var(--muted);
  overflow: hidden;
}

.gauge { position: absolute; inset: 0; pointer-events: none }
.sheet { position: relative; width: calc(var(--width) * var(--fit) * 1px); height: calc(var(--height) * var(--fit) * 1px); margin: auto }
.full-size { position: absolute; top: 0; left: 0; width: calc(var(--width) * 1px); scale: var(--fit); transform-origin: top left }
svg { display: block; width: 100% }

.line { fill: none; stroke: var(--primary); stroke-width: 2 }
.line.faint { stroke: var(--input); stroke-width: 1.25; stroke-dasharray: 4 4 }

.box {
  position: absolute;
  left: calc(var(--x) * 1px);
  top: calc(var(--y) * 1px);
  width: calc(var(--box-width) * 1px);
  height: calc(var(--box-height) * 1px);
  display: grid;
  grid-template-columns: 1fr auto;
  align-content: center;
  padding: 0 0.75em;
  border: 1px solid var(--input);
  border-radius: 0.75em;
  background: var(--card);
  color: var(--foreground);
  font-size: 13.5px;
  line-height: 1.35;
  text-decoration: none;
}

.box > :not(.label) { overflow: hidden; text-overflow: ellipsis; white-space: nowrap }
.box.block { border-radius: 0.15em; background: var(--selected) }
.box.side_branch { border-style: dashed; background: var(--muted); color: var(--muted-foreground) }
.box.itself, .box:hover { border: 1px solid var(--primary); box-shadow: 0 0 0 1.5px var(--primary) }

.label, .name { grid-column: 1 / -1 }
.label { font-family: var(--font-tag); font-weight: 700; white-space: nowrap }
.standing { color: var(--tone); font-size: 0.9em; font-weight: 600 }
.hours { font-size: 0.9em; font-weight: 600 }
