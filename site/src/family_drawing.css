.family { border: 1px solid var(--border); border-radius: var(--radius); background: var(--muted); overflow: hidden }

/* The bottom margin keeps the last row clear of the zoom buttons. */
.sheet { position: relative; container-type: inline-size; width: calc(var(--width) * 1px); max-width: 100%; margin: 0.5rem auto 2.25rem }
svg { display: block; width: 100% }

.line { fill: none; stroke: var(--primary); stroke-width: 2 }
.line.faint { stroke: var(--input); stroke-width: 1.25; stroke-dasharray: 4 4 }

/* --unit is one of the layout's units, at the size that the sheet is drawn. */
.box {
  --unit: calc(100cqw / var(--width));
  position: absolute;
  left: calc(var(--x) * var(--unit));
  top: calc(var(--y) * var(--unit));
  width: calc(var(--box-width) * var(--unit));
  height: calc(var(--box-height) * var(--unit));
  display: grid;
  grid-template-columns: 1fr auto;
  align-content: center;
  padding: 0 0.75em;
  border: 1px solid var(--input);
  border-radius: 0.75em;
  background: var(--card);
  color: var(--foreground);
  font-size: calc(13.5 * var(--unit));
  line-height: 1.35;
  text-decoration: none;
}

.box > span { overflow: hidden; text-overflow: ellipsis; white-space: nowrap }
.box.block { border-radius: 0.15em; background: var(--selected) }
.box.side_branch { border-style: dashed; background: var(--muted); color: var(--muted-foreground) }
.box.itself, .box:hover { border: 1px solid var(--primary); box-shadow: 0 0 0 1.5px var(--primary) }

.label, .name { grid-column: 1 / -1 }
.label { font-family: var(--font-tag); font-weight: 700 }
.standing { color: var(--tone); font-size: 0.9em; font-weight: 600 }
.hours { font-size: 0.9em; font-weight: 600 }
