.family { border: 1px solid var(--border); border-radius: var(--radius); background: var(--muted); overflow: hidden }
svg { display: block; width: 100%; margin: 0.5rem auto }

.line { fill: none; stroke: var(--primary); stroke-width: 2 }
.line.faint { stroke: var(--input); stroke-width: 1.25; stroke-dasharray: 4 4 }

.box { text-decoration: none }
.box rect { fill: var(--card); stroke: var(--input); stroke-width: 1 }
.box.block rect { fill: var(--selected) }
.box.side_branch rect { fill: var(--muted); stroke-dasharray: 4 3 }
.box.itself rect, .box:hover rect { stroke: var(--primary); stroke-width: 2.5; stroke-dasharray: none }

text { fill: var(--foreground); font-size: 12.5px }
.side_branch :is(.label, .name, .hours) { fill: var(--muted-foreground) }
.label { font: 700 13px var(--font-tag) }
.hours { font-weight: 600; text-anchor: end }
.standing { fill: var(--tone); font-size: 11.5px; font-weight: 600 }
