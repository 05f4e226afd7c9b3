@import "stet/look";

/* The build works out the page's colors from this one, which is the Fayum's iron-stained sandstone. */
@palette { color: #a4501c; gray: warm }

:root {
  --font-heading: "Iowan Old Style", "Palatino Linotype", Palatino, Georgia, "Liberation Serif", serif;
  --font-tag: ui-monospace, "Liberation Mono", monospace;
  --tag: rgb(222 176 84 / 0.16);
  --tag-edge: rgb(176 132 48 / 0.4);
}

/* A piece's status has one color, on its badge, its card and its box in a drawing. */
.to-assign { --tone: var(--muted-foreground); --tint: var(--secondary) }
.on-bench { --tone: var(--ink-1); --tint: var(--tint-1) }
.for-review { --tone: var(--warning); --tint: var(--warning-soft) }
.finished { --tone: var(--success); --tint: var(--success-soft) }
.closed { --tone: var(--muted-foreground); --tint: var(--muted) }
.toned { background: var(--tint); color: var(--tone) }

/* A label looks like the paper tag that's tied to the piece. */
.tag { padding: 0.1em 0.45em; border: 1px solid var(--tag-edge); border-radius: 3px; background: var(--tag); color: var(--foreground); font: 600 0.85em/1.4 var(--font-tag); white-space: nowrap; text-decoration: none }
.piece-link { color: inherit; text-decoration: none; overflow-wrap: anywhere }
.piece-link:hover { color: var(--primary-text) }
a.tag:hover, .piece-link:hover .tag { border-color: var(--primary) }

/* A long name mustn't make its table or its screen scroll sideways. */
td.wrap, h1, dialog h2 { overflow-wrap: anywhere }

.who { display: inline-flex; align-items: center; gap: 0.4em; min-width: 0 }
.who .avatar { width: 1.4rem; height: 1.4rem; font-size: 0.6rem }

.bar { display: block; min-width: 2px; height: 6px; border-radius: 3px; background: var(--chart-1) }

/* The board needs more room than the look gives a page, and the bar lines up with it. */
@media (min-width: 70rem) {
  .shell > main.flow { max-width: 88rem; padding-inline: 2rem }
  .shell > header { padding-inline: max(2rem, 50% - 42rem) }
}

/* On a tablet the bar has room for the links' words, but not for their icons too. */
@media (48rem < width < 66rem) {
  .shell > header nav svg { display: none }
}

.me { display: flex; align-items: center; gap: 0.5rem; color: inherit; text-decoration: none }
.card-grid { display: grid; grid-template-columns: repeat(auto-fill, minmax(min(20rem, 100%), 1fr)); gap: 1rem }
.field-pairs { display: grid; grid-template-columns: repeat(auto-fit, minmax(11rem, 1fr)); gap: 1rem }

.with-aside { display: grid; gap: 2.5rem; align-items: start }
.with-aside > * { display: grid; grid-template-columns: minmax(0, 1fr); gap: 2rem; min-width: 0 }
.with-aside section { display: grid; grid-template-columns: minmax(0, 1fr); gap: 0.8rem; margin: 0; padding: 0; border: 0 }
.with-aside section > :not(dialog) { margin-block: 0 }

@media (min-width: 60rem) {
  .with-aside { grid-template-columns: minmax(0, 1fr) 20rem }
}

main > section { border-top: 1px solid var(--border) }
main > .stats { margin-bottom: 2rem }
.account { align-items: start }

.emblem { width: 2.5rem; height: 2.5rem; color: var(--primary-text) }
.sign-in { width: 100%; max-width: 24rem; margin: 8vh auto 0 }
.signed-out { visibility: hidden }
.sign-in-again { width: 26rem; border: 0; background: none; box-shadow: none }
.sign-in-again[open] { display: grid; gap: 1rem }
.sign-in-again > .row { order: -1 }
.sign-in-again::backdrop { background: var(--background) }
