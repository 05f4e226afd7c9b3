@import "stet/look";

/* The build works out the page's colors from this one, which is the Fayum's iron-stained sandstone. */
@palette { color: #a4501c; gray: warm }

:root { --font-heading: "Iowan Old Style", "Palatino Linotype", Palatino, Georgia, "Liberation Serif", serif }

.me { display: flex; align-items: center; gap: 0.5rem; color: inherit; text-decoration: none }
.field-pairs { display: grid; grid-template-columns: repeat(auto-fit, minmax(11rem, 1fr)); gap: 1rem }

.account { align-items: start }

.emblem { width: 2.5rem; height: 2.5rem; color: var(--primary-text) }
.sign-in { width: 100%; max-width: 24rem; margin: 8vh auto 0 }
.signed-out { visibility: hidden }
.sign-in-again { width: 26rem; border: 0; background: none; box-shadow: none }
.sign-in-again[open] { display: grid; gap: 1rem }
.sign-in-again > .row { order: -1 }
.sign-in-again::backdrop { background: var(--background) }
fieldset[name=code] { display: contents }
