@import "stet/look";

/* A grocer's green. */
@palette { color: #17703f; gray: warm }

:root {
  --font-size: 15px;
  --font-digits: ui-monospace, "SF Mono", Menlo, Consolas, "DejaVu Sans Mono", monospace;
  --beam: light-dark(#c8321f, #ff7a66);
}

.table-search { width: 19rem; max-width: 100% }
.table-search > * { width: 100%; max-width: none }
.short-form { max-width: 28rem }

.welcome { display: grid; justify-items: center; gap: 0.75rem; max-width: 24rem; margin: 6vh auto 1.75rem; text-align: center }
.welcome > * { margin: 0 }
.welcome svg { width: 3.5rem; height: 3.5rem; color: var(--primary-text) }

.sign-in { width: 100%; max-width: 24rem; margin-inline: auto }
.signed-out { visibility: hidden }
.sign-in-again { width: 26rem; border: 0; background: none; box-shadow: none }
.sign-in-again[open] { display: grid; gap: 1rem }
.sign-in-again > .row { order: -1 }
.sign-in-again::backdrop { background: var(--background) }
fieldset[name=code] { display: contents }
