@import "stet/look";

@palette { color: #4a6b1f; gray: warm }

:root { --radius: 8px }

.entrance { padding-block-start: 12vh }
.entrance > hgroup { display: grid; justify-items: center; gap: 0.25rem; text-align: center }
.entrance > hgroup strong { font-size: 1.5rem }
.entrance > hgroup svg { width: 2.75rem; height: 2.75rem; color: var(--primary-text) }
.fields { display: grid; grid-auto-flow: column; grid-auto-columns: minmax(0, 1fr); gap: 0.75rem; align-items: start }
.welcome { width: 100%; max-width: 34rem; margin: 10vh auto 0 }
.terms-picker { display: flex; align-items: center; gap: 0.5rem; color: var(--muted-foreground); white-space: nowrap }
.terms-picker select { width: auto; min-width: 0; font-weight: 600; color: var(--foreground) }
.account-link { color: inherit; text-decoration: none }

.sign-in { width: 100%; max-width: 24rem; margin-inline: auto }
.signed-out { visibility: hidden }
.sign-in-again { width: 26rem; border: 0; background: none; box-shadow: none }
.sign-in-again[open] { display: grid; gap: 1rem }
.sign-in-again > .row { order: -1 }
.sign-in-again::backdrop { background: var(--background) }
fieldset[name=code] { display: contents }
