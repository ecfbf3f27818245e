@import "stet/look";

@palette { color: #2f4b9a; gray: cool }

/* The frame */
.me { display: flex; align-items: center; gap: .5rem; color: inherit; text-decoration: none; line-height: 1.2 }
.me small, .under { display: block }
.under { color: var(--muted-foreground); font-weight: 400 }

/* Forms */
.short-form { max-width: 38rem }
.field-row { display: grid; grid-template-columns: repeat(auto-fit, minmax(9rem, 1fr)); gap: 1rem; align-items: start }

/* Signing in */
.welcome { display: grid; gap: 2rem; margin-top: 8vh }
.pitch { display: grid; gap: .5rem; justify-items: center; text-align: center; max-width: 26rem; margin-inline: auto }
.pitch svg { width: 3rem; height: 3rem; color: var(--primary-text) }
.pitch p { color: var(--muted-foreground) }
.sign-in { width: 100%; max-width: 24rem; margin-inline: auto }
.signed-out { visibility: hidden }
.sign-in-again { width: 26rem; border: 0; background: none; box-shadow: none }
.sign-in-again[open] { display: grid; gap: 1rem }
.sign-in-again > .row { order: -1 }
.sign-in-again::backdrop { background: var(--background) }
