@import "stet/look";

/* Green, amber and red say how a check stands, so the app's own color is none of them. */
@palette { color: #4a4fd1; gray: cool }

/* Signing in */
.entrance { max-width: 28rem; padding-top: 10vh }
.entrance > hgroup { text-align: center; text-wrap: balance }
.entrance-brand { display: flex; gap: .5rem; align-items: center; justify-content: center; color: var(--primary-text); font-size: 1.3rem; font-weight: 650 }
.entrance h1 { font-size: 1.25rem }
.sign-in { width: 100%; max-width: 24rem; margin-inline: auto }
.signed-out { visibility: hidden }
.sign-in-again { width: 26rem; border: 0; background: none; box-shadow: none }
.sign-in-again[open] { display: grid; gap: 1rem }
.sign-in-again > .row { order: -1 }
.sign-in-again::backdrop { background: var(--background) }
fieldset[name=code] { display: contents }

/* Parts that several screens use */
.short-form { max-width: 30rem }
.person { display: inline-flex; gap: .5rem; align-items: center; color: inherit; text-decoration: none }

/* The list of releases */
.release-cards { display: grid; grid-template-columns: repeat(auto-fill, minmax(min(21rem, 100%), 1fr)); gap: 1rem; padding: 0; list-style: none }
