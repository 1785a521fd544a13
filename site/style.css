@import "stet/look";

/* Fired clay, on warm grays. The build works out the page's other colors from this one. */
@palette { color: #a4481f; gray: warm }

:root {
  --font-heading: "Iowan Old Style", "Palatino Linotype", Palatino, Charter, Georgia, serif;
  --radius: 6px;
}

.brand { font-family: var(--font-heading); font-size: 1.15rem }
.account-link { display: flex; align-items: center; gap: .5rem; color: inherit; text-decoration: none }

/* Signing in */
.sign-in { width: 100%; max-width: 24rem; margin-inline: auto }
.sign-in-dialog { width: 24rem; padding: 0; border: 0 }
.signed-out { visibility: hidden }
.sign-in-again { width: 26rem; border: 0; background: none; box-shadow: none }
.sign-in-again[open] { display: grid; gap: 1rem }
.sign-in-again > .row { order: -1 }
.sign-in-again::backdrop { background: var(--background) }
fieldset[name=code] { display: contents }

/* The first screen */
.masthead h1 { font-size: 2.2rem }
.masthead p { max-width: 42rem }
.site-cards { display: grid; gap: 1.25rem }
