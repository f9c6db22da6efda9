@import "stet/look";

/* The build works out the page's colors from this one. */
@palette { color: #a8482a; gray: warm; buttons: ink }

/* The page is plaster and ink, so that the schemes are the only strong colors on it. */
:root {
  --font-size: 16px;
  --font-heading: "Iowan Old Style", "Palatino Linotype", Palatino, Georgia, serif;
}
h1 { font-size: clamp(1.75rem, 4vw, 2.4rem); overflow-wrap: anywhere }
h2 { font-size: 1.35rem }

.gallery {
  display: grid;
  grid-template-columns: repeat(auto-fill, minmax(13rem, 1fr));
  gap: 1rem;
  padding: 0;
  list-style: none;
}
.status-line { display: flex; flex-wrap: wrap; align-items: center; gap: 0.25rem 0.6rem }
.votes .stack { --gap: 0.4rem; overflow-wrap: anywhere }
.message { max-width: 46rem; white-space: pre-line; overflow-wrap: anywhere }
.join-request { display: flex; flex-wrap: wrap; align-items: center; gap: 0.5rem }
.join-request p { flex: 1 1 20rem; overflow-wrap: anywhere }
.own-ranking { gap: 0.5rem 1.5rem; padding: 0; list-style: decimal inside }
.own-ranking li { margin: 0 }
.own-account { display: flex; align-items: center; gap: 0.5rem; color: inherit; text-decoration: none }
.untappable { pointer-events: none }
.short-form { max-width: 28rem }
dialog.roomy { width: 46rem }

.sign-in, .how-it-works { width: 100%; max-width: 24rem; margin-inline: auto }
.welcome { --gap: 2rem; padding: 2rem 1rem }
.signed-out { visibility: hidden }
.sign-in-again { width: 26rem; border: 0; background: none; box-shadow: none }
.sign-in-again[open] { display: grid; gap: 1rem }
.sign-in-again > .row { order: -1 }
.sign-in-again::backdrop { background: var(--background) }
fieldset[name=code] { display: contents }
