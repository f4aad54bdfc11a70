@import "stet/look";

/* The build works out the page's colors from this one. */
@palette { color: #2f5d50; gray: warm }

:root {
  --radius: 10px;
  --font-size: 15px;
  --font-heading: "Iowan Old Style", Charter, Georgia, "Liberation Serif", serif;

  /* The scent has a color that nothing else uses. */
  --scent: #7146b5;
  --scent-text: #6338a8;
  --cardboard: #e6cfa8;
  --lid: #d5b684;
  --stencil: #54401f;
}

@media screen and (prefers-color-scheme: dark) {
  :root {
    --scent: #7d55c4;
    --scent-text: #c3a9f2;
    --cardboard: #6b573a;
    --lid: #7f6845;
    --stencil: #f4e7cf;
  }
}

h1 { font-size: clamp(1.6rem, 5vw, 2rem) }
h2 { font-size: 1.4rem }
h3 { font-size: 1.15rem }
h1, h2, h3 { font-family: var(--font-heading); overflow-wrap: anywhere }
.card.stack { --gap: .75rem }
.card > header { margin: 0 }

/* What people type may be one long word, such as a link. A wide table scrolls instead. */
main { overflow-wrap: anywhere }
table { overflow-wrap: normal }

/* A main column, and a narrow one that drops below it on a phone. */
.with-aside { display: grid; grid-template-columns: minmax(0, 1fr); gap: 1.5rem; align-items: start }
@media (min-width: 56rem) { .with-aside { grid-template-columns: minmax(0, 1fr) 21rem } }

/* A card that's a link to a session or a course. */
.link-card { display: flex; align-items: center; gap: 1rem; padding: 1rem; color: inherit; text-decoration: none }
.link-card:hover { border-color: var(--primary) }
.link-card h3 { font-size: 1.2rem }

.fields { display: grid; grid-template-columns: repeat(auto-fit, minmax(12rem, 1fr)); gap: 1rem }
.slim { max-width: 30rem }
.account { display: flex; align-items: center; gap: .5rem; color: inherit; text-decoration: none }

.eyebrow {
  display: flex;
  align-items: center;
  gap: .5rem;
  color: var(--primary-text);
  font-size: .8rem;
  font-weight: 600;
  letter-spacing: .08em;
  text-transform: uppercase;
}

/* Signing in */
.sign-in { width: 100%; max-width: 24rem; margin-inline: auto }
.signed-out { visibility: hidden }
.sign-in-again { width: 26rem; border: 0; background: none; box-shadow: none }
.sign-in-again[open] { display: grid; gap: 1rem }
.sign-in-again > .row { order: -1 }
.sign-in-again::backdrop { background: var(--background) }
fieldset[name=code] { display: contents }
