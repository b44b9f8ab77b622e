@import "stet/look";

@palette { color: #1f6b5c; gray: warm }

:root {
  --font-heading: "Iowan Old Style", "Palatino Linotype", Charter, Georgia, serif;
  --top-bar: 3.25rem;
  --seat: 1.5rem;
  --wood: light-dark(#e2cba6, #6d5a3f);
  --person: light-dark(#46525f, #b4c0cc);
  --belongings: #f0b03c;
  --shut-out: light-dark(#f08a78, #a3362b);
}

.front-door {
  --seat: 2rem;
  display: grid;
  justify-items: center;
  gap: 1.25rem;
  margin-block: 6vh 2rem;
  text-align: center;
}

.front-door .row { gap: 2rem }
.sign-in { width: 100%; max-width: 24rem; margin-inline: auto }
.signed-out { visibility: hidden }
.sign-in-again { width: 26rem; border: 0; background: none; box-shadow: none }
.sign-in-again[open] { display: grid; gap: 1rem }
.sign-in-again > .row { order: -1 }
.sign-in-again::backdrop { background: var(--background) }
.me { display: flex; align-items: center; gap: 0.5rem; color: inherit; text-decoration: none }

/* A screen's main content, with its forms in a narrow column beside it. */
.with-aside { display: grid; grid-template-columns: minmax(0, 1fr); gap: 2rem; align-items: start }
@media (width >= 56rem) { .with-aside { grid-template-columns: minmax(0, 1fr) 21rem } }
.pair { display: grid; grid-template-columns: 1fr 1fr; gap: 0.75rem }

/* What a chart comes to, in a sentence or two. */
.finding { display: grid; gap: 0.5rem }

.finding h2 {
  margin: 0;
  font-family: var(--font-heading);
  font-size: clamp(1.3rem, 2.1vw, 1.65rem);
  font-weight: 500;
  line-height: 1.25;
}

.finding h2:not(.warning) { color: var(--primary-text) }

.key {
  display: flex;
  flex-wrap: wrap;
  gap: 0.4rem 1.25rem;
  padding: 0;
  list-style: none;
  font-size: 0.85rem;
  color: var(--muted-foreground);
}

.key li { --seat: 1.15rem; display: flex; align-items: center; gap: 0.4rem; margin: 0 }

/* An area's name may be wider than a phone. */
[role=option] { white-space: normal; overflow-wrap: anywhere }
dialog.confirm, [role=alert] { overflow-wrap: anywhere }
[role=alert] button { overflow-wrap: normal }

/* A question may list 200 counts, and its buttons have to stay in sight. */
dialog.confirm p { max-height: 40dvh; overflow-y: auto; white-space: pre-line }
