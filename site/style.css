@import "stet/look";

@palette { color: #8c2f24; gray: warm }

:root {
  --font-sans: "Iowan Old Style", "Palatino Linotype", Palatino, Georgia, "Liberation Serif", serif;
  --font-heading: var(--font-sans);
  --font-size: 1rem;
  --radius: 0.35rem;

  --cloth: #22332f;
  --paper: #f7efdd;
  --ink: #2b2421;
  --faded: #6b5f53;
  --rule: #d8cab0;
  --gold: #dcae45;
  --red: #9c3226;
  --pencil: #27509b;

  --margin-width: 14rem;
  --margin-rule: linear-gradient(#d9a79a, #d9a79a) right var(--margin-width) top / 1px 100% no-repeat;
}

/* Each person has an ink, in which their name, their coat and their chapters are printed. */
.person-builder { --person: #35647f }
.person-reeve { --person: #70446f }
.person-miller { --person: #94591a }
.person-ferryman { --person: #3f6b4f }
.person-girl { --person: #a84343 }

html { background: var(--cloth) }

body {
  min-height: 100dvh;
  background: radial-gradient(at 50% 0, #35504a, transparent 70%) no-repeat var(--cloth);
}

main {
  display: flow-root;
  max-width: 86rem;
  margin: 0 auto;
  padding: 0 1.25rem 1.5rem;
  background: none;
  color: var(--ink);
}

/* The usual corner is where the buttons for telling a chapter are. */
.toasts { --toasts-inset: 6rem 1.5rem auto auto }

/* A hint has a blank button only so that it can be taken down early. */
.toast button:empty { display: none }

.eyebrow {
  margin: 0;
  color: var(--faded);
  font-size: 0.76rem;
  font-weight: 700;
  letter-spacing: 0.11em;
  text-transform: uppercase;
}

/* An open book, with the shadow of its spine between the two pages. */
.spread {
  display: grid;
  grid-template-columns: 44% 56%;
  grid-template-rows: auto 1fr;
  border-radius: 0.4rem;
  background:
    linear-gradient(90deg, transparent 41.5%, #5c431f26 44%, #5c431f14 44%, transparent 46%),
    var(--paper);
  box-shadow: 0 3px 0 #ddd0b4, 0 6px 0 #c4b595, 0 1.2rem 2.5rem #0008;
}

@media (max-width: 74rem) {
  :root { --margin-width: 11.5rem }
}

@media (max-width: 62rem) {
  main { max-width: 48rem; padding-inline: 0.5rem }
  .spread { display: block; background: var(--paper) }
}

@media (max-width: 40rem) {
  :root { --margin-rule: none }
}
