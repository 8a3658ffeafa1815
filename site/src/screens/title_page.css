.spread { margin-top: 1.5rem }
.front { display: grid; gap: 1.1rem; align-content: center; padding: 2rem 2.2rem; text-align: center }
h1 { margin: 0; font-size: clamp(2.4rem, 4.6vw, 4rem); font-weight: 400; line-height: 0.95 }
h1 i { display: block; color: var(--red); font-size: 0.5em; letter-spacing: 0; line-height: 1.2 }
p { margin: 0 }
.blurb { font-size: 1.15rem; line-height: 1.4 }
.blurb b { display: block }
ul { display: grid; margin: 0; padding: 0; list-style: none }
li { display: grid; margin: 0 }
small { color: var(--faded); font-size: 0.85rem }

.cast { --portrait-size: min(4.4rem, 15vw); grid-template-columns: repeat(5, minmax(0, 1fr)); line-height: 1.2 }
.cast li { justify-items: center; align-content: start }
.cast b { margin-top: 0.25rem; color: var(--person) }
.cast small { font-style: italic }

.offers { display: grid; align-content: center; gap: 0.4rem; padding: 1rem 2.6rem; font-size: 1.05rem }
h2 { margin: 0; font-size: 2rem; font-weight: 400; line-height: 1.1 }
.commissions { grid-template-columns: repeat(auto-fit, minmax(14rem, 1fr)); gap: 0.8rem; margin: 0.8rem 0 }

.offer {
  position: relative;
  display: grid;
  grid-template-rows: auto 1fr auto;
  gap: 0.25rem;
  padding: 0.85rem 1rem;
  border: 1px solid var(--rule);
  border-radius: 0.3rem;
  color: inherit;
  font-size: 1rem;
  line-height: 1.3;
  text-decoration: none;
  transition: border-color 0.15s, box-shadow 0.15s;
}

.offer[href] { background: #fffbf0; box-shadow: 0 1px 2px #5c431f33 }
.offer[href]:hover { border-color: var(--red); box-shadow: 0 4px 12px #5c431f44 }
.offer[href]::after { content: "→"; position: absolute; right: 1rem; bottom: 0.8rem; color: var(--red) }
.offer:not([href]) { border-style: dashed; opacity: 0.65 }
.offer[href] .odds { padding-right: 1rem }
h3 { margin: 0; color: var(--red); font-size: 1.2rem }

.marks { position: absolute; top: -0.55rem; right: 0.7rem; display: flex; gap: 0.3rem }
.marks b { padding: 0.05rem 0.55rem; border-radius: 1rem; color: #fffaf0; font-size: 0.8rem }
.bookmark { background: var(--pencil) }
.seal { background: #2f6b45 }

.finished { margin-bottom: 0.3rem; font-size: 1rem }
.finished ul { grid-template-columns: repeat(auto-fill, minmax(min(17.5rem, 100%), 1fr)); gap: 0 1.6rem }
.finished li { display: flex; align-items: baseline; gap: 0.7rem; border-top: 1px solid var(--rule) }
.finished span { flex: 1 }
.finished a { padding-block: 0.1rem }
.earned { color: #2f6b45 }
.returned { color: var(--red) }

/* A count of marks goes under its link, and the offers make room for it in a laptop's window. */
.finished a:has(small) { position: relative; padding-block: 0 0.85rem; line-height: 1.2 }
.finished small { position: absolute; bottom: 1px; left: 0; color: inherit; font-size: 0.75rem; line-height: 1; white-space: nowrap }
.offers:has(.finished small) .offer { padding-block: 0.7rem 0.45rem }
.offers:has(.finished small) .offer::after { bottom: 0.4rem }

nav { display: grid; grid-template-columns: 1fr auto 1fr; align-items: center; gap: 0.4rem 0.8rem }
nav p { display: grid; grid-area: 1 / 2; line-height: 1.3; text-align: center }
nav a { color: var(--red); white-space: nowrap }
.next { grid-column: 3; justify-self: end }

@media (max-width: 62rem) {
  .offers { padding-block: 2rem }
}

@media (max-width: 40rem) {
  .spread { margin-top: 0.5rem }
  .front, .offers { padding: 1.5rem 1rem }
  .cast small { font-size: 0.7rem }
  nav p { grid-area: 1 / 1 / 2 / 4 }
}
