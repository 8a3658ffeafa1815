/* On the open book, `set-closer` in desk.css may override the line height of .opening and .passage,
   and the padding under a passage. */
.line { display: grid; grid-template-columns: minmax(0, 1fr) var(--margin-width) }
.line > :first-child { margin: 0; padding: 0 1.4rem 0.85rem 2.6rem }
h2 { margin: 0; font-size: 2rem; font-weight: 400; line-height: 1.15 }
.eyebrow { color: var(--person) }
.unread { margin: 0 0.8rem; color: var(--faded); font-size: 0.9rem; font-style: italic; line-height: 1.2 }
.unread b { display: block; color: var(--red); font-style: normal; letter-spacing: 0.15em; text-transform: uppercase }
.opening, .passage { position: relative; font-size: 1.1rem; line-height: 1.48 }

.opening::first-letter {
  initial-letter: 2;
  margin-right: 0.35rem;
  color: var(--person);
}

/* The number ties a paragraph to its picture in the plate. */
.passage::before {
  content: attr(data-number);
  position: absolute;
  left: 1.45rem;
  top: 0.25rem;
  color: var(--person);
  font-size: 0.8rem;
  font-weight: 700;
}

.slant-fond { background: linear-gradient(transparent 55%, #eec95f88 55%) }
.slant-harsh { text-decoration: underline wavy #2b242199 1px; text-underline-offset: 0.2em }

@media (max-width: 40rem) {
  .line { display: block }
  .line > :first-child { padding-inline: 1.6rem 1rem }
  .passage::before { left: 0.65rem }
  .unread { margin: -0.4rem 1.6rem 0.8rem }
}
