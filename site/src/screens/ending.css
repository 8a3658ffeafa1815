.shelf { display: grid; align-content: center; justify-items: center; gap: 1.6rem; padding: 2rem 1.5rem 1rem }
.notice { display: grid; align-content: center; gap: 1rem; padding: 1.8rem 3rem }
h2, p { margin: 0 }

.cover {
  --portrait-size: 8rem;
  display: grid;
  align-content: space-between;
  justify-items: center;
  width: 17rem;
  min-height: 23.5rem;
  padding: 2.2rem 1.7rem;
  border-radius: 0.2rem 0.6rem 0.6rem 0.2rem;
  outline: 3px double #f0d288;
  outline-offset: -1.1rem;
  background: linear-gradient(90deg, #0005, #fff2 2.5%, #0003 4%, #0002 8%) var(--person, #55504c);
  box-shadow: 4px 3px 0 #e6dabd, 6px 5px 0 var(--person, #55504c), 8px 12px 20px #0005;
  color: #f7e3ad;
  text-align: center;
  rotate: -2deg;
}

.cover small { color: inherit; font-size: 0.7rem; letter-spacing: 0.15em; text-transform: uppercase }
.book-title { color: inherit; font-size: 2.2rem; font-weight: 400; line-height: 1 }
.ornament { font-size: 4rem }
.byline { font-style: italic; line-height: 1.25 }

.review { display: grid; gap: 0.7rem }
header { --face-size: 4.2rem; display: flex; align-items: center; gap: 0.9rem }
.stars { color: #b98a1f; font-size: 1.6rem; line-height: 1.2 }
.headline { color: var(--pencil); font-size: 2.1rem; font-style: italic; font-weight: 400; line-height: 1.1 }
.judgment { font-size: 1.15rem; line-height: 1.45 }

.outcome {
  display: grid;
  grid-template-columns: auto 1fr;
  align-items: center;
  gap: 1.1rem;
  padding-top: 1.2rem;
  border-top: 1px solid var(--rule);
}

.stamp {
  padding: 0.2rem 0.7rem;
  border: 4px double;
  border-radius: 0.3rem;
  color: var(--red);
  font-size: 1.25rem;
  letter-spacing: 0.12em;
  text-transform: uppercase;
  rotate: -6deg;
}

.stamp:has(small) { line-height: 1.1; text-align: center }
.stamp small { display: block; color: inherit; font-size: 0.7rem; line-height: 1 }
.earned .stamp { color: #2f6b45 }
.row { grid-column: 1 / -1 }

@keyframes stamp {
  from { opacity: 0; scale: 2.5 }
}

@media (prefers-reduced-motion: no-preference) {
  .stamp { animation: stamp 0.3s 0.6s ease-in backwards }
}

@media (max-width: 40rem) {
  .shelf, .notice { padding-inline: 1rem }
  .outcome { grid-template-columns: 1fr; justify-items: start }
}
