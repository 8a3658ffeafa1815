header {
  display: flex;
  flex-wrap: wrap;
  align-items: center;
  justify-content: space-between;
  gap: 0.3rem 1rem;
  padding: 0.6rem 0;
  color: var(--paper);
}

a { color: inherit; text-decoration: none }
a:focus-visible { outline-color: var(--gold) }
h1 { margin: 0; color: inherit; font-size: 1.25rem; font-weight: 400 }
h1 a:hover { text-decoration: underline }
h1 small { margin-left: 0.6rem; color: var(--gold); font-size: 1rem; font-style: italic }
nav { --portrait-size: 1.75rem; display: flex; gap: 0.1rem }

nav a {
  display: flex;
  align-items: center;
  padding: 0.2rem;
  border-radius: 2rem;
  font-size: 0.9rem;
  white-space: nowrap;
}

nav a:not([href]) { opacity: 0.5 }
nav a[href]:hover, nav a[aria-current] { background: #ffffff24 }
.title { padding: 0 0.5rem 0 0.4rem }

.blank {
  display: grid;
  place-items: center;
  width: var(--portrait-size);
  height: var(--portrait-size);
  border: 1px dashed;
  border-radius: 50%;
}

/* A high-contrast theme replaces the dark cloth, but leaves the open page's link its own color. */
@media (forced-colors: active) {
  nav a[aria-current] { color: CanvasText }
}

@media (max-width: 76rem) {
  nav a:not([aria-current]) .title { display: none }
}

@media (max-width: 24rem) {
  .title { display: none }
}
