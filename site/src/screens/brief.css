.brief, ul, li, .aids { display: flex; align-items: center }

.brief {
  flex-wrap: wrap;
  gap: 0.2rem 0.8rem;
  margin-bottom: 0.6rem;
  padding: 0.3rem 0.4rem 0.3rem 0.9rem;
  border-radius: 0.4rem;
  background: #0003;
  color: var(--paper);
  font-size: 0.95rem;
}

b { color: var(--gold) }
.lead { font-style: italic; opacity: 0.8 }
ul { flex-wrap: wrap; gap: 0.1rem 0.9rem; margin: 0; padding: 0 }
li { gap: 0.35rem; margin: 0 }

.tick {
  flex: none;
  width: 1rem;
  height: 1rem;
  border: 1px solid;
  border-radius: 50%;
  font-size: 0.75rem;
  line-height: 0.95rem;
  text-align: center;
}

.met .tick { border-color: var(--gold); background: var(--gold); color: var(--ink) }
.met .tick::before { content: "✓" }
.undecided .tick { border-style: dashed }
.undecided .tick::before { content: "?" }

/* Both lines fit in the height of a button, so that the book isn't pushed down the window. */
.undecided { line-height: 1 }
small { display: block; color: var(--gold); font-size: 0.8rem; font-style: italic; line-height: 1 }

.aids { gap: 0.3rem; margin-left: auto }

button {
  min-height: 1.8rem;
  padding: 0 0.6rem;
  border: 1px solid #ffffff40;
  background: none;
  color: inherit;
  font-size: 0.9rem;
}

button:hover { background: #ffffff24 }
button:focus-visible { outline-color: var(--gold) }
