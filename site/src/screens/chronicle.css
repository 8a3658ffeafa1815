.chronicle {
  margin-top: 1.5rem;
  padding: 2rem min(3rem, 4vw);
  border-radius: 0.4rem;
  background: var(--paper);
}

h2 { margin: 0; font-size: 2rem; font-weight: 400 }
.cause { max-width: 46rem; margin: 0.5rem 0 1.2rem; font-size: 1.15rem }
.share { margin: 0 0 0.5rem; font-weight: 700 }
.untold { color: var(--faded); font-style: italic }
