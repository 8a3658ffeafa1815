.help { --narrator: var(--faded); width: min(46rem, 94vw); max-width: none; background: var(--paper) }
h2 { margin: 0; outline: 0; font-size: 1.8rem; font-weight: 400 }
h3 { margin: 0.8rem 0 0; color: var(--red) }
p, ul { margin: 0.2rem 0 0; color: var(--ink) }
li { margin: 0.1rem 0 }
button { margin-top: 1rem }
.legend { display: flex; justify-content: center; gap: 4%; margin-top: 0.6rem }
figure { flex: 0 1 9rem; margin: 0; text-align: center }
svg { width: 6rem; max-width: 100%; margin: auto }
figcaption { margin: 0; font-size: 0.9rem; font-style: italic }
