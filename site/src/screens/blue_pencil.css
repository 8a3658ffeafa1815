/* The margin is empty beside the heading and the opening, so the pencil adds no height to a page. */
.blue-pencil {
  position: absolute;
  top: 0.5rem;
  right: 0.6rem;
  display: grid;
  gap: 0.3rem;
  width: calc(var(--margin-width) - 1.3rem);
  padding: 0.4rem 0.5rem;
  border-radius: 0.3rem;
  background: color-mix(in srgb, var(--pencil) 9%, #fffdf6);
}

/* This is below the word "Draft". */
.on-draft { top: 6rem; padding: 0 0.2rem; background: none; color: var(--faded) }

p { margin: 0; font-size: 0.85rem; line-height: 1.15 }
.marks-left { display: flex; align-items: center; gap: 0.3rem; color: var(--pencil); font-size: 0.95rem }
del { display: block; color: var(--ink); text-decoration: line-through var(--pencil) 1.5px }

button { min-height: 1.8rem; padding: 0 0.4rem; border: 1px solid var(--pencil); background: #fffdf6; color: var(--pencil); font-size: 0.9rem }
button:enabled:not(.rubs-out) { background: var(--pencil); color: #fffaf0 }
button:disabled { border-color: var(--rule); color: var(--faded) }

/* In the narrower margin, a long gist in a wide font needs more room than a short opening leaves. */
@media (40rem < width <= 74rem) {
  .blue-pencil:has(del) ~ :global(.chapter .opening) { min-height: 6rem }
}

@media (max-width: 40rem) {
  .blue-pencil { position: static; width: auto; margin: -0.7rem 0.75rem 0.9rem }
  p { font-size: 0.95rem }
  button { min-height: 2.6rem; font-size: 1rem }
}
