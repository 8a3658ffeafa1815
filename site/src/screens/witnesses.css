.witnesses :global([role="tablist"]) {
  display: grid;
  grid-template-columns: repeat(5, minmax(0, 1fr));
  gap: 0.25rem;
  border: 0;
  box-shadow: none;
  overflow: visible;
}

.witnesses :global([role="tab"]) {
  display: block;
  height: auto;
  margin: 0;
  padding: 0;
  border: 0;
  box-shadow: none;
  background: none;
}

.witness {
  display: grid;
  justify-items: center;
  padding: 0.35rem 0;
  border: 1.5px solid transparent;
  border-radius: 0.5rem;
  line-height: 1.15;
  transition: background 0.15s;
}

.witness:hover { background: color-mix(in srgb, var(--person) 8%, transparent) }
:global([aria-selected="true"]) .witness { border-color: var(--person); background: #fffaf0 }
b { color: var(--person) }
.witness b { margin-top: 0.2rem; font-size: 1rem }
small { color: var(--faded); font-size: 0.8rem; font-style: italic; font-weight: 400 }
.loyalties { margin: 0.4rem 0 0; text-align: center }

/* In one column, the faces stay in reach while a draft is being read. */
@media (max-width: 62rem) {
  .witnesses { --portrait-size: 2.2rem; padding: 0.4rem 0.75rem; border-radius: 0.4rem; background: var(--paper) }
  .loyalties { margin-top: 0.1rem; font-size: 0.9rem }
}

/* desk.css has the same query, to scroll the focus clear of the faces. Change the two together. */
@media (max-width: 62rem) and (min-height: 36rem) {
  .witnesses { position: sticky; top: 0; z-index: 1 }
}

@media (max-width: 30rem) {
  small { font-size: 0.68rem }
}
