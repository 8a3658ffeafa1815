aside { align-self: start; margin: 0 0.8rem 0.6rem }
small { display: block; color: var(--faded); font-size: 0.8rem; line-height: 1.25 }

.note { color: var(--pencil); rotate: -1.2deg; animation: write 0.7s ease-out backwards }
.remark { margin: 0 0 0.15rem; font-size: 1.05rem; font-style: italic; line-height: 1.2 }

.surprise {
  display: inline-block;
  padding: 0 0.55rem;
  border: 1.5px solid;
  border-radius: 50% 42% 55% 40%;
  color: var(--red);
  font-size: 0.85rem;
  font-style: italic;
  rotate: -3deg;
}

.slip {
  padding: 0.4rem 0.6rem;
  background: #fffdf6;
  box-shadow: 0 1px 3px #5c431f44;
  rotate: 0.6deg;
}

.gist { display: block; margin-bottom: 0.15rem; color: var(--person); font-size: 0.9rem; line-height: 1.2 }

@keyframes write {
  from { clip-path: inset(-1rem 100% -1rem -1rem) }
  to { clip-path: inset(-1rem) }
}

@media (prefers-reduced-motion: reduce) {
  .note { animation: none }
}

@media (max-width: 40rem) {
  aside { margin: -0.3rem 1rem 1.1rem 4rem }
}
