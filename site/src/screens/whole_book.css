.sharing { justify-content: center; margin-top: 1.2rem }
.sharing button:focus-visible { outline-color: var(--gold) }
.spread { margin-top: 1.5rem }
.illustration { align-self: center; padding: 1.5rem }
.text { padding: 1.5rem 0 0.7rem; background: var(--margin-rule) }

@media (max-width: 62rem) {
  .illustration { padding: 0.75rem 0.75rem 0 }
}
