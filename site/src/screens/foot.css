footer {
  position: sticky;
  bottom: 0;
  display: flex;
  flex-wrap: wrap;
  align-items: center;
  gap: 0.4rem 1rem;
  padding: 0.6rem 1rem 0.6rem 1.6rem;
  border-top: 1px solid var(--rule);
  border-bottom-right-radius: 0.4rem;
  background: #fbf5e7;
}

.thought { display: flex; flex: 1 1 17rem; align-items: center; gap: 0.7rem }
.verdict { margin: 0; color: var(--pencil); font-size: 1.1rem; font-style: italic; line-height: 1.2 }
.buttons { display: flex; flex: 0 1 20.5rem; gap: 0.5rem; margin-left: auto }
button { min-height: 2.6rem }
.give { flex: 1; white-space: normal }

@media (max-width: 40rem) {
  footer { --face-size: 2.6rem; padding-inline: 0.75rem }
  .verdict { font-size: 1rem }
  .buttons { flex-grow: 1 }
}
