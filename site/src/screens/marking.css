.marking { width: min(36rem, 94vw); max-width: none; background: var(--paper) }
h2 { margin: 0; color: var(--pencil); font-size: 1.6rem; font-weight: 400 }
fieldset { display: grid; gap: 0; margin: 0.4rem 0 0.5rem; padding: 0; border: 0 }
legend, h3 { margin: 0; padding: 0; font-size: 1rem; font-weight: 700 }
label { display: flex; align-items: center; gap: 0.5rem; min-height: 2rem; font-size: 1rem; font-weight: 400 }
input { flex: none; accent-color: var(--pencil) }
input:checked + span .choice { text-decoration: line-through var(--pencil) 1.5px }
.cut { border-color: var(--pencil); background: var(--pencil); color: #fffaf0 }
h3 { margin-top: 0.9rem; padding-top: 0.7rem; border-top: 1px solid var(--rule) }
ul { display: grid; gap: 0.4rem; margin: 0.5rem 0 0; padding: 0; list-style: none }

.question { --portrait-size: 1.9rem; display: grid; grid-template-columns: 11.5rem 1fr; align-items: center; gap: 0.7rem; margin: 0 }
.question button { justify-content: start; min-height: 2.6rem; padding: 0 0.5rem; text-align: left }
.question button:enabled { border: 1px solid var(--pencil); background: #fffdf6; color: var(--pencil) }
.answer { color: var(--faded) }
.answer :global(.slip) { margin: 0; rotate: none }
.cancel { display: flex; margin: 0.8rem 0 0 auto }

@media (max-width: 40rem) {
  label, button { min-height: 2.6rem }
  .question { grid-template-columns: 7.8rem 1fr; gap: 0.5rem }
  .question button { font-size: 0.9rem; line-height: 1.1; white-space: normal }
}
