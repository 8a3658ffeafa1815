.marking { width: min(36rem, 94vw); max-width: none; background: var(--paper) }
h2 { margin: 0; color: var(--pencil); font-size: 1.6rem; font-weight: 400 }
fieldset { display: grid; gap: 0; margin: 0.4rem 0 0.5rem; padding: 0; border: 0 }
legend { margin: 0; padding: 0; font-size: 1rem; font-weight: 700 }
label { display: flex; align-items: center; gap: 0.5rem; min-height: 2rem; font-size: 1rem; font-weight: 400 }
input { flex: none; accent-color: var(--pencil) }
input:checked + span .choice { text-decoration: line-through var(--pencil) 1.5px }
.cut { border-color: var(--pencil); background: var(--pencil); color: #fffaf0 }
.cancel { display: flex; margin: 0.8rem 0 0 auto }

@media (max-width: 40rem) {
  label, button { min-height: 2.6rem }
}
