.appendix { margin-top: 1.3rem }
.panel { margin: 0; padding: 0 }
.appendix :global([role="tablist"]) { justify-content: center; border: 0; box-shadow: none }
.appendix :global([role="tab"]) { background: none; color: var(--paper); font-size: min(1.25rem, 4vw) }
.appendix :global([role="tab"][aria-selected="true"]) { box-shadow: inset 0 -2px var(--gold); color: var(--gold) }
.appendix :global([role="tab"]):focus-visible, .panel:focus-visible { outline-color: var(--gold) }

/* A high-contrast theme replaces the dark cloth, but leaves the chosen tab its own color. */
@media (forced-colors: active) {
  .appendix :global([role="tab"][aria-selected="true"]) { color: CanvasText }
}
