.left-page { display: grid; gap: 0.5rem; align-content: start; padding: 1rem 1.5rem 0 }
.mind { padding: 0.4rem 1.5rem 0.8rem }
.right-page { display: flex; flex-direction: column; grid-area: 1 / 2 / 3 }

.draft {
  position: relative;
  flex: 1;
  margin: 0;
  padding: 1.5rem 0 0;
  background: var(--margin-rule);
}

/* The foot, and in one column the faces, lie over the book, so the focus scrolls clear of them. A
   scroll-padding on the page would also scroll it whenever the foot's own buttons took the focus.
   This 11rem is the foot's height, some 8rem once its buttons wrap, with room to spare. */
.left-page :global(button), .draft :global(:is(a, button)) { scroll-margin-bottom: 11rem }

/* This 11rem is the height of the row of faces, some 7.5rem, with room to spare. The query has to
   match the one in witnesses.css that makes the faces stick to the top. */
@media (max-width: 62rem) and (min-height: 36rem) {
  .draft :global(:is(a, button)) { scroll-margin-top: 11rem }
}

/* These override the spacing in chapter.css. desk.stet says which chapters are set closer. */
@media (width > 74rem) {
  .set-closer :global(.chapter :is(.opening, .passage)) { line-height: 1.34 }
  .set-closer :global(.chapter .passage) { padding-bottom: 0.55rem }
}

@media (max-width: 62rem) {
  /* The faces and the foot each stay in view only within their parent, so that's the whole book. */
  .left-page, .right-page { display: contents }
  .left-page :global(.plate), .mind { padding-inline: 0.75rem }
}
