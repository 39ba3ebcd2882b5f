@media screen {
  .app { display: grid; grid-template: auto minmax(0, 1fr) / minmax(0, 1fr); height: 100dvh }
  main, .screen {
    display: grid;
    grid-template: minmax(0, 1fr) / minmax(0, 1fr);
    margin: 0;
    padding: 0;
  }
}

.workbench {
  display: grid;
  grid-template: "signs middle review" minmax(0, 1fr) / auto minmax(0, 1fr) 18.5rem;
}
.middle { grid-area: middle; display: grid; grid-template: minmax(0, 1fr) auto / minmax(0, 1fr) }

.review {
  grid-area: review;
  display: grid;
  align-content: start;
  gap: 1.25rem;
  padding: 1rem;
  overflow-y: auto;
  border-inline-start: 1px solid var(--border);
  background: var(--card);
}

/* On a narrow screen, the parts go one under another, and the page scrolls. */
@media screen and (width < 62rem) {
  .app { height: auto }
  .workbench { grid-template: "signs" auto "middle" auto "review" auto / minmax(0, 1fr) }
  .middle { grid-template-rows: min(95vw, 62dvh) auto }
  .review { border-inline-start: 0; border-top: 1px solid var(--border) }
}

@media print {
  .workbench { display: none }
}
