header {
  display: flex;
  flex-wrap: wrap;
  align-items: center;
  gap: 0.4rem 0.5rem;
  padding: 0.55rem 1rem;
  border-bottom: 1px solid var(--border);
  background: var(--card);
}

h1 {
  display: flex;
  align-items: center;
  gap: 0.5rem;
  margin: 0 0.75rem 0 0;
  font-size: 1.1rem;
  color: var(--primary-text);
}
.tools { display: flex; gap: 0.25rem; margin-inline-start: auto }
.walk { min-width: 6rem }
.screens { margin-inline-start: 0.9rem }

@media screen and (width < 76rem) {
  h1 { margin: 0 }
  h1 span { position: absolute; clip-path: inset(50%) }
}

@media screen and (width < 30rem) {
  header { gap: 0.4rem 0.25rem; padding: 0.5rem; justify-content: space-between }
  h1 { position: absolute; clip-path: inset(50%) }
  .tools { gap: 0.1rem; margin: 0 }
  .word { display: none }
  .screens { margin: 0 0.25rem }
}

@media print {
  header { display: none }
}
