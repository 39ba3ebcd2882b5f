.sign-box {
  --card-size: 2.5rem;
  grid-area: signs;
  display: grid;
  align-content: start;
  gap: 0.9rem;
  padding: 1rem 0.6rem;
  overflow: auto;
  border-inline-end: 1px solid var(--border);
  background: var(--card);
  user-select: none;
}

.full { min-width: 7rem; margin: 0 0.3rem; color: var(--fault); font-size: 0.8rem }
.family { display: grid; grid-template-columns: 6.6rem 6.6rem; gap: 0.15rem }
h2 {
  grid-column: 1 / -1;
  margin: 0 0.3rem 0.15rem;
  font-size: 0.8rem;
  color: var(--muted-foreground);
}

button {
  display: flex;
  align-items: center;
  justify-content: start;
  gap: 0.4rem;
  padding: 0.2rem 0.25rem;
  border-radius: var(--radius);
  font-size: 0.78rem;
  line-height: 1.15;
  text-align: start;
  word-spacing: 100vw;  /* Each word of a name gets its own line. */
  cursor: grab;
}
button:hover { background: var(--muted) }
button:disabled { opacity: 0.4; cursor: not-allowed }

.carried {
  --card-size: 2.8rem;
  position: fixed;
  z-index: 10;
  translate: -50% -50%;
  rotate: -6deg;
  filter: drop-shadow(0 4px 6px #0005);
  pointer-events: none;
}

@media (width < 62rem) {
  .sign-box {
    display: flex;
    padding: 0.4rem 0.5rem;
    border-inline-end: 0;
    border-bottom: 1px solid var(--border);
  }
  .family { display: flex }
  h2 { display: none }
  button {
    flex-direction: column;
    width: 3.65rem;
    gap: 0.15rem;
    font-size: 0.7rem;
    text-align: center;
  }
}
