.help { width: 46rem; max-width: calc(100vw - 2rem) }
header { display: flex; align-items: center; justify-content: space-between }
h2 { margin: 0 }
h3 { margin: 1rem 0 0.4rem; font-size: 0.95rem; color: var(--primary-text) }
h3:first-child { margin-top: 0 }
p, ul { margin: 0 0 0.5rem }
.parts {
  display: grid;
  grid-template-columns: repeat(auto-fit, minmax(15rem, 1fr));
  gap: 1rem 2.5rem;
}
