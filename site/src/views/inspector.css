/* The height is the same for a sign as for the legend, so the ring doesn't move under a drag. */
.inspector {
  display: flex;
  align-items: center;
  gap: 0.4rem 0.9rem;
  height: 4.25rem;
  padding: 0 1rem;
  border-top: 1px solid var(--border);
  background: var(--card);
  outline: none;
}

p { margin: 0 }
.which { display: flex; align-items: center; gap: 0.6rem; white-space: nowrap }
.named { max-width: 55% }
.named strong { overflow: hidden; text-overflow: ellipsis }
.caption { --card-size: 2.8rem; margin: auto; font-size: 1.2rem }
select { width: auto }
.facts {
  display: grid;
  flex: 1;
  font-size: 0.8rem;
  line-height: 1.3;
  color: var(--muted-foreground);
}
.buttons { display: flex; gap: 0.3rem }

.legend { flex: 1; text-align: center }
ul {
  display: flex;
  flex-wrap: wrap;
  justify-content: center;
  gap: 0 1.1rem;
  margin: 0.1rem 0 0;
  padding: 0;
}
li {
  display: flex;
  align-items: center;
  gap: 0.4rem;
  margin: 0;
  font-size: 0.8rem;
  color: var(--muted-foreground);
}
.line { width: 1.2rem; height: 2px; background: var(--route) }
.lane { width: 1.2rem; height: 0.7rem; background: var(--lane); opacity: 0.45 }
.pointer {
  width: 0.9rem;
  height: 0.5rem;
  background: var(--route);
  clip-path: polygon(0 0, 100% 0, 50% 100%);
}

@media (width < 38rem), (62rem <= width < 70rem) {
  .inspector {
    flex-wrap: wrap;
    align-content: center;
    gap: 0.3rem;
    height: 6rem;
    padding: 0 0.6rem;
  }
  .buttons { margin-inline-start: auto }
  .facts { order: 1; flex-basis: 100% }
}
