h2 {
  display: flex;
  align-items: baseline;
  justify-content: space-between;
  margin: 0 0 0.5rem;
  font-size: 1rem;
}
small { font-size: 0.8rem; font-weight: 400 }
p { margin: 0; font-size: 0.85rem }

.running-order :global(ul) { gap: 1px }
.running-order :global(li) { gap: 0; padding: 0; border: 0 }

.entry {
  --card-size: 1.65rem;
  display: flex;
  align-items: center;
  gap: 0.5rem;
  flex: 1;
  padding: 0.2rem 0.4rem;
  border-radius: var(--radius);
  font-size: 0.85rem;
}
.entry:hover { background: var(--muted) }
.entry[aria-pressed="true"] { background: color-mix(in srgb, var(--chosen) 15%, transparent) }

.count {
  width: 1.35rem;
  border-radius: 50%;
  background: var(--route);
  color: var(--turf);
  font-size: 0.72rem;
  font-weight: 700;
  line-height: 1.35rem;
  text-align: center;
}
.flagged { background: var(--caution) }
.faulty { background: var(--fault) }

.name { flex: 1; text-align: start }
.walk { color: var(--muted-foreground); font-size: 0.78rem; font-variant-numeric: tabular-nums }
