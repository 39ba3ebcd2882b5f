.findings { outline: none }

h2 {
  display: flex;
  align-items: center;
  gap: 0.5rem;
  margin: 0 0 0.5rem;
  font-size: 1.15rem;
  color: var(--fault);
}
h2.sound { color: var(--primary-text) }

ul { display: grid; gap: 0.5rem; margin: 0; padding: 0; list-style: none; outline: none }
p { margin: 0; font-size: 0.85rem; line-height: 1.35 }

li {
  --tone: var(--caution);
  display: grid;
  justify-items: start;
  gap: 0.2rem;
  padding: 0.5rem 0.7rem;
  border-radius: var(--radius);
  background: color-mix(in srgb, var(--tone) 9%, transparent);
}
li.fault { --tone: var(--fault) }
.title { color: var(--tone); font-size: 0.85rem; font-weight: 600 }
.title:hover { text-decoration: underline }
.answers { display: flex; flex-wrap: wrap; gap: 0.3rem; margin: 0.2rem 0 }
.remedies { display: contents }
small { font-size: 0.78rem; line-height: 1.35 }

.accepted { margin-top: 0.5rem }
.accepted summary { font-size: 0.85rem }
.accepted ul { margin-top: 0.5rem }
.accepted li { --tone: var(--route); border: 1px solid var(--border); background: none }
