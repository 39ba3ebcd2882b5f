.obstacle-list { min-width: 0; outline: none }
header { display: flex; align-items: center; justify-content: space-between }
h2 { margin: 0; font-size: 1rem }
ul { display: flex; flex-wrap: wrap; gap: 0.3rem; margin: 0.5rem 0 0; padding: 0; list-style: none }
li { max-width: 100%; margin: 0 }
li button { display: block; max-width: 100%; overflow: hidden; text-overflow: ellipsis }
li [aria-pressed="true"] { background: color-mix(in srgb, var(--chosen) 15%, transparent) }
p { margin: 0.5rem 0 0; font-size: 0.85rem }
