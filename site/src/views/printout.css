.paper { --turf: #fff; background: #fff; color: #1b2228 }

@media screen {
  .paper { padding: clamp(1rem, 4vw, 2.5rem); border-radius: 3px; box-shadow: 0 1px 8px #0003 }
}

header { margin-bottom: 1rem; padding-bottom: 0.5rem; border-bottom: 2px solid #1f7a45 }
h2 { margin: 0; font: 700 1.6rem var(--font-heading); overflow-wrap: anywhere }
header p { margin: 0.2rem 0 0; color: #535d63 }

.map { display: block; width: 100%; max-height: 165mm }
.caption { margin: 0; color: #535d63; font-size: 0.8rem; text-align: center }
.key { columns: 8rem; margin: 1rem 0 0; padding: 0; list-style: none }
.key li { margin: 0; line-height: 1.7 }
.key b { display: inline-block; width: 1.6em; margin-inline-end: 0.3em; text-align: end }

.setup { --card-size: 1.6rem; break-before: page }
.setup :global(th), .setup :global(td) {
  padding: 0.3rem 0.45rem;
  font-size: 0.8rem;
  white-space: normal;
}
.setup :global(tr) { --row-background: #fff }
.steps { margin-inline: 0; padding-inline: 0 }
.sign { display: flex; align-items: center; gap: 0.45rem; white-space: nowrap }

.unmended {
  margin-bottom: 1rem;
  padding: 0.6rem 0.9rem;
  border: 1px solid #c62f26;
  border-radius: 4px;
  font-size: 0.8rem;
}
.unmended ul { margin: 0.2rem 0 0 }
