.course-menu { display: flex; gap: 0.25rem; min-width: 0 }
.course-name {
  max-width: min(12rem, 36vw);
  overflow: hidden;
  text-overflow: ellipsis;
  white-space: nowrap;
  font-weight: 600;
}
.ring-size { white-space: nowrap }

@media (width < 30rem) {
  .ring-size { padding-inline: 0.3rem }
  .ring-size :global(svg) { display: none }
}
